// Writing a proposal.
import test_tabs { BrowserTab, css }
import server/scenarios { wait }
import ../../share/pricing { breaks_of }
import ../../share/proposal { Proposal }
import ../account { joined }
import ../designs
import ../helpers/pngs { tagged_png }
import ../helpers/samples { board }
import ../helpers/stages { opened }
import ../main { play }

with scenarios, test_tabs

fn fill_in(tab: BrowserTab, breaks: [(Int, Int)]) {
  tab.type("Name", "Heron")
  tab.type("One-line pitch", "A quiet 65%.")
  for i, (minimum, price) in breaks {
    tab.type("Minimum for break {i + 1}", "{minimum}")
    tab.type("Price for break {i + 1}", "{price}")
  }
}

test "a designer proposes a keyboard, and it's saved once even if the reply is lost" {
  play(() => {
    dee = joined("dee")
    tab = dee.open_tab("/")
    tab.click("My designs")
    tab.click("Propose a keyboard")
    tab.click("Add a break")
    fill_in(tab, [(25, 450), (50, 400), (100, 320), (250, 270)])
    tab.click("Remove break 2")
    tab.type("Currency", "GBP")
    tab.type("Case material", "Brass")
    tab.set_network(:lost_reply(1))
    tab.click("Save draft")
    wait(45s)

    breaks = breaks_of([(25, 450), (100, 320), (250, 270)])
    saved = dee.send(Server.designs.mine()).map(listing => listing.proposal)
    expect saved == [Proposal { ..board(), material: :brass, currency: :gbp, breaks }]
    expect tab.is_visible("Only you can see this.")
    expect tab.texts(css(".specs dd"))[1..] == ["65%", "Brass", "Gasket mount"]
    expect tab.texts(css(".ladder strong")) == ["£450", "£320", "£270"]
  })
}

test "breaks that don't get cheaper are refused, and what was typed stays" {
  play(() => {
    tab = joined("dee").open_tab("/designs/new")
    fill_in(tab, [(25, 450), (50, 460), (100, 320)])
    tab.click("Save draft")
    expect tab.has_text(css("form"), "each for more units at a lower price than the one above it")
    expect tab.value("Price for break 2") == "460"
  })
}

test "the drawing follows the layout and the colors" {
  play(() => {
    tab = joined("dee").open_tab("/designs/new")
    tab.type("Layout", "Numpad")
    tab.type("Case", "#111111")
    tab.type("Alphas", "#ff0000")
    tab.type("Modifiers", "#00ff00")
    tab.type("Accents", "#0000ff")
    for (color, count) in [("#111111", 1), ("#ff0000", 11), ("#00ff00", 5), ("#0000ff", 1)] {
      expect tab.count(css("rect[fill='{color}ff']")) == count
    }
  })
}

test "a draft can be edited, but an open one's editor says why it can't" {
  play(() => {
    dee = joined("dee")
    tab = dee.open_tab("/designs/{dee.send(Server.designs.add(board()))}/edit")
    tab.type("Price for break 3", "199.95")
    tab.click("Save draft")
    expect tab.texts(css(".ladder strong")) == ["$400", "$320", "$199.95"]

    tab.visit("/designs/{opened(dee)}/edit")
    expect tab.is_visible("This interest check has already opened, so it can't be changed.")
  })
}

test "a designer drops renders on a draft, and removes one" {
  play(() => {
    dee = joined("dee")
    id = dee.send(Server.designs.add(board()))
    tab = dee.open_tab("/ic/{id}")
    for name in ["top.png", "side.png"] { tab.add_file(name, "image/png", tagged_png()) }
    tab.add_file("notes.txt", "text/plain", "Not a picture")
    tab.drop_files(css(".uploader"), ["top.png", "side.png", "notes.txt"])
    wait(5s)
    expect tab.count(css(".thumbnail")) == 2
      and tab.has_text(css(".uploader"), "Choose a PNG file.")

    uploaded = dee.send(Server.designs.mine())[0].render_ids
    tab.click("Show render 2")
    expect (tab.attribute(css(".stage img"), "src") else "").ends_with(
      "/restricted-renders/{id}/{uploaded[1]}"
    )
    tab.click("Remove this render")
    tab.click("Open for answers")
    tab.click("Open it")
    expect (tab.attribute(css(".stage img"), "src") else "").ends_with(
      "/renders/{id}/{uploaded[0]}"
    )
    expect tab.count(css(".thumbnail")) == 1 and not tab.is_visible("Add renders")
  })
}

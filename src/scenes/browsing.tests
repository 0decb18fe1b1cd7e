// Finding an interest check from the first screen.
import test_tabs { css, open_tab }
import server/scenarios { wait }
import ../../share/pricing { breaks_of }
import ../../share/proposal { Proposal }
import ../account { joined }
import ../closing
import ../designs
import ../helpers/actions { answering }
import ../helpers/samples { board }
import ../helpers/stages { opened }
import ../main { play }

with scenarios, test_tabs

test "open ones are listed by closing time, without drafts or canceled ones" {
  play(() => {
    dee = joined("dee")
    _ = opened(dee, board("Heron"), closing_day: 6)
    _ = opened(
      dee,
      Proposal { ..board("Wren"), currency: :eur, breaks: breaks_of([(50, 99.50)]) },
      closing_day: 4,
    )
    _ = dee.send(Server.designs.add(board("Secret")))
    dee.send(Server.designs.cancel(opened(dee, board("Dodo"))))

    tab = dee.open_tab("/")
    expect tab.texts(css(".card h3")) == ["Wren", "Heron"]
    expect tab.texts(css(".card .price")) == ["€99.50", "$250 – $400"]
    expect tab.texts(css(".card .badge")) == ["Closes in 3 days", "Closes in 5 days"]
  })
}

test "closed ones show their run, the latest first" {
  play(() => {
    dee = joined("dee")
    (heron, wren) = (opened(dee, board("Heron")), opened(dee, board("Wren")))
    _ = joined("ann").send(answering(heron, 4, 450))
    dee.send(Server.closing.close_early(wren))
    wait(1m)
    dee.send(Server.closing.close_early(heron))

    tab = open_tab("/")
    expect tab.is_visible("Nothing is open just now.")
    tab.click("Results")
    expect tab.texts(css(".card h3")) == ["Heron", "Wren"]
    expect tab.texts(css(".card .price")) == ["4 units at $400", "$250 – $400"]
    expect tab.texts(css(".card .badge")) == ["Run found", "Fell short"]
  })
}

test "a search has to match every word, in the keyboard or its designer's name" {
  play(() => {
    (dee, zoe) = (joined("dee"), joined("zoe"))
    _ = opened(dee, Proposal { ..board("Heron"), form_factor: :tenkeyless })
    _ = opened(zoe, Proposal { ..board("Wren"), form_factor: :tenkeyless })
    _ = opened(zoe, board("Finch"))

    tab = open_tab("/")
    tab.type("Search", "tkl ZOE")
    wait(1s)
    expect tab.texts(css(".card h3")) == ["Wren"]
    tab.type("Search", " fínch  zoë ")
    wait(1s)
    expect tab.texts(css(".card h3")) == ["Finch"]
    tab.type("Search", "topre")
    wait(1s)
    expect tab.is_visible("Nothing here matches “topre”.")
  })
}

test "a long list goes on over another page, and a search starts again from the first" {
  play(() => {
    dee = joined("dee")
    for day in 1..=26 { _ = opened(dee, board("Mark {day}."), closing_day: day) }

    tab = open_tab("/")
    expect tab.count(css(".card")) == 24
    tab.click("Next page")
    expect tab.texts(css(".card h3")) == ["Mark 25.", "Mark 26."]
    tab.type("Search", "13.")
    wait(1s)
    expect tab.texts(css(".card h3")) == ["Mark 13."]
  })
}

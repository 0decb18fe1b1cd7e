// The example in README.md, click by click.
import test_tabs { BrowserTab, open_tab }
import server/scenarios
import ../account { join_by_form, sign_in_by_form }
import ../helpers/screens { table_rows }
import ../main { play }

with scenarios, test_tabs

fn sign_out_and_start_again(tab: BrowserTab) {
  tab.click("Account menu")
  tab.click("Sign out")
  tab.click("Sign in or join")
}

test "the example in README.md runs as shown" {
  play(() => {
    tab = open_tab("/")
    tab.click("Sign in or join")
    join_by_form(tab, "dee")
    tab.click("My designs")
    tab.click("Propose a keyboard")
    tab.type("Name", "Heron")
    tab.type("One-line pitch", "A quiet 65%.")
    for i, (minimum, price) in [(5, 300), (8, 250)] {
      tab.type("Minimum for break {i + 1}", "{minimum}")
      tab.type("Price for break {i + 1}", "{price}")
    }

    for label in ["Remove break 3", "Save draft", "Open for answers", "Open it"] {
      tab.click(label)
    }

    for (name, quantity, limit) in [("ann", 3, 320), ("bo", 2, 300)] {
      sign_out_and_start_again(tab)
      join_by_form(tab, name)
      tab.click("Heron")
      tab.type("How many", "{quantity}")
      tab.type("Most you'd pay each (USD)", "{limit}")
      tab.click("Save my answer")
    }

    sign_out_and_start_again(tab)
    sign_in_by_form(tab, "dee", "a-password")
    for label in ["Heron", "Close now", "Close and count"] { tab.click(label) }
    expect tab.is_visible("A run works at $300") and tab.is_visible("Open a group buy")
    expect table_rows(tab, ".report", 5)
      == ["$300 | 5 | 5 | 100% | Winning price", "$250 | 8 | 5 | 62% | 3 units short"]

    sign_out_and_start_again(tab)
    sign_in_by_form(tab, "ann", "a-password")
    for label in ["My answers", "Heron"] { tab.click(label) }
    expect tab.is_visible("You'd be in")
    expect tab.screen().contains("That's 3 units for $900 in all.")
  })
}

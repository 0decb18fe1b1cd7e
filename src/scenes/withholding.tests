// While an interest check is hidden, its buyer list is withheld.
import test_tabs { BrowserTab, css }
import server/scenarios { becomes_true, move_clock, wait }
import ../account { joined, signed_in }
import ../group_buys
import ../helpers/actions { drop_out, restart, set_hidden }
import ../helpers/queries { downloaded, list_is_refused }
import ../helpers/screens { buyer_rows, pledge_standing, shows_units, what_next }
import ../helpers/stages { pledged_by_five, went_ahead }
import ../main { play }

with scenarios, test_tabs

fn says_withheld(tab: BrowserTab) -> Bool {
  tab.is_visible(
    "The buyer list and its file are withheld while this is hidden. They'll be back if staff show it again."
  )
    and not tab.screen().contains("@example.com")
    and not tab.is_visible("Download as CSV")
}

test "one that closes while it's hidden gives no list until staff show it again" {
  play(() => {
    dee = joined("dee")
    id = pledged_by_five(dee)
    set_hidden(id, true)
    if each(true, false) {
      dee.send(Server.group_buys.close_early(id))
    } else {
      move_clock(24h * 7 + 3h)
      wait(2m)
    }

    expect list_is_refused(dee, id, 403)
    tab = dee.open_tab("/ic/{id}")
    expect shows_units(tab, 14) and says_withheld(tab)
    expect not tab.received_text().contains("@example.com")
    expect pledge_standing(signed_in("ann"), id) == [
      "You're in",
      "That's 3 units for $750 in all.",
      "The buyer list is withheld while this is hidden, though the designer may have seen it earlier. You pay nothing here.",
    ]

    drop_out("bo", id)
    set_hidden(id, false)
    expect becomes_true(5s, () => tab.is_visible("12 units at $250, which is $3,000 in all"))
    expect buyer_rows(tab) == [
      "ann | ann@example.com | 3 | $750",
      "cy | cy@example.com | 5 | $1,250",
      "eve | eve@example.com | 4 | $1,000",
    ]

    expect downloaded(dee, id)[1..] == [
      "ann|ann@example.com|3|250.00|750.00|USD",
      "cy|cy@example.com|5|250.00|1250.00|USD",
      "eve|eve@example.com|4|250.00|1000.00|USD",
    ]

    expect pledge_standing(signed_in("ann"), id)[2] == what_next
  })
}

test "a list that's on screen goes when it's hidden, and can come back after it's final" {
  play(() => {
    dee = joined("dee")
    id = went_ahead(dee)
    tab = dee.open_tab("/ic/{id}")
    before = buyer_rows(tab)
    set_hidden(id, true)
    expect becomes_true(2s, () => says_withheld(tab)) and list_is_refused(dee, id, 403)
    restart()
    expect list_is_refused(dee, id, 403) and list_is_refused(signed_in("admin"), id, 403)

    move_clock(49h)
    wait(1m)
    expect says_withheld(tab)
    set_hidden(id, false)
    expect becomes_true(5s, () => tab.is_visible("14 units at $250, which is $3,500 in all"))
    expect buyer_rows(tab) == before and before.size == 4 and tab.is_visible("This list is final.")
  })
}

test "a list that arrives after it's been hidden isn't shown" {
  play(() => {
    dee = joined("dee")
    id = went_ahead(dee)
    tab = dee.open_tab("/ic/{id}")
    tab.set_network(:late_reply(5s), only: "/_calls/buyers/list")
    drop_out("bo", id)
    expect becomes_true(2s, () => shows_units(tab, 12))
    wait(1s)
    set_hidden(id, true)
    wait(20s)
    expect says_withheld(tab)

    set_hidden(id, false)
    expect becomes_true(10s, () => tab.is_visible("12 units at $250, which is $3,000 in all"))
  })
}

test "My answers doesn't say that the designer has a list that's withheld" {
  play(() => {
    id = went_ahead(joined("dee"))
    tab = signed_in("ann").open_tab("/answers")
    usual = "Where you're in, the designer has your name, email address and quantity."
    expect tab.is_visible(usual)
    set_hidden(id, true)
    expect becomes_true(2s, () => not tab.is_visible(usual))
    expect tab.has_text(css("main"), "The buyer list for Heron is withheld while it's hidden")
    expect tab.texts(css(".pledges .badge")) == ["You're in"]
  })
}

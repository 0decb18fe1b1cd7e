// Pledging to an open group buy.
import test_tabs { BrowserTab, css, open_tab }
import server/scenarios { becomes_true, wait }
import ../../share/tally { Answer }
import ../account { join_by_form, joined, signed_in }
import ../group_buys
import ../helpers/actions { pledge_all, set_hidden }
import ../helpers/samples { three_pledges }
import ../helpers/stages { taking_pledges }
import ../main { play }
import ../pledges

with scenarios, test_tabs

const limit_field = "Most you'd pay each (USD)"

const note = "If this goes ahead within your limit, the designer gets your name, email address and quantity, but never your limit. You pay nothing here."

fn in_form(tab: BrowserTab) -> (Text, Text) { (tab.value("How many"), tab.value(limit_field)) }

test "the form starts from the member's answer, which isn't a pledge until they save it" {
  play(() => {
    (id, ann) = (taking_pledges(joined("dee")), signed_in("ann"))
    tab = ann.open_tab("/ic/{id}")
    expect in_form(tab) == ("3", "320.00") and tab.is_visible(note)
    wait(1m)
    expect ann.send(Server.pledges.mine(id)) is none and tab.count(css(".fit")) == 0

    tab.click("Save my pledge")
    expect ann.send(Server.pledges.mine(id)) == Answer { quantity: 3, limit: 320 }
    expect tab.texts(css(".given")) == ["3 units at up to $320 each"] and tab.is_visible(note)
  })
}

test "a member who has only answered isn't led to think that they're in" {
  play(() => {
    _ = taking_pledges(joined("dee"))
    tab = signed_in("ann").open_tab("/answers")
    expect tab.texts(css("tbody .badge")) == ["Group buy open", "You'd be in"]
    tab.click("Heron")
    expect tab.has_text(css(".standing"), "Only a pledge puts you in the group buy.")
    expect tab.has_text(css(".group-buy"), "You haven't pledged yet.")
      and tab.count(css(".included")) == 0
  })
}

test "a visitor joins on the spot, finds no limit filled in, and types one with its sign" {
  play(() => {
    id = taking_pledges(joined("dee"))
    tab = open_tab("/ic/{id}")
    expect tab.is_visible(note)
    tab.click("Sign in to pledge")
    join_by_form(tab, "eve")
    expect in_form(tab) == ("1", "")
    tab.type("How many", "2")
    tab.type(limit_field, "$250")
    tab.click("Save my pledge")
    expect signed_in("eve").send(Server.pledges.mine(id)) == Answer { quantity: 2, limit: 250 }
    expect tab.texts(css(".fit")) == ["Above your limit", "Within your limit"]
  })
}

test "a change starts from the pledge, and after withdrawing, the form is back at the answer" {
  play(() => {
    (id, ann) = (taking_pledges(joined("dee")), signed_in("ann"))
    pledge_all(id, [("ann", 1, 260)])
    tab = ann.open_tab("/ic/{id}")
    tab.click("Change my pledge")
    expect in_form(tab) == ("1", "260.00")
    tab.type("How many", "4")
    tab.click("Save my pledge")
    expect tab.texts(css(".given")) == ["4 units at up to $260 each"]

    tab.click("Withdraw")
    expect tab.has_text(css("dialog"), "unless you pledge again before the deadline")
    tab.click("Withdraw it")
    expect in_form(tab) == ("3", "320.00") and ann.send(Server.pledges.mine(id)) is none
  })
}

test "a change that's canceled is forgotten, and one that's under way ends if it's hidden" {
  play(() => {
    (id, ann) = (taking_pledges(joined("dee")), signed_in("ann"))
    pledge_all(id, [("ann", 3, 320)])
    tab = ann.open_tab("/ic/{id}")
    tab.click("Change my pledge")
    tab.type("How many", "5")
    tab.click("Cancel")
    expect ann.send(Server.pledges.mine(id)) == Answer { quantity: 3, limit: 320 }
    tab.click("Change my pledge")
    expect in_form(tab) == ("3", "320.00")

    set_hidden(id, true)
    expect becomes_true(5s, () => tab.texts(css(".given")) == ["3 units at up to $320 each"])
    expect tab.texts(css(".group-buy button")) == ["Withdraw"]
    expect tab.count(css(".group-buy form")) == 0
  })
}

test "while it's hidden, a member can only withdraw, and is told whether they'll still see it" {
  play(() => {
    (id, _) = (taking_pledges(joined("dee")), joined("eve"))
    pledge_all(id, three_pledges + [("admin", 1, 300)])
    set_hidden(id, true)
    name = each("ann", "eve", "admin")
    tab = signed_in(name).open_tab("/ic/{id}")
    expect tab.is_visible("Pledges can only be withdrawn")
      and not tab.is_visible("Change my pledge")

    tab.click("Withdraw")
    expect tab.has_text(css("dialog"), "you won't be able to see it") == (name == "eve")
    tab.click("Withdraw it")
    expect tab.is_visible("We can't find that interest check.") == (name == "eve")
    expect tab.is_visible("Nobody can pledge while this is hidden.") == (name != "eve")
  })
}

test "a pledge is saved, whatever the network does" {
  play(() => {
    id = taking_pledges(joined("dee"))
    tab = signed_in("ann").open_tab("/ic/{id}")
    tab.set_network(each(:lost_request(1), :lost_reply(1), :repeat(5s)))
    tab.click("Save my pledge")
    wait(45s)
    expect tab.is_visible("Change my pledge") and tab.count(css(".form-error")) == 0
  })
}

test "someone whose pledge arrives just after closing is told so" {
  play(() => {
    dee = joined("dee")
    id = taking_pledges(dee)
    tab = signed_in("ann").open_tab("/ic/{id}")
    tab.set_network(:late_request(2s))
    tab.click("Save my pledge")
    dee.send(Server.group_buys.close_early(id))
    expect becomes_true(5s, () => tab.has_text(css("body"), "This group buy has closed."))
    expect signed_in("ann").send(Server.pledges.mine(id)) is none
  })
}

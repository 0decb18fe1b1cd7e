// A buyer drops out, and everyone's screens follow.
import test_tabs { BrowserTab, css, open_tab, role }
import server/scenarios { becomes_true, move_clock, wait }
import ../account { joined, signed_in }
import ../group_buys
import ../helpers/actions { drop_out, pledging, set_hidden }
import ../helpers/screens { buyer_rows, my_pledges, pledge_standing, shows_units }
import ../helpers/stages { taking_pledges, went_ahead }
import ../main { play }
import ../pledges

with scenarios, test_tabs

fn status(tab: BrowserTab) -> List<Text> { tab.texts(css(".pledge-standing strong")) }

test "a buyer is asked first, and then sees that they've dropped out, as the units fall for all" {
  play(() => {
    id = went_ahead(joined("dee"))
    (bo, flo, visitors) = (signed_in("bo"), signed_in("flo"), open_tab("/ic/{id}"))
    tab = bo.open_tab("/ic/{id}")
    expect tab.is_visible(
      "You can drop out until Mar 3, 2027, 9:00 AM (UTC), if that leaves at least 8 units."
    )

    tab.click("Drop out")
    expect tab.has_text(css("dialog"), "whole place, which is 2 units. This can't be undone.")
    tab.click("Stay in")
    expect status(tab) == ["You're in"] and shows_units(tab, 14)

    tab.click("Drop out")
    tab.set_network(each(:ok, :lost_reply(1)))
    tab.click("Yes, drop out")
    expect becomes_true(10s, () => status(tab) == ["Dropped out"] and shows_units(visitors, 12))
    expect not tab.is_visible("Drop out") and not tab.screen().contains("already")
    expect pledge_standing(bo, id)
      == ["Dropped out", "You gave up your 2 units, and are no longer on the designer's list."]
    expect my_pledges(bo)
      == ["Heron | 2 units at up to $300 each | Mar 1, 2027, 9:00 AM (UTC) | $250 |  | Dropped out"]

    expect pledge_standing(signed_in("ann"), id)[..2]
      == ["You're in", "That's 3 units for $750 in all."]
    flos = flo.open_tab("/ic/{id}")
    expect status(flos) == ["Above your limit"] and not flos.is_visible("Drop out")
    visitors.visit("/?shelf=closed")
    expect visitors.texts(css(".card .price")) == ["10 units at $250", "12 units at $250"]
  })
}

test "a screen that's left open stops offering it after 48 hours" {
  play(() => {
    id = went_ahead(joined("dee"))
    move_clock(47h + 59m)
    tab = signed_in("bo").open_tab("/ic/{id}")
    expect tab.is_visible("Drop out")
    wait(1m + 3s)
    expect status(tab) == ["You're in"] and not tab.screen().lower_ascii().contains("drop out")
  })
}

test "a question that's left unanswered goes when the time is up, and the page says why" {
  play(() => {
    id = went_ahead(joined("dee"))
    move_clock(47h + 59m)
    tab = signed_in("bo").open_tab("/ic/{id}")
    tab.click("Drop out")
    wait(1m + 3s)
    expect not tab.is_visible("Yes, drop out")
    expect tab.is_visible("The time for dropping out ended on Mar 3, 2027, 9:00 AM (UTC).")
    expect status(tab) == ["You're in"] and shows_units(tab, 14)
  })
}

test "a buyer who never answered drops out of a hidden one, and still sees it" {
  play(() => {
    dee = joined("dee")
    id = went_ahead(dee)
    set_hidden(id, true)
    tab = signed_in("eve").open_tab("/ic/{id}")
    tab.click("Drop out")
    tab.click("Yes, drop out")
    tab.reload()
    expect status(tab) == ["Dropped out"] and shows_units(dee.open_tab("/ic/{id}"), 10)
  })
}

test "a buyer is told why, if someone else has just left too few units for them to go" {
  play(() => {
    id = went_ahead(joined("dee"))
    tab = signed_in("ann").open_tab("/ic/{id}")
    tab.click("Drop out")
    tab.set_network(:offline)  // so that her page doesn't hear of it
    drop_out("cy", id)
    tab.click("Yes, drop out")
    tab.set_network(:ok)
    wait(10s)
    expect tab.screen().contains(
      "would leave fewer than the 8 units that the factory needs for this price. If you can't pay, tell the designer."
    )
    expect status(tab) == ["You're in"] and shows_units(tab, 9)
    expect tab.is_visible(no_room) and not tab.is_visible(role(:button, "Drop out"))
  })
}

const no_room = "You can't drop out, since your leaving would take the run below its minimum of 8 units. If you can't pay, tell the designer."

test "the button goes as others use up the room, even while its buyer is being asked" {
  play(() => {
    dee = joined("dee")
    id = went_ahead(dee)
    [ann, bo, cy, eve] =
      ["ann", "bo", "cy", "eve"].map(name => signed_in(name).open_tab("/ic/{id}")) else never
    bo.click("Drop out")
    bo.click("Yes, drop out")
    wait(2s)
    expect [ann, cy, eve].map(tab => tab.is_visible("Drop out")) == [true, false, true]
    expect [ann, cy, eve].map(tab => tab.is_visible(no_room)) == [false, true, false]

    ann.click("Drop out")
    eve.click("Drop out")
    eve.click("Yes, drop out")
    wait(2s)
    expect status(ann) == ["You're in"] and ann.is_visible(no_room)
    expect not ann.is_visible(role(:button, "Drop out")) and not ann.is_visible("Yes, drop out")
    expect ann.has_text(css("body"), "This page changed before you could answer")

    list = dee.open_tab("/ic/{id}")
    expect buyer_rows(list)
      == ["ann | ann@example.com | 3 | $750", "cy | cy@example.com | 5 | $1,250"]
    expect list.is_visible("8 units at $250, which is $2,000 in all")

    move_clock(48h)
    wait(1m)
    expect not ann.is_visible(no_room)
    expect ann.is_visible("The time for dropping out ended on Mar 3, 2027, 9:00 AM (UTC).")
  })
}

test "a buyer who can't leave a hidden one is still told to tell the designer" {
  play(() => {
    id = went_ahead(joined("dee"))
    set_hidden(id, true)
    drop_out("bo", id)
    [ann, cy] = ["ann", "cy"].map(name => signed_in(name).open_tab("/ic/{id}")) else never
    expect ann.is_visible("Drop out") and not cy.is_visible(role(:button, "Drop out"))
    expect cy.has_text(css(".pledge-standing"), "The buyer list is withheld while this is hidden")
    expect cy.is_visible(no_room)
  })
}

type Units = Int where 2 <= it <= 5

// The three of them always earn one of the two prices.
test "a buyer is offered the button exactly when the server would let them go" (
  quantities: [Units; 3],
) {
  set_time_limit(5m)
  play(() => {
    dee = joined("dee")
    id = taking_pledges(dee)
    buyers = ["ann", "bo", "cy"].map(name => signed_in(name))
    for i, buyer in buyers { _ = buyer.send(pledging(id, quantities[i], 300)) }
    dee.send(Server.group_buys.close_early(id))

    tabs = buyers.map(buyer => buyer.open_tab("/ic/{id}"))
    for i, tab in tabs {
      wait(2s)
      is_offered = tab.is_visible("Drop out")
      expect tab.has_text(css(".pledge-standing"), "tell the designer") != is_offered
      expect (buyers[i].post_call(Server.pledges.drop_out(id)).status() == 200) == is_offered
    }
  })
}

// ## The designer's list

test "a list that's left open follows a dropping out, and never disagrees with the page" {
  play(() => {
    dee = joined("dee")
    id = went_ahead(dee)
    tab = dee.open_tab("/ic/{id}")
    expect tab.is_visible("14 units at $250, which is $3,500 in all") and buyer_rows(tab).size == 4

    tab.set_network(:late_reply(5s), only: "/_calls/buyers/list")
    drop_out("bo", id)
    expect becomes_true(2s, () => shows_units(tab, 12))
    expect not ["bo@example.com", "14 units"].any(stale => tab.screen().contains(stale))

    expect becomes_true(10s, () => tab.is_visible("12 units at $250, which is $3,000 in all"))
    expect buyer_rows(tab) == [
      "ann | ann@example.com | 3 | $750",
      "cy | cy@example.com | 5 | $1,250",
      "eve | eve@example.com | 4 | $1,000",
    ]
  })
}

test "the list says when it becomes final, and then that it is" {
  play(() => {
    dee = joined("dee")
    id = went_ahead(dee)
    move_clock(47h + 59m)
    tab = dee.open_tab("/ic/{id}")
    drop_out("eve", id)
    expect tab.texts(css(".finality"))
      == ["This list becomes final on Mar 3, 2027, 9:00 AM (UTC). Until then, buyers may drop out."]

    wait(1m + 3s)
    expect tab.texts(css(".finality")) == ["This list is final."]
    expect tab.is_visible("10 units at $250, which is $2,500 in all")
  })
}

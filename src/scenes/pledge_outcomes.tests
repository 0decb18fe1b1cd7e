// What each member sees once a group buy has ended.
import test_tabs { css }
import server/scenarios { becomes_true, wait }
import ../account { joined, signed_in }
import ../group_buys
import ../helpers/actions { disable, enabled, pledge_all, withdraw_pledge }
import ../helpers/samples { march, three_pledges }
import ../helpers/screens { my_pledges, pledge_standing, what_next }
import ../helpers/stages { another_run, taking_pledges }
import ../main { play }

with scenarios, test_tabs

test "those who are in see their amount, and someone with a lower limit is told so" {
  play(() => {
    (dee, eve) = (joined("dee"), joined("eve"))
    id = taking_pledges(dee)
    pledge_all(id, [("ann", 3, 320), ("bo", 2, 300), ("eve", 2, 250)])
    dee.send(Server.group_buys.close_early(id))

    (ann, cy) = (signed_in("ann"), signed_in("cy"))
    expect pledge_standing(ann, id) == ["You're in", "That's 3 units for $900 in all.", what_next]
    expect my_pledges(ann) == [
      "Heron | 3 units at up to $320 each | Mar 1, 2027, 9:00 AM (UTC) | $300 | $900 | You're in",
    ]
    expect pledge_standing(eve, id) == [
      "Above your limit",
      "You pledged 2 units at up to $250 each. The designer didn't get your name.",
    ]
    expect my_pledges(eve) == [
      "Heron | 2 units at up to $250 each | Mar 1, 2027, 9:00 AM (UTC) | $300 |  | Above your limit",
    ]
    expect pledge_standing(cy, id) == [] and my_pledges(cy) == []

    // Her answer stays on show, at the interest check's price.
    expect ann.open_tab("/ic/{id}").has_text(css(".standing"), "That's 3 units for $750 in all.")
    expect ann.open_tab("/answers").texts(css("tbody .badge")) == ["You're in", "You'd be in"]
  })
}

test "a screen that's left open says at the deadline that it fell short" {
  play(() => {
    (id, eve) = (taking_pledges(joined("dee")), joined("eve"))
    pledge_all(id, [("ann", 3, 320), ("bo", 2, 300), ("eve", 2, 250)])
    withdraw_pledge("bo", id)
    wait(179m)
    tab = signed_in("ann").open_tab("/ic/{id}")
    expect tab.is_visible("Change my pledge")
    expect becomes_true(2m, () => tab.texts(css(".pledge-standing strong")) == ["Fell short"])
    expect pledge_standing(eve, id)[0] == "Fell short"
      and pledge_standing(signed_in("bo"), id) == []
    expect my_pledges(eve)
      == ["Heron | 2 units at up to $250 each | Mar 1, 2027, 12:00 PM (UTC) |  |  | Fell short"]
  })
}

test "a member who was left out is told so, and one who was disabled later is still in" {
  play(() => {
    (dee, _) = (joined("dee"), joined("eve"))
    id = taking_pledges(dee)
    pledge_all(id, three_pledges)
    disable("eve")
    dee.send(Server.group_buys.close_early(id))
    eve = enabled("eve")
    disable("cy")
    expect pledge_standing(eve, id) == [
      "Not counted",
      "Your pledge wasn't counted, because your account was disabled when this closed.",
      "You pledged 2 units at up to $250 each. The designer didn't get your name.",
    ]

    expect my_pledges(eve)
      == ["Heron | 2 units at up to $250 each | Mar 1, 2027, 9:00 AM (UTC) | $300 |  | Not counted"]
    expect pledge_standing(enabled("cy"), id)
      == ["You're in", "That's 4 units for $1,200 in all.", what_next]
  })
}

test "a member's list has a group buy that's still open, and one that was called off" {
  play(() => {
    (dee, ann) = (joined("dee"), joined("ann"))
    (called_off, still_open) = (another_run(dee, ann), another_run(dee, ann))
    for id in [called_off, still_open] {
      dee.send(Server.group_buys.open(id, march(5)))
      pledge_all(id, [("ann", 5, 300)])
    }

    dee.send(Server.group_buys.call_off(called_off))
    expect pledge_standing(ann, called_off)[0] == "Called off"
    expect my_pledges(ann) == [
      "Heron | 5 units at up to $300 each | Mar 5, 2027, 12:00 PM (UTC) |  |  | Still open",
      "Heron | 5 units at up to $300 each |  |  |  | Called off",
    ]
  })
}

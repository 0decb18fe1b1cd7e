// Counting a group buy's pledges.
import tasks
import server/scenarios { TestClient, anonymous, kill, start, wait }
import ./account { joined, signed_in }
import ./answers
import ./closing
import ./group_buys
import ./helpers/actions {
  changes_to, disable, enabled, pledge_all, pledging, set_hidden, withdraw_pledge,
}
import ./helpers/queries { buy_phase, open_group_buys, run_of }
import ./helpers/samples { march, three_pledges }
import ./helpers/stages { taking_pledges }
import ./main { play }
import ./pledges
import ./surveys { BuyPhase, Run }

with scenarios

fn shortfalls(viewer: TestClient, id: Str) -> List<Int>? {
  totals = try viewer.send(Server.group_buys.shortfalls(id))
  totals.map(total => total.shortfall())
}

test "with no pledges it falls short, whatever the answers were" {
  play(() => {
    dee = joined("dee")
    id = taking_pledges(dee)
    expect shortfalls(dee, id) is none
    wait(3h)
    expect shortfalls(dee, id) == some([5, 8]) and open_group_buys() == []
    for other in [signed_in("ann"), signed_in("admin"), anonymous()] {
      expect buy_phase(other, id) == BuyPhase.closed(march(1), none)
        and shortfalls(other, id) is none
    }
  })
}

test "it goes ahead at its deadline after a restart, and the interest check stays as it was" {
  play(() => {
    (dee, _) = (joined("dee"), joined("eve"))
    id = taking_pledges(dee)
    (phase, report) = (dee.send(Server.surveys.one(id)).phase, dee.send(Server.closing.report(id)))
    pledge_all(id, three_pledges)
    kill()
    if each(false, true) { wait(5h) }
    start([])
    wait(3h)

    run = Run { minimum: 8, price: 250, units: 9 }
    expect buy_phase(anonymous(), id) == BuyPhase.closed(march(1), run)
      and shortfalls(dee, id) is none
    expect phase is :closed(_, some(found)) and found.units == 10 and report?.answer_count == 3
    expect dee.send(Server.surveys.one(id)).phase == phase
    expect dee.send(Server.closing.report(id)) == report
  })
}

test "closing early finds the price afresh, or falls short, and either is final" {
  play(() => {
    (dee, _) = (joined("dee"), joined("eve"))
    id = taking_pledges(dee)
    pledge_all(id, [("ann", 3, 320), ("bo", 2, 300), ("eve", 2, 250)])
    has_withdrawn = each(false, true)
    if has_withdrawn { withdraw_pledge("bo", id) }
    dee.send(Server.group_buys.close_early(id))
    if has_withdrawn {
      expect run_of(dee, id) is none and shortfalls(dee, id) == some([2, 3])
    } else {
      expect run_of(dee, id) == Run { minimum: 5, price: 300, units: 5 }
        and shortfalls(dee, id) is none
    }

    expect dee.send(Server.group_buys.open(id, march(6))) fails e and e.message.contains("only one")
    expect signed_in("cy").send(pledging(id, 5, 400)) fails e and e.message.contains("has closed")
    for call in changes_to(id) {
      expect dee.send(call) fails e and e.message.contains("has closed")
    }
  })
}

test "an extension puts off the count, and calling it off prevents it" {
  play(() => {
    dee = joined("dee")
    id = taking_pledges(dee)
    dee.send(Server.group_buys.extend(id, march(1) + 1h))
    wait(3h)
    pledge_all(id, [("cy", 4, 400)])
    is_called_off = each(false, true)
    if is_called_off { dee.send(Server.group_buys.call_off(id)) }
    wait(1h)
    expect shortfalls(dee, id) == if is_called_off { none } else { some([1, 4]) }
    expect (buy_phase(dee, id) is some(:called_off)) == is_called_off
  })
}

test "a disabled account is left out, and nothing changes that afterwards" {
  play(() => {
    (dee, _) = (joined("dee"), joined("eve"))
    id = taking_pledges(dee)
    pledge_all(id, three_pledges)
    disable("eve")
    dee.send(Server.group_buys.close_early(id))
    eve = enabled("eve")
    disable("cy")
    expect run_of(anonymous(), id) == Run { minimum: 5, price: 300, units: 7 }
    expect eve.send(Server.pledges.was_left_out(id))
      and not eve.send(Server.answers.was_left_out(id))
    expect not enabled("cy").send(Server.pledges.was_left_out(id))
  })
}

test "a hidden one closes as usual" {
  play(() => {
    (dee, _) = (joined("dee"), joined("eve"))
    id = taking_pledges(dee)
    pledge_all(id, three_pledges)
    set_hidden(id, true)
    withdraw_pledge("eve", id)
    wait(3h)
    expect run_of(dee, id) == Run { minimum: 5, price: 300, units: 7 }
  })
}

test "when pledges race the close, just those that were accepted are counted" {
  set_time_limit(2m)
  play(() => {
    dee = joined("dee")
    id = taking_pledges(dee)
    members = ["ann", "bo", "cy"].map(name => signed_in(name))
    simulate(only: [], () => {
      replies = tasks.map_index(4, i => {
        if i == 1 { return dee.post_call(Server.group_buys.close_early(id)) }
        members[if i == 0 { 0 } else { i - 1 }].post_call(pledging(id, 1, 400))
      })

      expect replies[1].status() == 200
      accepted = replies.count(reply => reply.status() == 200) - 1
      expect shortfalls(dee, id) == some([5 - accepted, 8 - accepted])
    })
  })
}

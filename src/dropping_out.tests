// Dropping out of a group buy that went ahead.
import tasks
import server/scenarios { TestClient, anonymous, kill, move_clock, start, wait }
import ./account { joined, signed_in }
import ./buyers
import ./catalog
import ./closing
import ./group_buys
import ./helpers/actions {
  disable, drop_out, enabled, pledging, restart, set_hidden, withdraw_pledge,
}
import ./helpers/mailbox { after_earlier_mail }
import ./helpers/queries { buy_phase, buyer_lines, downloaded, run_of }
import ./helpers/samples { march }
import ./helpers/stages { another_run, pledged_by_five, went_ahead }
import ./main { play }
import ./pledges
import ./surveys { Run }

with scenarios

fn at_250(units: Int) -> Run { Run { minimum: 8, price: 250, units } }

fn names_listed(dee: TestClient, id: Str) -> List<Text> {
  dee.send(Server.buyers.list(id)).buyers.map(buyer => copy buyer.name)
}

test "a buyer leaves the list and its file, their units come off, and nothing else changes" {
  play(() => {
    dee = joined("dee")
    id = went_ahead(dee)
    (phase, report) = (dee.send(Server.surveys.one(id)).phase, dee.send(Server.closing.report(id)))
    since = after_earlier_mail()
    drop_out("bo", id)
    wait(5m)
    expect since.outgoing_calls("MAIL") == [] and not since.was_logged(id)

    expect run_of(anonymous(), id) == at_250(12)
    browsed = anonymous().send(Server.catalog.browse(:closed, "", "")).listings
    expect browsed.map(it => it.group_buy) == [buy_phase(dee, id)]
    expect buyer_lines(dee, id) == [
      "ann ann@example.com 3 750.00",
      "cy cy@example.com 5 1250.00",
      "eve eve@example.com 4 1000.00",
    ]

    expect downloaded(dee, id)[1..] == [
      "ann|ann@example.com|3|250.00|750.00|USD",
      "cy|cy@example.com|5|250.00|1250.00|USD",
      "eve|eve@example.com|4|250.00|1000.00|USD",
    ]

    for name in ["ann", "bo", "flo", "dee", "admin"] {
      expect signed_in(name).send(Server.pledges.has_dropped_out(id)) == (name == "bo")
    }

    expect phase is :closed(_, run) and run == at_250(10) and report?.answer_count == 3
    expect dee.send(Server.surveys.one(id)).phase == phase
    expect dee.send(Server.closing.report(id)) == report
  })
}

test "two drop out at the same moment, which outlasts a restart and can't be repeated or undone" {
  play(() => {
    dee = joined("dee")
    id = went_ahead(dee)
    leavers = [signed_in("ann"), signed_in("bo")]
    _ = tasks.map_index(2, i => leavers[i].send(Server.pledges.drop_out(id)))
    restart()
    expect drop_out("bo", id) fails e and e.message == "You've already dropped out."
    expect signed_in("bo").send(pledging(id, 2, 300)) fails e and e.message.contains("has closed")
    expect withdraw_pledge("bo", id) fails e and e.message.contains("has closed")
    expect run_of(anonymous(), id) == at_250(9)
    expect buyer_lines(dee, id) == ["cy cy@example.com 5 1250.00", "eve eve@example.com 4 1000.00"]
  })
}

test "the 48 hours run from an early closing, and not from the deadline" {
  play(() => {
    dee = joined("dee")
    id = went_ahead(dee)
    move_clock(47h + 59m)
    drop_out("eve", id)
    wait(1m)
    expect drop_out("bo", id) fails e and e.message.contains("48 hours for dropping out are over")
    expect run_of(anonymous(), id) == at_250(10) and names_listed(dee, id) == ["ann", "bo", "cy"]
  })
}

test "they run from the deadline even if the server was down then" {
  play(() => {
    id = pledged_by_five(joined("dee"))
    kill()
    hours_late = each(1, 72)
    move_clock(24h * 7 + 3h + 1h * hours_late)
    start([])
    wait(1s)
    has_left = signed_in("bo").post_call(Server.pledges.drop_out(id)).status() == 200
    expect has_left == (hours_late == 1)
    expect run_of(anonymous(), id) == at_250(if has_left { 12 } else { 14 })
  })
}

test "while it's hidden, a buyer who never answered drops out and still sees it" {
  play(() => {
    dee = joined("dee")
    id = went_ahead(dee)
    set_hidden(id, true)
    drop_out("eve", id)
    eve = signed_in("eve")
    expect run_of(eve, id) == at_250(10) and run_of(dee, id) == at_250(10)
    expect eve.send(Server.pledges.all_mine()).map(it => it.has_dropped_out) == [true]
    expect joined("gus").send(Server.pledges.drop_out(id)) fails e and e.kind is :not_found
  })
}

test "nobody who isn't in can drop out, even if they were left out and are enabled again" {
  play(() => {
    dee = joined("dee")
    id = pledged_by_five(dee)
    disable("bo")
    dee.send(Server.group_buys.close_early(id))
    _ = enabled("bo")
    for name in ["bo", "flo", "dee", "admin"] {
      expect drop_out(name, id) fails e and e.message.starts_with("You aren't in this group buy")
    }

    expect anonymous().send(Server.pledges.drop_out(id)) fails e and e.kind is :signed_out
    expect run_of(dee, id) == at_250(12) and names_listed(dee, id) == ["ann", "cy", "eve"]
  })
}

test "nobody drops out of one that's yet to open, is open, fell short or was called off" {
  play(() => {
    (dee, ann) = (joined("dee"), joined("ann"))
    [not_opened, open, short, called_off] = List.filled_by(4, _ => another_run(dee, ann)) else never
    for id in [open, short, called_off] {
      dee.send(Server.group_buys.open(id, march(8)))
      _ = ann.send(pledging(id, 3, 320))
    }

    dee.send(Server.group_buys.close_early(short))
    dee.send(Server.group_buys.call_off(called_off))
    expect drop_out("ann", not_opened) fails e and e.message.contains("no group buy")
    expect drop_out("ann", open) fails e and e.message.contains("a pledge can be withdrawn")
    expect drop_out("ann", short) fails e and e.message.contains("fell short")
    expect drop_out("ann", called_off) fails e and e.message.contains("called off")
    expect ann.send(Server.pledges.all_mine()).map(it => it.has_dropped_out)
      == [false, false, false]

    withdraw_pledge("ann", open)
    expect ann.send(Server.pledges.mine(open)) is none
  })
}

test "the units may fall to the price's minimum, and no further" {
  play(() => {
    dee = joined("dee")
    id = went_ahead(dee)
    drop_out("eve", id)
    expect drop_out("ann", id) fails e and e.message.contains("fewer than the 8 units")
    expect run_of(dee, id) == at_250(10) and names_listed(dee, id) == ["ann", "bo", "cy"]
    drop_out("bo", id)
    expect run_of(dee, id) == at_250(8) and names_listed(dee, id) == ["ann", "cy"]
  })
}

test "when two race for the room that's left, one of them drops out, once" {
  set_time_limit(2m)
  play(() => {
    dee = joined("dee")
    id = went_ahead(dee)
    leavers = ["cy", "eve", "cy"].map(name => signed_in(name))
    simulate(only: [], () => {
      replies = tasks.map_index(3, i => leavers[i].post_call(Server.pledges.drop_out(id)))
      expect replies.map(reply => reply.status()).sorted() == [200, 400, 400]
      (units, stayer) = if replies[1].status() == 200 { (10, "cy") } else { (9, "eve") }
      expect run_of(dee, id) == at_250(units) and names_listed(dee, id) == ["ann", "bo", stayer]
    })
  })
}

import server/scenarios { anonymous }
import ./account { joined, signed_in }
import ./catalog
import ./closing
import ./helpers/actions { answering, changes_to, set_hidden }
import ./helpers/queries { buy_phase, open_group_buys }
import ./helpers/samples { march, two_breaks }
import ./helpers/stages { another_run, found_run, opened }
import ./main { play }
import ./surveys { BuyPhase }

with scenarios

test "a designer opens a group buy, moves its deadline later, and calls it off for good" {
  play(() => {
    dee = joined("dee")
    id = found_run(dee)
    expect buy_phase(anonymous(), id) is none
    dee.send(Server.group_buys.open(id, march(5)))
    expect buy_phase(anonymous(), id) == BuyPhase.open(march(5))
    expect dee.send(Server.group_buys.open(id, march(6))) fails e and e.message.contains("only one")

    for unfair in [march(4), march(5), march(1) + 24h * 180] {
      expect dee.send(Server.group_buys.extend(id, unfair)) fails e and e.kind is :invalid
    }

    dee.send(Server.group_buys.extend(id, march(9)))
    expect buy_phase(anonymous(), id) == BuyPhase.open(march(9))

    dee.send(Server.group_buys.call_off(id))
    expect buy_phase(anonymous(), id) == BuyPhase.called_off
    expect dee.send(Server.group_buys.open(id, march(6))) fails e and e.message.contains("only one")
    for call in changes_to(id) {
      expect dee.send(call) fails e and e.message.contains("called off")
    }
  })
}

test "only its designer opens, extends, closes or calls off a group buy" {
  play(() => {
    dee = joined("dee")
    id = found_run(dee)
    others = [signed_in("ann"), signed_in("admin")]
    opening = Server.group_buys.open(id, march(5))
    for other in others { expect other.send(opening) fails e and e.kind is :forbidden }

    dee.send(opening)
    for other in others {
      for call in changes_to(id) { expect other.send(call) fails e and e.kind is :forbidden }
    }
  })
}

test "a deadline is in the next 180 days" {
  play(() => {
    dee = joined("dee")
    id = found_run(dee)
    this_morning = march(1) - 3h
    for unfair in [this_morning, this_morning + 24h * 181] {
      expect dee.send(Server.group_buys.open(id, unfair)) fails e and e.kind is :invalid
    }

    dee.send(Server.group_buys.open(id, this_morning + 24h * 180))
  })
}

test "there's no group buy on a draft, or on one that's open, canceled, hidden or without a run" {
  play(() => {
    (dee, admin) = (joined("dee"), signed_in("admin"))
    draft = dee.send(Server.designs.add(two_breaks()))
    (still_open, canceled, no_run, hidden) = (opened(dee), opened(dee), opened(dee), found_run(dee))
    for id in [still_open, canceled] { _ = admin.send(answering(id, 5, 400)) }
    dee.send(Server.designs.cancel(canceled))
    dee.send(Server.closing.close_early(no_run))
    set_hidden(hidden, true)
    for id in [draft, still_open, canceled, no_run, hidden] {
      expect dee.send(Server.group_buys.open(id, march(5))) fails e and e.kind is :invalid
      expect dee.send(Server.group_buys.call_off(id)) fails e and e.message.contains("no group buy")
    }

    set_hidden(hidden, false)
    dee.send(Server.group_buys.open(hidden, march(5)))
  })
}

test "the open group buys are listed with the soonest deadline first" {
  play(() => {
    (dee, ann) = (joined("dee"), joined("ann"))
    [late, soon, extended, hidden, called_off, _] =
      List.filled_by(6, _ => another_run(dee, ann)) else never
    for (id, day) in [(late, 8), (soon, 6), (extended, 2), (hidden, 3), (called_off, 4)] {
      dee.send(Server.group_buys.open(id, march(day)))
    }

    dee.send(Server.group_buys.extend(extended, march(7)))
    dee.send(Server.group_buys.call_off(called_off))
    set_hidden(hidden, true)
    expect open_group_buys() == [soon, extended, late]
    expect anonymous().send(Server.catalog.browse(:closed, "", "")).listings.size == 5
  })
}

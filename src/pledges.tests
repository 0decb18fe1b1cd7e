import server/scenarios { anonymous, checkpoint, wait }
import ./account { joined, signed_in }
import ./answers
import ./discussion
import ./group_buys
import ./helpers/actions { pledge_all, pledging, set_hidden, withdraw_pledge }
import ./helpers/queries { buy_phase, open_group_buys }
import ./helpers/samples { march, three_pledges }
import ./helpers/stages { found_run, taking_pledges }
import ./main { play }

with scenarios

test "a member pledges, changes it and withdraws it, and their answer stays as it was" {
  play(() => {
    id = taking_pledges(joined("dee"))
    (ann, since) = (signed_in("ann"), checkpoint())
    expect ann.send(Server.pledges.mine(id)) is none and ann.send(Server.pledges.all_mine()) == []

    (first, second) = (Answer { quantity: 5, limit: 260 }, Answer { quantity: 1, limit: 500 })
    expect ann.send(pledging(id, 5, 260)) == first
    expect ann.send(Server.pledges.give(id, Edit.of(some(first), some(second)))) == second
    expect ann.send(Server.pledges.all_mine()).map(it => (copy it.listing.id, it.pledge))
      == [(id, second)]
    for other in [signed_in("bo"), signed_in("dee"), signed_in("admin"), anonymous()] {
      expect other.send(Server.pledges.mine(id)) is none
    }

    // These come from a screen that's out of date.
    expect ann.send(pledging(id, 2, 300)) fails _
    expect ann.send(Server.pledges.withdraw(id, Seen.of(first))) fails _
    expect ann.send(Server.pledges.mine(id)) == second

    ann.send(Server.pledges.withdraw(id, Seen.of(second)))
    expect ann.send(Server.pledges.mine(id)) is none
    expect ann.send(Server.answers.mine(id)) == Answer { quantity: 3, limit: 320 }
    expect not since.was_logged(id)
  })
}

test "a pledge is refused from the designer or a visitor, over the limit, or with no group buy" {
  play(() => {
    (dee, eve) = (joined("dee"), joined("eve"))
    id = found_run(dee)
    expect eve.send(pledging(id, 1, 300)) fails e and e.message.contains("no group buy")
    dee.send(Server.group_buys.open(id, march(2)))
    expect dee.send(pledging(id, 1, 300)) fails e and e.kind is :forbidden
    expect anonymous().send(pledging(id, 1, 300)) fails e and e.kind is :signed_out
    expect eve.send(pledging(id, 6, 300)) fails e and e.message.contains("up to 5 per person")
    expect eve.send(Server.pledges.mine(id)) is none
  })
}

test "at the deadline, or once it's called off, a pledge can't be made or withdrawn" {
  play(() => {
    (dee, eve) = (joined("dee"), joined("eve"))
    id = taking_pledges(dee)
    pledge = eve.send(pledging(id, 2, 250)) else never
    if each(true, false) { wait(3h) } else { dee.send(Server.group_buys.call_off(id)) }
    expect signed_in("ann").send(pledging(id, 3, 320)) fails e and e.kind is :invalid
    expect eve.send(Server.pledges.withdraw(id, Seen.of(pledge))) fails e and e.kind is :invalid
    expect eve.send(Server.pledges.mine(id)) == pledge
  })
}

test "while it's hidden, those who have pledged still see it, and can only withdraw" {
  play(() => {
    (id, eve) = (taking_pledges(joined("dee")), joined("eve"))
    pledge_all(id, three_pledges)
    set_hidden(id, true)
    expect open_group_buys() == []

    pledge = eve.send(Server.pledges.mine(id)) else never
    raising = Server.pledges.give(id, Edit.of(some(pledge), some(Answer { ..pledge, limit: 300 })))
    expect buy_phase(eve, id) is some(:open(_)) and eve.send(Server.pledges.all_mine()).size == 1
    expect eve.send(raising) fails e and e.message.contains("only be withdrawn")
    for other in [signed_in("bo"), signed_in("admin")] {
      expect buy_phase(other, id) is some(:open(_))
      expect other.send(pledging(id, 2, 300)) fails e and e.message.contains("only be withdrawn")
    }

    withdraw_pledge("eve", id)
    expect buy_phase(eve, id) fails e and e.kind is :not_found
    expect eve.send(Server.discussion.thread(id, "")) fails e and e.kind is :not_found
    expect eve.send(pledging(id, 2, 250)) fails e and e.kind is :not_found
  })
}

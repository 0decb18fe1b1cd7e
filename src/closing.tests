import tasks
import server/scenarios { anonymous, becomes_true, kill, start, wait }
import ./account { joined, signed_in }
import ./designs
import ./helpers/actions { answering }
import ./helpers/samples { march }
import ./helpers/stages { opened }
import ./main { play }
import ./surveys { Run }

with scenarios

test "at its closing time the lowest price that works wins, and the designer sees each total" {
  play(() => {
    (dee, ann, bo, cy) = (joined("dee"), joined("ann"), joined("bo"), joined("cy"))
    (id, another) = (opened(dee, closing_day: 1), opened(dee))
    _ = ann.send(answering(id, 2, 400))
    _ = bo.send(answering(id, 5, 320))
    _ = cy.send(answering(id, 3, 319.99))
    _ = cy.send(answering(another, 5, 500))
    expect dee.send(Server.closing.report(id)) is none

    wait(3h)
    seen = dee.send(Server.closing.report(id)) else never
    expect seen.answer_count == 3 and seen.totals.map(total => total.wanted) == [2, 7, 10]
    run = Run { minimum: 6, price: 320, units: 7 }
    for other in [ann, signed_in("admin"), anonymous()] {
      expect other.send(Server.surveys.one(id)).phase == :closed(march(1), run)
      expect other.send(Server.closing.report(id)) is none
    }
  })
}

test "an extension puts off the count" {
  play(() => {
    dee = joined("dee")
    id = opened(dee, closing_day: 1)
    dee.send(Server.designs.extend(id, march(1) + 1h))
    wait(3h)
    _ = joined("ann").send(answering(id, 1, 400))
    wait(1h)
    expect dee.send(Server.closing.report(id))?.answer_count == 1
  })
}

test "one that came due while the server was down is closed when it starts" {
  play(() => {
    id = opened(joined("dee"), closing_day: 1)
    kill()
    wait(5h)
    start([])
    expect becomes_true(
      5s,
      () => anonymous().send(Server.surveys.one(id)).phase == :closed(march(1), none),
    )
  })
}

test "only its designer closes it early, and closing is final" {
  play(() => {
    (dee, ann) = (joined("dee"), joined("ann"))
    id = opened(dee)
    closing_it = Server.closing.close_early(id)
    expect ann.send(closing_it) fails e and e.kind is :forbidden
    expect signed_in("admin").send(closing_it) fails e and e.kind is :forbidden

    dee.send(closing_it)
    expect ann.send(answering(id, 1, 400)) fails e and e.message.contains("has closed")
    for call in [closing_it, Server.designs.extend(id, march(9)), Server.designs.cancel(id)] {
      expect dee.send(call) fails e and e.message.contains("has closed")
    }
  })
}

test "a canceled one is never counted" {
  play(() => {
    dee = joined("dee")
    id = opened(dee, closing_day: 1)
    dee.send(Server.designs.cancel(id))
    expect dee.send(Server.closing.close_early(id)) fails e and e.message.contains("canceled")
    wait(4h)
    expect dee.send(Server.closing.report(id)) is none
  })
}

test "when answers race the close, just those that were accepted are counted" {
  set_time_limit(2m)
  play(() => {
    (dee, members) = (joined("dee"), ["ann", "bo", "cy", "ed"].map(name => joined(name)))
    id = opened(dee)
    simulate(only: [], () => {
      replies = tasks.map_index(5, i => {
        if i == 2 { return dee.post_call(Server.closing.close_early(id)) }
        members[if i < 2 { i } else { i - 1 }].post_call(answering(id, 2, 400))
      })

      expect replies[2].status() == 200
      accepted = replies.count(reply => reply.status() == 200) - 1
      seen = dee.send(Server.closing.report(id)) else never
      expect seen.answer_count == accepted and seen.totals[0].wanted == 2 * accepted
    })
  })
}

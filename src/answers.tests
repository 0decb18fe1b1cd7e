import server/scenarios { anonymous, checkpoint, wait }
import ./account { joined, signed_in }
import ./designs
import ./helpers/actions { answering, restart }
import ./helpers/samples { board }
import ./helpers/stages { opened }
import ./main { play }

with scenarios

const two_at_320 = Answer { quantity: 2, limit: 320 }

test "a member gives an answer, changes it and withdraws it" {
  play(() => {
    (id, ann) = (opened(joined("dee")), joined("ann"))
    _ = ann.send(answering(id, 2, 320))
    expect ann.send(Server.answers.mine(id)) == two_at_320

    changed = Answer { quantity: 1, limit: 410.50 }
    _ = ann.send(Server.answers.give(id, Edit.of(some(two_at_320), some(changed))))
    expect ann.send(Server.answers.all_mine()).map(it => it.answer) == [changed]

    ann.send(Server.answers.withdraw(id, Seen.of(changed)))
    expect ann.send(Server.answers.all_mine()).is_empty()
  })
}

test "nobody else can read or withdraw it" {
  play(() => {
    (dee, ann) = (joined("dee"), joined("ann"))
    id = opened(dee)
    _ = ann.send(answering(id, 2, 320))
    expect dee.send(Server.answers.mine(id)) is none
    expect dee.send(Server.answers.withdraw(id, Seen.of(two_at_320))) fails e
      and e.kind is :forbidden
    for other in [joined("bo"), signed_in("admin")] {
      expect other.send(Server.answers.mine(id)) is none
      other.send(Server.answers.withdraw(id, Seen.of(two_at_320)))
    }

    expect ann.send(Server.answers.mine(id)) == two_at_320
  })
}

test "a screen that's behind can't replace or withdraw a newer answer" {
  play(() => {
    (id, ann) = (opened(joined("dee")), joined("ann"))
    _ = ann.send(answering(id, 1, 260))
    expect ann.send(answering(id, 1, 400)) fails e and e.code == "changed_elsewhere"
    expect ann.send(Server.answers.withdraw(id, Seen.of(two_at_320))) fails e
      and e.code == "changed_elsewhere"
    expect ann.send(Server.answers.mine(id))?.limit == 260
  })
}

test "a visitor, the designer and anyone who wants too many are each told why not" {
  play(() => {
    (dee, ann) = (joined("dee"), joined("ann"))
    id = opened(dee)
    expect anonymous().send(answering(id, 1, 400)) fails e and e.kind is :signed_out
    expect dee.send(answering(id, 1, 400)) fails e and e.message.contains("your own")
    expect ann.send(answering(id, 6, 400)) fails e and e.message.contains("up to 5 per person")
    _ = ann.send(answering(id, 5, 400))
  })
}

test "a draft or a canceled interest check takes no answers" {
  play(() => {
    (dee, ann) = (joined("dee"), joined("ann"))
    (draft, canceled) = (dee.send(Server.designs.add(board())), opened(dee))
    dee.send(Server.designs.cancel(canceled))
    expect ann.send(answering(draft, 1, 400)) fails e and e.kind is :not_found
    expect ann.send(answering(canceled, 1, 400)) fails e and e.message.contains("canceled")
  })
}

test "after the closing time, no answer is given or withdrawn" {
  play(() => {
    (id, ann, bo) = (opened(joined("dee"), closing_day: 1), joined("ann"), joined("bo"))
    _ = ann.send(answering(id, 2, 320))
    wait(3h)
    expect bo.send(answering(id, 1, 400)) fails e and e.message == "This interest check has closed."
    expect ann.send(Server.answers.withdraw(id, Seen.of(two_at_320))) fails e
      and e.message == "This interest check has closed."
  })
}

test "an answer survives a crash, and sending it again does no harm" {
  play(() => {
    (id, ann) = (opened(joined("dee")), joined("ann"))
    same_call = ann.with_header("idempotency-key", "first-answer")
    _ = same_call.send(answering(id, 2, 320))
    restart()
    expect same_call.send(answering(id, 2, 320)) == two_at_320
    expect ann.send(Server.answers.all_mine()).map(it => it.answer) == [two_at_320]
  })
}

test "the log doesn't say which interest check a member answered" {
  play(() => {
    (dee, ann) = (joined("dee"), joined("ann"))
    (id, since) = (opened(dee), checkpoint())
    _ = ann.send(answering(id, 2, 320))
    expect since.places_reached(id) == []

    // Other changes still name theirs, so that they can be redone after restoring a backup.
    dee.send(Server.designs.cancel(id))
    expect since.was_logged(id)
  })
}

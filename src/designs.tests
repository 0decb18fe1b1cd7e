import server/scenarios { anonymous }
import ./account { joined, signed_in }
import ./helpers/actions { as_seen }
import ./helpers/samples { board, march }
import ./helpers/stages { opened }
import ./main { play }

with scenarios

test "any member can propose a keyboard, but a visitor can't" {
  play(() => {
    (dee, bo) = (joined("dee"), joined("bo"))
    for name in ["Heron", "Wren"] { _ = dee.send(Server.designs.add(board(name))) }
    expect dee.send(Server.designs.mine()).map(it => Text(it.proposal.name)) == ["Wren", "Heron"]
    expect bo.send(Server.designs.mine()).is_empty()
    expect anonymous().send(Server.designs.add(board())) fails e and e.kind is :signed_out
  })
}

test "only its designer sees a draft, and everyone does once it opens" {
  play(() => {
    (dee, others) = (joined("dee"), [joined("bo"), signed_in("admin"), anonymous()])
    id = dee.send(Server.designs.add(board()))
    expect dee.send(Server.surveys.one(id)).phase == :draft
    for other in others {
      expect other.send(Server.surveys.one(id)) fails e and e.kind is :not_found
    }

    dee.send(Server.designs.open(id, as_seen(dee, id), march(9)))
    for other in others {
      expect other.send(Server.surveys.one(id)).phase == :open(march(9))
    }
  })
}

test "a draft that was edited elsewhere isn't opened or deleted unseen" {
  play(() => {
    dee = joined("dee")
    id = dee.send(Server.designs.add(board()))
    stale = as_seen(dee, id)
    _ = dee.send(Server.designs.update(id, Edit.of(board(), board("Wren"))))
    for call in [Server.designs.open(id, stale, march(9)), Server.designs.delete(id, stale)] {
      expect dee.send(call) fails e and e.code == "changed_elsewhere"
    }

    dee.send(Server.designs.delete(id, as_seen(dee, id)))
    expect dee.send(Server.designs.mine()).is_empty()
  })
}

test "once it has opened, it can't be edited, deleted or opened again" {
  play(() => {
    dee = joined("dee")
    id = opened(dee)
    seen = as_seen(dee, id)
    expect dee.send(Server.designs.update(id, Edit.of(board(), board("Wren")))) fails e
      and e.message.contains("already opened")
    for call in [Server.designs.open(id, seen, march(9)), Server.designs.delete(id, seen)] {
      expect dee.send(call) fails e and e.message.contains("already opened")
    }
  })
}

test "a closing time is within 180 days, and only ever moves later" {
  play(() => {
    dee = joined("dee")
    id = dee.send(Server.designs.add(board()))
    seen = as_seen(dee, id)
    expect dee.send(Server.designs.open(id, seen, march(1) - 4h)) fails e
      and e.message == "That time has already passed."
    too_late = march(1) + 24h * 180
    expect dee.send(Server.designs.open(id, seen, too_late)) fails e and e.message.contains("180")

    dee.send(Server.designs.open(id, seen, march(9)))
    expect dee.send(Server.designs.extend(id, march(8))) fails e and e.message.contains("after")
    expect dee.send(Server.designs.extend(id, too_late)) fails e and e.message.contains("180")
    dee.send(Server.designs.extend(id, too_late - 4h))
    expect dee.send(Server.surveys.one(id)).phase == :open(too_late - 4h)
  })
}

test "only its designer extends or cancels it, and canceling is final" {
  play(() => {
    (dee, bo, admin) = (joined("dee"), joined("bo"), signed_in("admin"))
    id = opened(dee)
    for call in [Server.designs.extend(id, march(9)), Server.designs.cancel(id)] {
      expect bo.send(call) fails e and e.kind is :forbidden
      expect admin.send(call) fails e and e.kind is :forbidden
    }

    dee.send(Server.designs.cancel(id))
    expect bo.send(Server.surveys.one(id)).phase == :canceled
    expect dee.send(Server.designs.extend(id, march(9))) fails e and e.message.contains("canceled")
  })
}

test "a designer may keep 200 interest checks, and makes room by deleting a draft" {
  play(() => {
    dee = joined("dee")
    for _ in 0..199 { dee.send(Server.designs.cancel(opened(dee))) }
    last = dee.send(Server.designs.add(board()))
    expect dee.send(Server.designs.add(board())) fails e and e.message.contains("200")
    _ = opened(joined("bo"))

    _ = dee.send(Server.designs.update(last, Edit.of(board(), board("Wren"))))
    dee.send(Server.designs.delete(last, as_seen(dee, last)))
    _ = opened(dee)
  })
}

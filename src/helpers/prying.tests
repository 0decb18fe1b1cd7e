// The calls that two_worlds can't make up by itself. A scene makes them after its secret, so that
// their replies are compared too.
import calls { Seen }
import server/scenarios { TestClient, checkpoint }
import ../account { mailed_code, signed_in }
import ../answers
import ../buyers
import ../catalog { Shelf }
import ../designs { Contents }
import ../discussion
import ../group_buys
import ../people
import ../pledges
import ../reset
import ./actions { answering, as_seen, pledging, uploading }
import ./pngs { tagged_png }
import ./samples { board, march }
import ./stages { another_run, opened }

// `id` is the interest check that the secret is about. The first outsider has to be signed in.
pub fn pry(outsiders: [TestClient], id: Str, render_id: Str = "missing") {
  seen = Seen.of(Contents { proposal: board(), render_ids: [render_id] })
  for i, outsider in outsiders {
    search(outsider)
    look_at(outsider, id, render_id)
    extend(outsider, id)
    _ = outsider.post_call(Server.pledges.drop_out(id))
    _ = outsider.post_call(uploading(id, tagged_png()))
    _ = outsider.post_call(Server.designs.delete(id, seen))
    _ = outsider.post_call(Server.designs.open(id, seen, march(9)))
    if outsider.send(Server.account.me()) is not none { run_their_own(outsider) }
    set_a_password(outsider, "newcomer-{i}")
  }

  // This takes many calls, and every scene is played many times, so only one of them does it.
  run_group_buys(outsiders[0], signed_in("newcomer-0"))
}

fn search(outsider: TestClient) {
  for shelf in Shelf.all {
    for words in ["", "Heron", "dee", "ann", "ann@example.com", "3", "250", "320", "400"] {
      _ = outsider.send(Server.catalog.browse(shelf, words, ""))
    }
  }
}

fn look_at(outsider: TestClient, id: Str, render_id: Str) {
  _ = outsider.post_call(Server.discussion.thread(id, ""))
  _ = outsider.post_call(Server.answers.was_left_out(id))
  _ = outsider.post_call(Server.pledges.was_left_out(id))
  _ = outsider.post_call(Server.pledges.has_dropped_out(id))
  _ = outsider.post_call(Server.group_buys.shortfalls(id))
  _ = outsider.post_call(Server.group_buys.is_final(id))
  _ = outsider.post_call(Server.buyers.list(id))
  _ = outsider.get("/buyer-lists/{id}")
  for folder in ["renders", "restricted-renders"] { _ = outsider.get("/{folder}/{id}/{render_id}") }
}

// These are in the past, before the present closing time, too far off, and then fair.
fn extend(outsider: TestClient, id: Str) {
  for closes_at in [march(1) - 24h, march(1), march(1) + 24h * 200, march(9)] {
    _ = outsider.post_call(Server.designs.extend(id, closes_at))
    _ = outsider.post_call(Server.group_buys.open(id, closes_at))
    _ = outsider.post_call(Server.group_buys.extend(id, closes_at + 1h))
  }
}

// Calls that are refused for someone else's interest check get further with one's own.
pub fn run_their_own(designer: TestClient) {
  id = designer.send(Server.designs.add(board()))
  designer.send(uploading(id, tagged_png()))
  designer.send(Server.designs.open(id, as_seen(designer, id), march(2)))
  designer.send(Server.designs.extend(id, march(9)))
  designer.send(Server.designs.cancel(id))

  scrapped = designer.send(Server.designs.add(board()))
  designer.send(Server.designs.delete(scrapped, as_seen(designer, scrapped)))
}

// They close one of their own, call off another, withdraw a pledge and an answer, and drop out.
fn run_group_buys(outsider: TestClient, newcomer: TestClient) {
  (closed, called_off) = (another_run(outsider, newcomer), another_run(outsider, newcomer))
  for id in [closed, called_off] { outsider.send(Server.group_buys.open(id, march(2))) }
  outsider.send(Server.group_buys.extend(closed, march(9)))
  outsider.send(Server.group_buys.close_early(closed))
  outsider.send(Server.group_buys.call_off(called_off))

  theirs = another_run(newcomer, outsider)
  newcomer.send(Server.group_buys.open(theirs, march(2)))
  pledge = outsider.send(pledging(theirs, 1, 300)) else never
  outsider.send(Server.pledges.withdraw(theirs, Seen.of(pledge)))
  _ = outsider.send(pledging(theirs, 1, 300))
  _ = signed_in("admin").send(pledging(theirs, 5, 300))
  newcomer.send(Server.group_buys.close_early(theirs))
  outsider.send(Server.pledges.drop_out(theirs))

  still_open = opened(newcomer)
  answer = outsider.send(answering(still_open, 1, 300)) else never
  outsider.send(Server.answers.withdraw(still_open, Seen.of(answer)))
}

// This signs its account out, so it's done for a new one.
fn set_a_password(outsider: TestClient, name: Str) {
  (admin, since) = (signed_in("admin"), checkpoint())
  admin.send(Server.people.invite(name, "{name}@example.com", :member))
  outsider.send(Server.reset.set_password(mailed_code(name, since), "a-password"))
}

import server/scenarios { Checkpoint, checkpoint, kill, last_as_reply, set_peer, start, wait }
import ./account { joined, signed_in }
import ./closing
import ./designs
import ./main { play }
import ./people { invited }
import ./samples { answering, board, opened }

with scenarios

pub fn last_mail_to(name: Str, since: Checkpoint) -> Text? {
  to_them: Text = "MAIL {name}@example.com"
  sent = since.outgoing_calls(to_them)
  if sent.is_empty() { none } else { last_as_reply(sent).body }
}

test "the designer and those who answered all get the same mail, even after a crash" {
  play(() => {
    (dee, ann, bo, _) = (joined("dee"), joined("ann"), joined("bo"), joined("cy"))
    id = opened(dee)
    _ = ann.send(answering(id, 3, 417))
    _ = bo.send(answering(id, 1, 100))
    since = checkpoint()
    dee.send(Server.closing.close_early(id))
    kill()
    start([])
    wait(2m)

    text = last_mail_to("ann", since) else never
    expect text.starts_with("A run of Heron works at 400.00 USD each.")
    expect text.contains("https://app.example/ic/{id}")
    expect last_mail_to("bo", since) == text and last_mail_to("dee", since) == text
    expect last_mail_to("cy", since) is none
  })
}

test "they're told too if it falls short or is called off, whatever is in its name" {
  play(() => {
    (dee, ann) = (joined("dee"), joined("ann"))
    ids = ["Heron", "Wren\nII"].map(name => opened(dee, board(name), closing_day: 1))
    for id in ids { _ = ann.send(answering(id, 1, 400)) }
    since = checkpoint()
    dee.send(Server.designs.cancel(ids[1]))
    wait(1m)
    expect (last_mail_to("ann", since) else "").contains("II has been called off.")
    wait(3h)
    expect (last_mail_to("ann", since) else "").starts_with("Heron didn't reach any")
  })
}

test "a member who was left out gets no mail, even if they're enabled before it goes" {
  play(() => {
    (dee, (ann, ann_id), admin) = (joined("dee"), invited("ann"), signed_in("admin"))
    id = opened(dee)
    for member in [ann, joined("bo")] { _ = member.send(answering(id, 3, 400)) }
    admin.send(Server.people.set_disabled(ann_id, true))
    since = checkpoint()

    // Other mail takes up the queue's eight places, so that theirs has to wait.
    set_peer("smtp", :slow(10s))
    for _ in 0..8 { dee.send(Server.designs.cancel(opened(dee, board("Wren")))) }
    dee.send(Server.closing.close_early(id))
    if each(false, true) { admin.send(Server.people.set_disabled(ann_id, false)) }
    set_peer("smtp", :ok)
    wait(5m)
    expect (last_mail_to("bo", since) else "").starts_with("A run of Heron works at 400.00")
    expect last_mail_to("ann", since) is none
  })
}

test "a member who is disabled gets no mail that it's been called off" {
  play(() => {
    (dee, (ann, ann_id)) = (joined("dee"), invited("ann"))
    id = opened(dee)
    _ = ann.send(answering(id, 3, 400))
    signed_in("admin").send(Server.people.set_disabled(ann_id, true))
    since = checkpoint()
    dee.send(Server.designs.cancel(id))
    wait(1m)
    expect last_mail_to("dee", since) is not none and last_mail_to("ann", since) is none
  })
}

test "a limit reaches no mail and no log, and nobody's mail names another who answered" {
  play(() => {
    (dee, ann, bo) = (joined("dee"), joined("ann"), joined("bo"))
    (id, since) = (opened(dee), checkpoint())
    expect ann.send(answering(id, 6, 417.93)) fails e and e.kind is :invalid
    _ = ann.send(answering(id, 3, 417.93))
    _ = bo.send(answering(id, 1, 400))
    dee.send(Server.closing.close_early(id))
    wait(1m)
    for limit in ["417.93", "41793"] { expect since.places_reached(limit) == [] }
    expect since.places_reached("ann@example.com") == [:mail("ann@example.com")]
  })
}

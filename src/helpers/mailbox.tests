// Reading the mail that a scene sends, and making it wait.
import server/scenarios { Checkpoint, TestClient, checkpoint, last_as_reply, set_peer, wait }
import ../designs
import ./samples { board }
import ./stages { opened }

pub fn last_mail_to(name: Str, since: Checkpoint) -> Text? {
  to_them: Text = "MAIL {name}@example.com"
  sent = since.outgoing_calls(to_them)
  if sent.is_empty() { none } else { last_as_reply(sent).body }
}

// If the server is killed just as the relay takes a mail, it sends that again with the same id.
// Those count as one here, as they do in most mailboxes.
pub fn mails_to(name: Str, since: Checkpoint) -> List<Text> {
  to_them: Text = "MAIL {name}@example.com"
  Map.of(since.outgoing_calls(to_them), sent => (sent.header("message-id"), sent.body)).values()
}

// The mail that's already queued is sent first.
pub fn after_earlier_mail() -> Checkpoint {
  wait(1m)
  checkpoint()
}

// Other mail to this designer takes up the queue's eight places, so that what's queued next waits.
pub fn hold_up_mail(designer: TestClient) {
  set_peer("smtp", :slow(10s))
  for _ in 0..8 {
    designer.send(Server.designs.cancel(opened(designer, board("Wren"))))
  }
}

// Ends that, and waits for the mail to go.
pub fn release_mail() {
  set_peer("smtp", :ok)
  wait(5m)
}

// What people do in a scene. Anyone who is given by name has already joined.
import calls { Edit, ExportCall, Seen }
import server/scenarios { TestClient, becomes_true, kill, program_is_running, send_sigterm, start }
import ../../share/pricing { Price, Quantity }
import ../../share/tally { Answer }
import ../account { signed_in }
import ../answers
import ../designs { Contents }
import ../group_buys
import ../moderation
import ../people { id_of }
import ../pledges
import ../renders
import ../surveys
import ./samples { march }

// ## Members

// The call that gives someone's first answer.
pub fn answering(id: Str, quantity: Quantity, limit: Price) -> ExportCall<Answer?> {
  Server.answers.give(id, Edit.of(none, some(Answer { quantity, limit })))
}

// The call that makes someone's first pledge.
pub fn pledging(id: Str, quantity: Quantity, limit: Price) -> ExportCall<Answer?> {
  Server.pledges.give(id, Edit.of(none, some(Answer { quantity, limit })))
}

pub fn pledge_all(id: Str, made: [(Str, Quantity, Price)]) {
  for (name, quantity, limit) in made { _ = signed_in(name).send(pledging(id, quantity, limit)) }
}

pub fn withdraw_pledge(name: Str, id: Str) {
  member = signed_in(name)
  pledge = member.send(Server.pledges.mine(id)) else never
  member.send(Server.pledges.withdraw(id, Seen.of(pledge)))
}

pub fn drop_out(name: Str, id: Str) { signed_in(name).send(Server.pledges.drop_out(id)) }

// ## Designers

// A draft as its designer would see it now.
pub fn as_seen(designer: TestClient, id: Str) -> Seen<Contents> {
  shown = designer.send(Server.surveys.one(id))
  Seen.of(Contents { proposal: shown.proposal, render_ids: shown.render_ids })
}

pub fn uploading(id: Str, bytes: [u8]) -> ExportCall<()> {
  Server.renders.add(id, calls.Upload {
    client_file_name: "top.png",
    client_content_type: "image/png",
    bytes,
  })
}

// What a designer can do while their group buy is open.
pub fn changes_to(id: Str) -> List<ExportCall<()>> {
  [
    Server.group_buys.extend(id, march(20)),
    Server.group_buys.close_early(id),
    Server.group_buys.call_off(id),
  ]
}

// ## Staff

pub fn set_hidden(id: Str, is_hidden: Bool) {
  signed_in("admin").send(Server.moderation.set_hidden(id, is_hidden))
}

pub fn disable(name: Str) { set_account(name, is_disabled: true) }

// They've been signed out, so this returns a client for them that's signed in again.
pub fn enabled(name: Str) -> TestClient {
  set_account(name, is_disabled: false)
  signed_in(name)
}

fn set_account(name: Str, is_disabled: Bool = false) {
  admin = signed_in("admin")
  admin.send(Server.people.set_disabled(id_of(admin, name), is_disabled))
}

// ## Whoever runs the server

// It's killed, or else asked to stop, and is started again at once.
pub fn restart(is_crash: Bool = true) {
  if is_crash { kill() } else { send_sigterm() }
  expect becomes_true(1m, () => not program_is_running())
  start([])
}

// Short ways to get an interest check to each stage. Each returns its id.
import calls { Seen }
import server/scenarios { TestClient }
import ../../share/proposal { Proposal }
import ../account { joined }
import ../closing
import ../designs { Contents }
import ../group_buys
import ./actions { answering, pledge_all }
import ./samples { board, five_pledges, march, two_breaks }

// It's taking answers.
pub fn opened(designer: TestClient, offered: Proposal = board(), closing_day: Int = 2) -> Text {
  id = designer.send(Server.designs.add(offered))
  designer.send(
    Server.designs.open(id, Seen.of(Contents { proposal: offered }), march(closing_day))
  )
  id
}

// With Cy, 10 units earn the price of 250. Without Cy, 5 earn 300. It closes in three hours.
pub fn answered_by_three(dee: TestClient) -> Text {
  id = opened(dee, two_breaks(), closing_day: 1)
  _ = joined("ann").send(answering(id, 3, 320))
  _ = joined("bo").send(answering(id, 2, 300))
  _ = joined("cy").send(answering(id, 5, 400))
  id
}

// Ann answered 3 at up to 320, Bo 2 at up to 300 and Cy 5 at up to 400, so 10 units earned 250.
pub fn found_run(dee: TestClient) -> Text {
  id = answered_by_three(dee)
  dee.send(Server.closing.close_early(id))
  id
}

// For a scene with several. Its one answer is `fan`'s.
pub fn another_run(designer: TestClient, fan: TestClient) -> Text {
  id = opened(designer, two_breaks())
  _ = fan.send(answering(id, 5, 300))
  designer.send(Server.closing.close_early(id))
  id
}

// Dee has opened a group buy on `found_run`, which closes in three hours.
pub fn taking_pledges(dee: TestClient) -> Text {
  id = found_run(dee)
  dee.send(Server.group_buys.open(id, march(1)))
  id
}

// The group buy has `five_pledges`, and its deadline is a week off.
pub fn pledged_by_five(dee: TestClient) -> Text {
  id = found_run(dee)
  for name in ["eve", "flo"] { _ = joined(name) }
  dee.send(Server.group_buys.open(id, march(8)))
  pledge_all(id, five_pledges)
  id
}

// The same, which Dee has just closed early.
pub fn went_ahead(dee: TestClient) -> Text {
  id = pledged_by_five(dee)
  dee.send(Server.group_buys.close_early(id))
  id
}

// The keyboard that most tests use, and short ways to get an interest check to each stage.
import calls { Edit, ExportCall, Seen }
import time
import server/scenarios { TestClient }
import ../share/pricing { Price, Quantity, breaks_of }
import ../share/proposal { BoardName, Proposal }
import ../share/tally { Answer }
import ./answers
import ./designs { Contents }
import ./pledges
import ./surveys

pub fn board(name: BoardName = "Heron") -> Proposal {
  Proposal { name, pitch: "A quiet 65%.", breaks: breaks_of([(3, 400), (6, 320), (12, 250)]) }
}

// Noon on a day of the month in which every scene starts. That's at 09:00 on the 1st.
pub fn march(day: Int) -> Moment {
  time.parse("2027-03-{day.zero_pad(2)}T12:00:00Z") else panic("March has no such day")
}

// Returns the id of a new interest check, which is taking answers.
pub fn opened(designer: TestClient, offered: Proposal = board(), closing_day: Int = 2) -> Text {
  id = designer.send(Server.designs.add(offered))
  designer.send(
    Server.designs.open(id, Seen.of(Contents { proposal: offered }), march(closing_day))
  )
  id
}

// A draft as its designer would see it now.
pub fn as_seen(designer: TestClient, id: Str) -> Seen<Contents> {
  shown = designer.send(Server.surveys.one(id))
  Seen.of(Contents { proposal: shown.proposal, render_ids: shown.render_ids })
}

// The call that gives someone's first answer.
pub fn answering(id: Str, quantity: Quantity, limit: Price) -> ExportCall<Answer?> {
  Server.answers.give(id, Edit.of(none, some(Answer { quantity, limit })))
}

// The call that makes someone's first pledge.
pub fn pledging(id: Str, quantity: Quantity, limit: Price) -> ExportCall<Answer?> {
  Server.pledges.give(id, Edit.of(none, some(Answer { quantity, limit })))
}

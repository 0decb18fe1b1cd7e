// Short ways to read what the server sends.
import csv
import server/scenarios { TestClient, anonymous }
import ../buyers
import ../catalog
import ../surveys { BuyPhase, Run }

pub fn buy_phase(viewer: TestClient, id: Str) -> BuyPhase? {
  viewer.send(Server.surveys.one(id)).group_buy
}

// Everyone is sent this, and it's none if it fell short.
pub fn run_of(viewer: TestClient, id: Str) -> Run? {
  some(:closed(_, run)) = buy_phase(viewer, id) else never
  run
}

pub fn open_group_buys() -> List<Text> {
  anonymous().send(Server.catalog.browse(:group_buys, "", "")).listings.map(it => copy it.id)
}

// ## The buyer list

// Each buyer's name, address, units and amount.
pub fn buyer_lines(designer: TestClient, id: Str) -> List<Text> {
  found = designer.send(Server.buyers.list(id))
  found.buyers.map(it => "{it.name} {it.email} {it.units} {it.amount}")
}

// The file's rows as a spreadsheet would split them, with | between the cells.
pub fn downloaded(designer: TestClient, id: Str) -> List<Text> {
  reply = designer.get("/buyer-lists/{id}")
  expect reply.status() == 200 and reply.header("content-type") == "text/csv; charset=utf-8"
  expect reply.header("content-disposition").starts_with("attachment")
  csv.rows(reply.body, ',').map(cells => cells.join("|"))
}

// Whether both the list and its file are refused with that status.
pub fn list_is_refused(asker: TestClient, id: Str, status: Int) -> Bool {
  replies = [asker.post_call(Server.buyers.list(id)), asker.get("/buyer-lists/{id}")]
  replies.all(reply => reply.status() == status and not reply.contains("@example.com"))
}

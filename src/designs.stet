// What a designer does with their own interest checks.
import server/backend { Tx, User }
import ../share/proposal { Proposal }
import ./state { State, Survey }

// Saves a new draft, and returns its id.
export mutation add(user: User, edit db: State, edit tx: Tx, proposal: Proposal) -> Text {
  id = tx.new_id()
  db.surveys.insert(id, Survey { designer_id: user.id, proposal })
  id
}

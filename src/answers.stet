// A member's own answers. Nothing here depends on anyone else's, so no reply or refusal can give
// one away.
import calls { Edit, Seen }
import server/backend { Tx, User }
import server/private_rows { Private }
import ../share/tally { Answer }
import ./access
import ./state { SavedAnswer, State }
import ./surveys { Listing }

pub data Answered { listing: Listing, answer: Answer }

// Everything that the user has answered, from the newest interest check to the oldest.
export query all_mine(user: User, db: State) -> List<Answered> {
  claim if succeeds {
    every item in result { item.listing.is_true_to(db) }
  }

  found = db.surveys.all().reversed().keys().map(id => answered(db, user, id))
  found.filter_map(it => it)
}

fn answered(db: State, user: User, id: Str) -> Answered? {
  answer = try access.own_answer(db, user, id)
  Answered { listing: try surveys.find(db, user, id), answer }
}

export query mine(user: User?, db: State, id: Text) -> Answer? by anyone {
  access.own_answer(db, try user, id)
}

// Gives an answer, or changes it. The edit starts from none if there isn't one yet.
export mutation give(
  user: User,
  edit db: State,
  edit tx: Tx,
  id: Text,
  change: Edit<Answer?>,
) -> Answer? {
  survey = access.survey_to_answer(db, user, id)
  survey.check_open(tx.now)
  answer = change.over(access.own_answer(db, user, id))
    else fail calls.invalid("Say how many you'd want, and the most you'd pay.")

  most = survey.proposal.max_per_person
  if answer.quantity > most {
    fail calls.invalid("The designer allows up to {most} per person.", field: "quantity")
  }

  db.answers.put((id, user.id), Private(user.id, SavedAnswer { answer }))
  answer
}

export mutation withdraw(user: User, edit db: State, edit tx: Tx, id: Text, seen: Seen<Answer>) {
  access.survey_to_answer(db, user, id).check_open(tx.now)
  saved = access.own_answer(db, user, id) else return
  seen.check_unchanged(saved)
  db.answers.remove((id, user.id))
}

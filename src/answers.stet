// A member's own answers. Nothing here depends on anyone else's, so no reply or refusal can give
// one away.
import calls { Edit, Seen }
import server/backend { Tx, User }
import ../share/tally { Answer }
import ./access
import ./state { State }
import ./surveys { Listing }

pub data Answered { listing: Listing, answer: Answer, was_left_out: Bool }

// Everything that the user has answered, from the newest interest check to the oldest.
export query all_mine(user: User, db: State) -> List<Answered> {
  claim if succeeds {
    every item in result {
      item.listing.is_true_to(db)
        and access.may_see(db, user, item.listing.id)
        and db.own_answer(user, item.listing.id) == item.answer
        and item.was_left_out == count_leaves_out_answer(db, item.listing.id, user.id)
    }
  }

  found = db.surveys.all().reversed().keys().map(id => answered(db, user, id))
  found.filter_map(it => it)
}

fn answered(db: State, user: User, id: Str) -> Answered? {
  answer = try db.own_answer(user, id)
  Answered {
    listing: surveys.listing(db, user, id, try access.visible_survey(db, user, id)),
    answer,
    was_left_out: access.answer_was_left_out(db, user, id),
  }
}

export query mine(user: User?, db: State, id: Text) -> Answer? by anyone {
  db.own_answer(try user, id)
}

// Whether the user's answer wasn't counted, because their account was disabled at the time.
export query was_left_out(user: User?, db: State, id: Text) -> Bool by anyone {
  claim succeeds and result == (user is some(asker) and count_leaves_out_answer(db, id, asker.id))

  user is some(member) and access.answer_was_left_out(db, member, id)
}

spec fn count_leaves_out_answer(db: State, id: Str, member_id: Str) -> Bool {
  db.surveys.row(id)?.stage is some(:closed(_, counted)) and counted.leaves_out(member_id)
}

// This is the change that privacy.stet proves nobody else can see, so `give` and `withdraw` claim
// to make no other.
spec fn with_answer(db: State, user: User, id: Str, given: Answer?) -> State {
  var changed = copy db
  changed.set_own_answer(user, id, given)
  changed
}

// Gives an answer, or changes it. The edit starts from none if there isn't one yet.
export mutation give(
  user: User,
  edit db: State,
  edit tx: Tx,
  id: Text,
  change: Edit<Answer?>,
) -> Answer? {
  // A server that refused every answer would keep `State.rules` too.
  spec sent = change.over((old db).own_answer(user, id)) catch _ { none }
  claim succeeds
    == (sent is some(wish)
      and access.may_see(old db, user, id)
      and (old db).surveys.row(id) is some(saved)
      and saved.designer_id != user.id
      and saved.stage is :open(closes_at)
      and old tx.now < closes_at
      and wish.quantity <= saved.proposal.max_per_person)
  claim if succeeds { db.own_answer(user, id) == sent and result == sent }
  claim if succeeds { identical(db, with_answer(old db, user, id, sent)) }

  survey = access.survey_to_answer(db, user, id)
  survey.check_open(tx.now)
  answer = change.over(db.own_answer(user, id))
    else fail calls.invalid("Say how many you'd want, and the most you'd pay.")

  survey.check_quantity(answer.quantity)
  db.set_own_answer(user, id, answer)
  answer
}

export mutation withdraw(user: User, edit db: State, edit tx: Tx, id: Text, seen: Seen<Answer>) {
  claim if succeeds { db.own_answer(user, id) is none }
  claim if succeeds {
    identical(db, old db) or identical(db, with_answer(old db, user, id, none))
  }

  access.survey_to_answer(db, user, id).check_open(tx.now)
  saved = db.own_answer(user, id) else return
  seen.check_unchanged(saved)
  db.set_own_answer(user, id, none)
}

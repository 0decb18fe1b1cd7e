// A member's own pledges. As with answers, nothing here depends on anyone else's.
import calls { Edit, Seen }
import server/backend { Tx, User }
import ../share/tally { Answer }
import ./access
import ./account
import ./state { SavedPledge, State }
import ./surveys { Listing }

pub data Pledged { listing: Listing, pledge: Answer, was_left_out: Bool }

// Every group buy that the user has pledged to, from the newest interest check to the oldest.
export query all_mine(user: User, db: State) -> List<Pledged> {
  ids = db.surveys.all_by(it => it.with_group_buy).reversed().keys()
  ids.map(id => pledged(db, user, id)).filter_map(it => it)
}

fn pledged(db: State, user: User, id: Str) -> Pledged? {
  pledge = try db.own_pledge(user, id)
  Pledged {
    listing: surveys.listing(db, user, id, try access.visible_survey(db, user, id)),
    pledge,
    was_left_out: access.pledge_was_left_out(db, user, id),
  }
}

export query mine(user: User?, db: State, id: Text) -> Answer? by anyone {
  db.own_pledge(try user, id)
}

// Whether the user's pledge wasn't counted, because their account was disabled at the time.
export query was_left_out(user: User?, db: State, id: Text) -> Bool by anyone {
  user is some(member) and access.pledge_was_left_out(db, member, id)
}

// Makes a pledge, or changes it. The edit starts from none if there isn't one yet.
export mutation give(
  user: User,
  edit db: State,
  edit tx: Tx,
  id: Text,
  change: Edit<Answer?>,
) -> Answer? {
  survey = access.survey_to_pledge_to(db, user, id)
  survey.check_group_buy_open(tx.now)
  if survey.is_hidden {
    fail calls.invalid("While this is hidden, pledges can only be withdrawn.")
  }

  pledge = change.over(db.own_pledge(user, id))
    else fail calls.invalid("Say how many you want, and the most you'd pay.")

  survey.check_quantity(pledge.quantity)
  email = tx.members.get(user.id)?.name else fail calls.refusal(:signed_out)
  db.set_own_pledge(user, id, SavedPledge { pledge, name: account.name_of(db, user.id), email })
  pledge
}

export mutation withdraw(user: User, edit db: State, edit tx: Tx, id: Text, seen: Seen<Answer>) {
  access.survey_to_pledge_to(db, user, id).check_group_buy_open(tx.now)
  saved = db.own_pledge(user, id) else return
  seen.check_unchanged(saved)
  db.set_own_pledge(user, id, none)
}

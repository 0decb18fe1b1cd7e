// What a designer does with their own interest checks.
import calls { Edit, Seen }
import server/backend { Tx, User }
import ../share/proposal { Proposal }
import ./access
import ./quotas { max_surveys }
import ./state { State, Survey }
import ./survey_mail
import ./surveys { Listing }

// Those who have answered shouldn't wait for years because of a slip in a date.
const longest_wait = 24h * 180

export query mine(user: User, db: State) -> List<Listing> {
  claim if succeeds {
    every listing in result {
      listing.is_true_to(db) and db.surveys.row(listing.id)?.designer_id == user.id
    }
  }

  access.own_surveys(db, user).map(((id, saved)) => surveys.listing(db, user, id, saved))
}

// ## Drafts

// Saves a new draft, and returns its id.
export mutation add(user: User, edit db: State, edit tx: Tx, proposal: Proposal) -> Text {
  if db.surveys.count_by(it => it.designer, user.id) >= max_surveys {
    fail calls.invalid("You may keep up to {max_surveys} interest checks, including drafts.")
  }

  id = tx.new_id()
  db.surveys.insert(id, Survey { designer_id: user.id, proposal })
  id
}

export query draft(user: User, db: State, id: Text) -> Proposal {
  claim if succeeds {
    db.surveys.row(id) is some(saved) and saved.designer_id == user.id and result == saved.proposal
  }

  own_draft(db, user, id).proposal
}

export mutation update(user: User, edit db: State, id: Text, change: Edit<Proposal>) -> Proposal {
  saved = own_draft(db, user, id)
  edited = change.over(saved.proposal)
  db.surveys.put(id, Survey { ..saved, proposal: edited })
  edited
}

// Opening or deleting a draft can't be undone, so all of this has to be as its designer saw it.
pub data Contents { proposal: Proposal, render_ids: List<Text> = [] }

fn contents_of(saved: Survey) -> Contents {
  Contents { proposal: saved.proposal, render_ids: saved.renders.map(render => render.id) }
}

export mutation delete(user: User, edit db: State, id: Text, seen: Seen<Contents>) {
  seen.check_unchanged(contents_of(own_draft(db, user, id)))
  db.surveys.remove(id)
}

export mutation open(
  user: User,
  edit db: State,
  edit tx: Tx,
  id: Text,
  seen: Seen<Contents>,
  closes_at: Moment,
) {
  saved = own_draft(db, user, id)
  seen.check_unchanged(contents_of(saved))
  check_closing_time(closes_at, tx.now)
  db.surveys.put(id, Survey { ..saved, stage: :open(closes_at) })
}

pub fn own_draft(db: State, user: User, id: Str) -> Survey {
  saved = access.own_survey(db, user, id)
  if saved.stage is not :draft {
    fail calls.invalid("This interest check has already opened, so it can't be changed.")
  }

  saved
}

pub fn check_closing_time(closes_at: Moment, now: Moment) {
  if closes_at <= now {
    fail calls.invalid("That time has already passed.", field: "closes_at")
  }

  if closes_at > now + longest_wait {
    fail calls.invalid("Choose a time within the next 180 days.", field: "closes_at")
  }
}

// ## While it's open

export mutation extend(user: User, edit db: State, edit tx: Tx, id: Text, closes_at: Moment) {
  saved = access.own_survey(db, user, id)
  saved.check_open(tx.now)
  check_closing_time(closes_at, tx.now)
  if saved.stage is :open(current) and closes_at <= current {
    fail calls.invalid("Choose a time after the present closing time.", field: "closes_at")
  }

  db.surveys.put(id, Survey { ..saved, stage: :open(closes_at) })
}

export mutation cancel(user: User, edit db: State, edit tx: Tx, id: Text) {
  saved = access.own_survey(db, user, id)
  saved.check_open(tx.now)
  db.surveys.put(id, Survey { ..saved, stage: :canceled })
  survey_mail.queue(db, edit tx, id, saved.designer_id, :interest_check_ended)
}

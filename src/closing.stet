// Closing an interest check, which is the one time that its answers are counted.
import server/backend { Tx, User }
import server/jobs
import ./access
import ./results { Report }
import ./state { database, State, Survey }
import ./survey_mail

// This is none until it has closed, and for anyone but its designer.
export query report(user: User?, db: State, id: Text) -> Report? by anyone {
  claim if db.surveys.row(id) is some(saved)
      and saved.stage is :closed(_, counted)
      and user?.id == saved.designer_id {
    succeeds
      and result is some(sent)
      and sent.answer_count == counted.in_full().answer_count
      and sent.totals == counted.in_full().totals
  } else {
    succeeds and result is none
  }

  access.report(db, user, id)
}

export mutation close_early(user: User, edit db: State, edit tx: Tx, id: Text) {
  saved = access.own_survey(db, user, id)
  saved.check_open(tx.now)
  close(edit db, edit tx, id, saved, tx.now)
}

// Closes each one when its time comes, until the server stops.
pub fn close_each_when_due() {
  jobs.when_due(database, db => db.surveys.times(it => it.due), close_if_due)
}

// This runs late if the server was down, but no answer has been taken since the closing time.
fn close_if_due(edit db: State, edit tx: Tx, id: Str) {
  claim if (old db).surveys.row(id) is some(was)
      and was.stage is :open(due)
      and due <= old tx.now
      and succeeds {
    db.surveys.row(id) is some(next) and next.stage is :closed(at, _) and at == due
  }

  saved = db.surveys.get(id) else panic("a survey that's due exists")
  if saved.stage is :open(closes_at) and closes_at <= tx.now {
    close(edit db, edit tx, id, saved, closes_at)
  }
}

fn close(edit db: State, edit tx: Tx, id: Str, saved: Survey, at: Moment) {
  results = db.count_answers(id, saved.proposal.breaks, tx.members)
  db.surveys.put(id, Survey { ..saved, stage: :closed(at, results) })
  survey_mail.queue(db, edit tx, id, saved.designer_id, :interest_check_ended)
}

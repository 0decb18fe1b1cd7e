// What a designer does with the group buy that follows their interest check. It goes by that
// interest check's id.
import calls
import server/backend { Now, Tx, User }
import server/jobs
import ../share/dropping_out
import ../share/tally { BreakTotal }
import ./access
import ./designs
import ./state { database, State, Survey }
import ./survey_mail

export mutation open(user: User, edit db: State, edit tx: Tx, id: Text, closes_at: Moment) {
  saved = access.own_survey(db, user, id)
  found_run = saved.stage is :closed(_, results) and results.winner() is not none
  if not found_run {
    fail calls.invalid("A group buy needs an interest check that has closed with a run.")
  }

  if saved.group_buy is not none {
    fail calls.invalid("An interest check has only one group buy.")
  }

  if saved.is_hidden {
    fail calls.invalid("A group buy can't open while this is hidden.")
  }

  designs.check_closing_time(closes_at, tx.now)
  db.surveys.put(id, Survey { ..saved, group_buy: :open(closes_at) })
  survey_mail.queue(db, edit tx, id, saved.designer_id, :group_buy_opened(closes_at))
}

export mutation extend(user: User, edit db: State, edit tx: Tx, id: Text, closes_at: Moment) {
  saved = access.own_survey(db, user, id)
  saved.check_group_buy_open(tx.now)
  designs.check_closing_time(closes_at, tx.now)
  if saved.group_buy is some(:open(current)) and closes_at <= current {
    fail calls.invalid("Choose a time after the present deadline.", field: "closes_at")
  }

  db.surveys.put(id, Survey { ..saved, group_buy: :open(closes_at) })
}

export mutation call_off(user: User, edit db: State, edit tx: Tx, id: Text) {
  saved = access.own_survey(db, user, id)
  saved.check_group_buy_open(tx.now)
  db.surveys.put(id, Survey { ..saved, group_buy: :called_off })
  survey_mail.queue(db, edit tx, id, saved.designer_id, :group_buy_ended)
}

// ## Closing, which is the one time that its pledges are counted

export mutation close_early(user: User, edit db: State, edit tx: Tx, id: Text) {
  saved = access.own_survey(db, user, id)
  saved.check_group_buy_open(tx.now)
  close(edit db, edit tx, id, saved, tx.now)
}

// Closes each one at its deadline, until the server stops.
pub fn close_each_when_due() {
  jobs.when_due(database, db => db.surveys.times(it => it.pledges_due), close_if_due)
}

// This runs late if the server was down, but no pledge has been taken since the deadline.
fn close_if_due(edit db: State, edit tx: Tx, id: Str) {
  claim if (old db).surveys.row(id)?.group_buy is some(:open(due))
      and due <= old tx.now
      and succeeds {
    db.surveys.row(id)?.group_buy is some(:closed(at, _)) and at == due
  }

  saved = db.surveys.get(id) else panic("a survey that's due exists")
  if saved.group_buy is some(:open(deadline)) and deadline <= tx.now {
    close(edit db, edit tx, id, saved, deadline)
  }
}

fn close(edit db: State, edit tx: Tx, id: Str, saved: Survey, at: Moment) {
  // The designer is never sent to the factory with too small an order.
  claim if succeeds and (old db).nobody_has_dropped_out(id) {
    db.surveys.row(id)?.group_buy is some(:closed(_, counted))
      and if counted.winner() is some(run) {
        db.buyers(id).sum(buyer => Int(buyer.units)) == run.wanted
          and every buyer in db.buyers(id) { buyer.amount == run.price * buyer.units }
          and any offer in saved.proposal.breaks {
            offer.price == run.price and offer.minimum <= run.wanted
          }
      } else {
        db.buyers(id).is_empty()
      }
  }

  claim if succeeds and (old db).nobody_has_dropped_out(id) and saved.dropped_units == 0 {
    db.buyers_fill_the_run(id)
  }

  results = db.count_pledges(id, saved.proposal.breaks, tx.members)
  db.surveys.put(id, Survey { ..saved, group_buy: :closed(at, results) })
  survey_mail.queue(db, edit tx, id, saved.designer_id, :group_buy_ended)
}

// How each break did. This is none unless it fell short, and for anyone but its designer.
export query shortfalls(user: User?, db: State, id: Text) -> List<BreakTotal>? by anyone {
  claim if db.surveys.row(id) is some(saved)
      and saved.group_buy is some(:closed(_, counted))
      and user?.id == saved.designer_id
      and every total in counted.in_full().totals { total.wanted < total.minimum } {
    succeeds and result == counted.in_full().totals
  } else {
    succeeds and result is none
  }

  access.shortfalls(db, user, id)
}

// Whether it has closed, and the time for dropping out is over. The page asks, since a device's own
// clock may be wrong.
export query is_final(user: User?, db: State, now: Now, id: Text) -> Bool by anyone {
  claim succeeds == access.may_see(db, user, id)
  claim if succeeds {
    result
      == (db.surveys.row(id)?.group_buy is some(:closed(closed_at, _)) and now >= closed_at + 48h)
  }

  access.survey(db, user, id).group_buy is some(:closed(at, _)) and now >= dropping_out.ends_at(at)
}

// A member's own pledges. As with answers, nothing here depends on anyone else's, except through a
// group buy's public result.
import calls { Edit, Seen }
import server/backend { Tx, User }
import ../share/dropping_out
import ../share/tally { Answer }
import ./access
import ./account
import ./state { SavedPledge, State }
import ./surveys { Listing }

pub data Pledged { listing: Listing, pledge: Answer, was_left_out: Bool, has_dropped_out: Bool }

// Every group buy that the user has pledged to, from the newest interest check to the oldest.
export query all_mine(user: User, db: State) -> List<Pledged> {
  claim if succeeds {
    every item in result {
      item.listing.is_true_to(db)
        and access.may_see(db, user, item.listing.id)
        and db.own_pledge(user, item.listing.id) == item.pledge
        and item.was_left_out == count_leaves_out_pledge(db, item.listing.id, user.id)
        and item.has_dropped_out == db.has_dropped_out(user, item.listing.id)
    }
  }

  ids = db.surveys.all_by(it => it.with_group_buy).reversed().keys()
  ids.map(id => pledged(db, user, id)).filter_map(it => it)
}

fn pledged(db: State, user: User, id: Str) -> Pledged? {
  pledge = try db.own_pledge(user, id)
  Pledged {
    listing: surveys.listing(db, user, id, try access.visible_survey(db, user, id)),
    pledge,
    was_left_out: access.pledge_was_left_out(db, user, id),
    has_dropped_out: db.has_dropped_out(user, id),
  }
}

export query mine(user: User?, db: State, id: Text) -> Answer? by anyone {
  db.own_pledge(try user, id)
}

// Whether the user's pledge wasn't counted, because their account was disabled at the time.
export query was_left_out(user: User?, db: State, id: Text) -> Bool by anyone {
  claim succeeds and result == (user is some(asker) and count_leaves_out_pledge(db, id, asker.id))

  user is some(member) and access.pledge_was_left_out(db, member, id)
}

export query has_dropped_out(user: User?, db: State, id: Text) -> Bool by anyone {
  user is some(member) and db.has_dropped_out(member, id)
}

spec fn count_leaves_out_pledge(db: State, id: Str, member_id: Str) -> Bool {
  db.surveys.row(id)?.group_buy is some(:closed(_, counted)) and counted.leaves_out(member_id)
}

// This is the change that privacy.stet proves nobody else can see, so `give` and `withdraw` claim
// to make no other.
spec fn with_pledge(db: State, user: User, id: Str, given: SavedPledge?) -> State {
  var changed = copy db
  changed.set_own_pledge(user, id, given)
  changed
}

// Makes a pledge, or changes it. The edit starts from none if there isn't one yet.
export mutation give(
  user: User,
  edit db: State,
  edit tx: Tx,
  id: Text,
  change: Edit<Answer?>,
) -> Answer? {
  // A server that refused every pledge would keep `State.rules` too.
  spec sent = change.over((old db).own_pledge(user, id)) catch _ { none }
  spec address = (old tx).members.get(user.id)?.name
  claim succeeds
    == (sent is some(wish)
      and address is not none
      and access.may_see(old db, user, id)
      and (old db).surveys.row(id) is some(saved)
      and saved.designer_id != user.id
      and not saved.is_hidden
      and saved.group_buy is some(:open(deadline))
      and old tx.now < deadline
      and wish.quantity <= saved.proposal.max_per_person)
  claim if succeeds { db.own_pledge(user, id) == sent and result == sent }
  claim if succeeds and sent is some(wish) and address is some(theirs) {
    made = SavedPledge { pledge: wish, name: account.name_of(old db, user.id), email: theirs }
    identical(db, with_pledge(old db, user, id, made))
  }

  survey = access.survey_to_pledge_to(db, user, id)
  survey.check_group_buy_open(tx.now)
  if survey.is_hidden {
    fail calls.invalid("While this is hidden, pledges can only be withdrawn.")
  }

  pledge = change.over(db.own_pledge(user, id))
    else fail calls.invalid("Say how many you want, and the most you'd pay.")

  survey.check_quantity(pledge.quantity)
  email = tx.members.get(user.id)?.name else fail calls.refusal(:signed_out)
  db.set_own_pledge(user, id, SavedPledge { pledge, name: account.name_of(db, user.id), email })
  pledge
}

export mutation withdraw(user: User, edit db: State, edit tx: Tx, id: Text, seen: Seen<Answer>) {
  claim if succeeds { db.own_pledge(user, id) is none }
  claim if succeeds {
    identical(db, old db) or identical(db, with_pledge(old db, user, id, none))
  }

  access.survey_to_pledge_to(db, user, id).check_group_buy_open(tx.now)
  saved = db.own_pledge(user, id) else return
  seen.check_unchanged(saved)
  db.set_own_pledge(user, id, none)
}

// Gives up the user's place in a group buy that went ahead.
export mutation drop_out(user: User, edit db: State, edit tx: Tx, id: Text) {
  // A server that refused everyone would keep `State.rules` too.
  claim succeeds
    == ((old db).surveys.row(id) is some(saved)
      and access.may_see(old db, user, id)
      and saved.group_buy is some(:closed(at, counted))
      and old tx.now < at + 48h
      and counted.winner() is some(won)
      and (old db).own_pledge(user, id) is some(mine)
      and mine.limit >= won.price
      and not counted.leaves_out(user.id)
      and not (old db).has_dropped_out(user, id)
      and won.wanted - saved.dropped_units - mine.quantity >= won.minimum)
  claim if fails { identical(db, old db) } else { db.is_after_drop_out(old db, user, id) }
  claim identical(tx, old tx)  // So nobody is mailed.
  claim if succeeds {
    db.has_dropped_out(user, id) and access.may_see(db, user, id)
  }

  // Nobody else's place, units or price change.
  claim db.surveys.row(id)?.group_buy == (old db).surveys.row(id)?.group_buy
  claim every other: User {
    other.id == user.id
      or (db.own_pledge(other, id) == (old db).own_pledge(other, id)
        and db.has_dropped_out(other, id) == (old db).has_dropped_out(other, id))
  }

  // The designer is never sent to the factory with too small an order, or a different one from the
  // page's.
  claim if succeeds
      and (old db).can_list_pledges(id)
      and db.can_list_pledges(id)
      and (old db).buyers_fill_the_run(id) {
    db.buyers_fill_the_run(id)
  }

  survey = access.survey(db, user, id)
  run = survey.run_to_drop_out_of(tx.now)
  pledge = access.own_place(db, user, id, run.price)
  units = Int(run.wanted) - survey.dropped_units
  if not dropping_out.leaves_enough(units, pledge.quantity, run.minimum) {
    fail calls.invalid(
      "You can't drop out, since that would leave fewer than the {run.minimum.with_noun("unit", "units")} that the factory needs for this price. If you can't pay, tell the designer."
    )
  }

  spec before = db
  db.drop_out(user, id)
  proof {
    if before.can_list_pledges(id)
        and db.can_list_pledges(id)
        and survey.group_buy is some(:closed(_, results)) {
      state.one_pledge_changes(before, db, (id, user.id), results, run.price)
    }
  }
}

// The only ways to the saved pledges, whose table is as private as that of the answers. main.stet
// says what may call the methods that go through everyone's.
part of state

// ## One member's

pub fn State.own_pledge(self, user: User, survey_id: Str) -> Answer? {
  claim if result is not none { @pledges.get((survey_id, user.id))?.owner == user.id }

  stored = try @pledges.get((survey_id, user.id))
  stored.read(private_rows.read_as(user.id))?.pledge
}

// Saves their pledge, or withdraws it if that's none.
pub fn State.set_own_pledge(edit self, user: User, survey_id: Str, given: SavedPledge?) {
  match given {
    some(saved) => @pledges.put((survey_id, user.id), Private(user.id, saved))
    none => @pledges.remove((survey_id, user.id))
  }
}

pub fn State.has_dropped_out(self, user: User, survey_id: Str) -> Bool {
  @saved_pledge(survey_id, user.id)?.has_dropped_out == true
}

// Their pledge stays, so they can still see a hidden interest check.
pub fn State.drop_out(edit self, user: User, survey_id: Str) {
  saved = @saved_pledge(survey_id, user.id) else panic("only someone who pledged drops out")
  _ = @surveys.update(survey_id, survey => { survey.dropped_units += saved.pledge.quantity })
  @set_own_pledge(user, survey_id, SavedPledge { ..saved, has_dropped_out: true })
}

// Whether all that differs from `before` is that their units have come off, and their pledge is
// marked. privacy.stet proves that a change to a pledge shows to others only in the buyer list.
pub spec fn State.is_after_drop_out(self, before: State, user: User, survey_id: Str) -> Bool {
  (some(was), some(next)) =
    (before.surveys.row(survey_id), @surveys.row(survey_id)) else return false
  saved = before.saved_pledge(survey_id, user.id) else return false
  var expected = State { ..before, surveys: @surveys }
  expected.set_own_pledge(user, survey_id, SavedPledge { ..saved, has_dropped_out: true })
  identical(self, expected)
    and @surveys.differs_only_at(before.surveys, survey_id)
    and identical(next, Survey { ..was, dropped_units: next.dropped_units })
    and next.dropped_units == was.dropped_units + saved.pledge.quantity
}

fn State.saved_pledge(self, survey_id: Str, member_id: Str) -> SavedPledge? {
  stored = try @pledges.get((survey_id, member_id))
  stored.read(private_rows.read_as(member_id))
}

// ## Everyone's

// The ids of the next `most` members who have pledged, in order. To start, `after_id` is "".
pub fn State.pledgers(self, survey_id: Str, after_id: Str, most: Int) -> List<Text> {
  rest = @pledges.all().under(survey_id).after((survey_id, after_id))
  rest.limit(most).keys().map(((_, member_id)) => copy member_id)
}

// This leaves out everyone whose account is disabled in `accounts`.
pub fn State.count_pledges(
  self,
  survey_id: Str,
  breaks: [PriceBreak],
  accounts: members.Members,
) -> Results {
  // `State.rules` and closing both call this, so only these claims would notice a mistake in it.
  spec rows = @pledges.all().under(survey_id).values()
  claim result.in_full().totals.size == breaks.size
  claim every i in 0..breaks.size {
    total = result.in_full().totals[i]
    total.minimum == breaks[i].minimum and total.price == breaks[i].price
  }

  claim every i in 0..breaks.size {
    result.in_full().totals[i].wanted == rows.sum(row => {
      found = row.read(private_rows.read_as(row.owner))?.pledge
      is_enabled = accounts.get(row.owner)?.disabled != true
      if is_enabled and found is some(given) and given.limit >= breaks[i].price {
        Int(given.quantity)
      } else {
        0
      }
    })
  }

  claim every member_id: Text {
    result.leaves_out(member_id)
      == (accounts.get(member_id)?.disabled == true and rows.any(row => row.owner == member_id))
  }

  claim if @nobody_has_dropped_out(survey_id) {
    every total in result.in_full().totals {
      total.wanted == @units_in(survey_id, result, total.price)
    }
  }

  responses = @pledges.all().under(survey_id).values().map(stored => Response {
    member_id: stored.owner,
    answer: stored.read(private_rows.read_as(stored.owner))?.pledge
      else panic("its owner can read it"),
  })

  prove every i in 0..rows.size { responses[i].member_id == rows[i].owner }
  count_enabled(breaks, responses, accounts)
}

// All that a designer learns about someone who is in.
pub data Buyer { name: Text, email: Text, units: Quantity, amount: Money }

// Those who are in, if its group buy went ahead. The list isn't saved at closing, since one change
// can only save so much. It needn't be, as all that changes after that is who has dropped out.
pub fn State.buyers(self, survey_id: Str) -> List<Buyer> {
  spec pledged = @pledges.all().under(survey_id).values()
  claim if @surveys.row(survey_id)?.group_buy is some(:closed(_, counted))
      and counted.winner() is some(won) {
    result == pledged.filter_map(row => as_buyer(row, counted, won.price))
      and result.sum(buyer => Int(buyer.units)) == @units_in(survey_id, counted, won.price)
      and every buyer in result { buyer.amount == won.price * buyer.units }
  } else {
    result.is_empty()
  }

  some(:closed(_, results)) = @surveys.get(survey_id)?.group_buy else return []
  run = results.winner() else return []
  rows = @pledges.all().under(survey_id).values()
  proof buyers_add_up(rows, results, run.price)
  rows.filter_map(stored => {
    saved = stored.read(private_rows.read_as(stored.owner)) else panic("its owner can read it")
    standing = tally.standing(saved.pledge, results.leaves_out(stored.owner), run.price)
    if standing is not :included or saved.has_dropped_out { return none }
    units = saved.pledge.quantity
    Buyer { name: saved.name, email: saved.email, units, amount: run.price * units }
  })
}

// The rule from NOTES.md: they were counted, the price is within their limit, and they haven't
// dropped out.
spec fn as_buyer(row: Private<SavedPledge>, counted: Results, price: Price) -> Buyer? {
  SavedPledge { pledge, name, email, has_dropped_out } =
    try row.read(private_rows.read_as(row.owner))
  if counted.leaves_out(row.owner) or pledge.limit < price or has_dropped_out { return none }
  Buyer { name, email, units: pledge.quantity, amount: price * pledge.quantity }
}

// The units of those who would be in, if this price won.
pub spec fn State.units_in(self, survey_id: Str, counted: Results, price: Price) -> Int {
  @pledges.all().under(survey_id).values().sum(row => units_of(row, counted, price))
}

spec fn units_of(row: Private<SavedPledge>, counted: Results, price: Price) -> Int {
  SavedPledge { pledge, has_dropped_out, .. } =
    row.read(private_rows.read_as(row.owner)) else return 0
  is_in = not counted.leaves_out(row.owner) and pledge.limit >= price and not has_dropped_out
  if is_in { Int(pledge.quantity) } else { 0 }
}

// `State.rules` keeps this true until it has closed.
pub spec fn State.nobody_has_dropped_out(self, survey_id: Str) -> Bool {
  every row in @pledges.all().under(survey_id).values() {
    row.read(private_rows.read_as(row.owner))?.has_dropped_out != true
  }
}

proof fn buyers_add_up(rows: [Private<SavedPledge>], counted: Results, price: Price) {
  claim rows.filter_map(row => as_buyer(row, counted, price)).sum(buyer => Int(buyer.units))
    == rows.sum(row => units_of(row, counted, price))

  if rows.size > 0 { buyers_add_up(rows[..rows.size - 1], counted, price) }
}

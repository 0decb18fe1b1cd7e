// The only ways to the saved pledges, whose table is as private as that of the answers. main.stet
// says what may call the methods that go through everyone's.
part of state

// ## One member's

pub fn State.own_pledge(self, user: User, survey_id: Str) -> Answer? {
  claim if result is not none { @pledges.get((survey_id, user.id))?.owner == user.id }

  stored = try @pledges.get((survey_id, user.id))
  stored.read(private_rows.read_as(user.id))?.pledge
}

// Saves their pledge, or withdraws it if that's none.
pub fn State.set_own_pledge(edit self, user: User, survey_id: Str, given: SavedPledge?) {
  match given {
    some(saved) => @pledges.put((survey_id, user.id), Private(user.id, saved))
    none => @pledges.remove((survey_id, user.id))
  }
}

// ## Everyone's

// The ids of the next `most` members who have pledged, in order. To start, `after_id` is "".
pub fn State.pledgers(self, survey_id: Str, after_id: Str, most: Int) -> List<Text> {
  rest = @pledges.all().under(survey_id).after((survey_id, after_id))
  rest.limit(most).keys().map(((_, member_id)) => copy member_id)
}

// This leaves out everyone whose account is disabled in `accounts`.
pub fn State.count_pledges(
  self,
  survey_id: Str,
  breaks: [PriceBreak],
  accounts: members.Members,
) -> Results {
  responses = @pledges.all().under(survey_id).values().map(stored => Response {
    member_id: stored.owner,
    answer: stored.read(private_rows.read_as(stored.owner))?.pledge
      else panic("its owner can read it"),
  })

  count_enabled(breaks, responses, accounts)
}

// All that a designer learns about someone who is in.
pub data Buyer { name: Text, email: Text, units: Quantity, amount: Money }

// Those who are in, if its group buy went ahead. The list isn't saved at closing, since one change
// can only save so much. It needn't be, as neither the result nor the pledges change after that.
pub fn State.buyers(self, survey_id: Str) -> List<Buyer> {
  some(:closed(_, results)) = @surveys.get(survey_id)?.group_buy else return []
  run = results.winner() else return []
  @pledges.all().under(survey_id).values().filter_map(stored => {
    saved = stored.read(private_rows.read_as(stored.owner)) else panic("its owner can read it")
    standing = tally.standing(saved.pledge, results.leaves_out(stored.owner), run.price)
    if standing is not :included { return none }
    units = saved.pledge.quantity
    Buyer { name: saved.name, email: saved.email, units, amount: run.price * units }
  })
}

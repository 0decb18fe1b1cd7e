// The only ways to the saved answers, whose table is private. Only signing in makes a User, so a
// query or a mutation can reach its caller's answer and no other, not even to count it. main.stet
// says what may call the two methods that go through everyone's.
part of state

// ## One member's

pub fn State.own_answer(self, user: User, survey_id: Str) -> Answer? {
  claim if result is not none { @answers.get((survey_id, user.id))?.owner == user.id }

  stored = try @answers.get((survey_id, user.id))
  stored.read(private_rows.read_as(user.id))?.answer
}

// Saves their answer, or withdraws it if that's none.
pub fn State.set_own_answer(edit self, user: User, survey_id: Str, given: Answer?) {
  match given {
    some(answer) => @answers.put((survey_id, user.id), Private(user.id, SavedAnswer { answer }))
    none => @answers.remove((survey_id, user.id))
  }
}

// ## Everyone's

// The ids of the next `most` members who have answered, in order. To start, `after_id` is "".
pub fn State.respondents(self, survey_id: Str, after_id: Str, most: Int) -> List<Text> {
  rest = @answers.all().under(survey_id).after((survey_id, after_id))
  rest.limit(most).keys().map(((_, member_id)) => copy member_id)
}

// This leaves out everyone whose account is disabled in `accounts`.
pub fn State.count_answers(
  self,
  survey_id: Str,
  breaks: [PriceBreak],
  accounts: members.Members,
) -> Results {
  // `State.rules` and closing both call this, so only these claims would notice a mistake in it.
  spec rows = @answers.all().under(survey_id).values()
  claim result.in_full().answer_count
    == rows.count(row => accounts.get(row.owner)?.disabled != true)
  claim result.in_full().totals.size == breaks.size
  claim every i in 0..breaks.size {
    total = result.in_full().totals[i]
    total.minimum == breaks[i].minimum and total.price == breaks[i].price
  }

  claim every i in 0..breaks.size {
    result.in_full().totals[i].wanted == rows.sum(row => {
      found = row.read(private_rows.read_as(row.owner))?.answer
      is_enabled = accounts.get(row.owner)?.disabled != true
      if is_enabled and found is some(given) and given.limit >= breaks[i].price {
        Int(given.quantity)
      } else {
        0
      }
    })
  }

  claim every member_id: Text {
    result.leaves_out(member_id)
      == (accounts.get(member_id)?.disabled == true and rows.any(row => row.owner == member_id))
  }

  responses = @answers.all().under(survey_id).values().map(stored => Response {
    member_id: stored.owner,
    answer: stored.read(private_rows.read_as(stored.owner))?.answer
      else panic("its owner can read it"),
  })

  prove every i in 0..rows.size { responses[i].member_id == rows[i].owner }
  count_enabled(breaks, responses, accounts)
}

// Answers and pledges are both counted by this.
fn count_enabled(
  breaks: [PriceBreak],
  responses: [Response],
  accounts: members.Members,
) -> Results {
  claim result.in_full().answer_count
    == responses.count(response => accounts.get(response.member_id)?.disabled != true)

  disabled = responses.map(it => copy it.member_id).filter(id => accounts.get(id)?.disabled == true)
  left_out = Set.of(disabled)
  prove every response in responses {
    left_out.has(response.member_id) == (accounts.get(response.member_id)?.disabled == true)
  }

  Results(breaks, responses, left_out)
}

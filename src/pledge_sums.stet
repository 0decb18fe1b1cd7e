// Proves that a group buy's units stay the sum of its buyers' as they drop out. None of this runs.
part of state

// If it went ahead, those who are in want just the units that are shown, which earn its price.
pub spec fn State.buyers_fill_the_run(self, survey_id: Str) -> Bool {
  saved = @surveys.row(survey_id) else return true
  some(:closed(_, counted)) = saved.group_buy else return true
  run = counted.winner() else return true
  units = @units_in(survey_id, counted, run.price)
  units == run.wanted - saved.dropped_units and units >= run.minimum
}

// The store panics if a list would have too many rows.
pub spec fn State.can_list_pledges(self, survey_id: Str) -> Bool {
  @pledges.all().under(survey_id).to_list() returns _
}

spec fn State.pledge_keys(self, survey_id: Str) -> [(Text, Text)] {
  @pledges.all().under(survey_id).to_list().map(it => it.0)
}

spec fn State.units_at(self, key: (Text, Text), counted: Results, price: Price) -> Int {
  row = @pledges.row(key) else return 0
  units_of(row, counted, price)
}

proof fn units_by_key(db: State, survey_id: Str, counted: Results, price: Price) {
  require db.can_list_pledges(survey_id)
  claim db.units_in(survey_id, counted, price)
    == db.pledge_keys(survey_id).sum(key => db.units_at(key, counted, price))

  spec rows = db.pledges.all().under(survey_id).to_list()
  prove identical(db.pledges.all().under(survey_id).values(), rows.map(it => it.1))
  sum_same(rows, it => units_of(it.1, counted, price), it => db.units_at(it.0, counted, price))
}

proof fn same_keys_same_sum<K: Exact>(keys: [K], others: [K], amount: fn(K) -> Int) {
  require keys.all_distinct(it => it) and others.all_distinct(it => it)
  require every key in keys { others.has(key) }
  require every key in others { keys.has(key) }
  claim keys.sum(amount) == others.sum(amount)

  if keys.size > 0 {
    spec at = others.find(keys[0]) else 0
    sum_without(others, at, amount)
    distinct_without(others, at, it => it)
    same_keys_same_sum(keys[1..], others.without(at), amount)
  }
}

// Editing one pledge moves the units by just the difference in its own.
pub proof fn one_pledge_changes(
  before: State,
  after: State,
  key: (Text, Text),
  counted: Results,
  price: Price,
) {
  require before.can_list_pledges(key.0) and after.can_list_pledges(key.0)
  require after.pledges.differs_only_at(before.pledges, key)
  require before.pledges.row(key) is not none and after.pledges.row(key) is not none
  claim after.units_in(key.0, counted, price) - after.units_at(key, counted, price)
    == before.units_in(key.0, counted, price) - before.units_at(key, counted, price)

  units_by_key(before, key.0, counted, price)
  units_by_key(after, key.0, counted, price)
  spec keys = before.pledge_keys(key.0)
  spec later_keys = after.pledge_keys(key.0)
  prove keys.has(key)
  prove keys.all_distinct(it => it) and later_keys.all_distinct(it => it)
  prove every it in keys { later_keys.has(it) }
  prove every it in later_keys { keys.has(it) }
  same_keys_same_sum(keys, later_keys, it => after.units_at(it, counted, price))
  sum_differs_at(
    keys,
    keys.find(key) else 0,
    it => before.units_at(it, counted, price),
    it => after.units_at(it, counted, price),
  )
}

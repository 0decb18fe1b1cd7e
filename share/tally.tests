import ./pricing { breaks_of }

fn totals_for(wishes: [(Quantity, Price)]) -> List<BreakTotal> {
  answers = wishes.map(((quantity, limit)) => Answer { quantity, limit })
  count(breaks_of([(3, 400), (6, 320), (12, 250)]), answers)
}

test "each break counts everyone who would pay its price or more" {
  totals = totals_for([(2, 450), (1, 400), (4, 330), (3, 250), (9, 100)])
  expect totals.map(total => total.wanted) == [3, 7, 10]
  expect totals.map(total => total.shortfall()) == [0, 0, 2]
  expect winner(totals) == BreakTotal { minimum: 6, price: 320, wanted: 7 }
}

test "one cent or one unit decides it" {
  expect winner(totals_for([(5, 320), (1, 320)]))?.minimum == 6
  expect winner(totals_for([(5, 320), (1, 319.99)])) is none
  expect winner(totals_for([(5, 320)])) is none
}

test "a large run can work when every smaller one falls short" {
  totals = totals_for([(1, 500), (11, 260)])
  expect totals.map(total => total.shortfall()) == [2, 5, 0]
  expect winner(totals)?.minimum == 12
}

test "with no answers, each break is short by its whole minimum" {
  expect totals_for([]).map(total => total.shortfall()) == [3, 6, 12]
  expect winner(totals_for([])) is none
}

test "someone is in only if a price wins, and they would pay it" {
  answer = Answer { quantity: 1, limit: 320 }
  expect standing(answer, false, Price(320)) == :included
  expect standing(answer, false, Price(320.01)) == :priced_out
  expect standing(answer, false, none) == :no_run
}

test "someone who was left out is told that, whatever won" {
  answer = Answer { quantity: 1, limit: 320 }
  expect standing(answer, true, each(some(Price(320)), some(Price(400)), none)) == :left_out
}

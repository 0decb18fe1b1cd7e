pub fn breaks_of(rows: [(RunSize, Price)]) -> List<PriceBreak> {
  rows.map(((minimum, price)) => PriceBreak { minimum, price })
}

fn is_accepted(rows: [(RunSize, Price)]) -> Bool { PriceBreaks.of(breaks_of(rows)) is not none }

test "each break has to be a larger run at a lower price" {
  expect is_accepted([(25, 400), (50, 399.99), (51, 300)])
  expect not is_accepted([(25, 400), (50, 400)])
  expect not is_accepted([(25, 400), (25, 300)])
  expect not is_accepted([(50, 300), (25, 400)])
  expect not is_accepted([(25, 400), (50, 300), (100, 350)])
}

test "there are one to six breaks" {
  expect not is_accepted([])
  expect is_accepted([(1, 9)])
  expect is_accepted([(1, 9), (2, 8), (3, 7), (4, 6), (5, 5), (6, 4)])
  expect not is_accepted([(1, 9), (2, 8), (3, 7), (4, 6), (5, 5), (6, 4), (7, 3)])
}

import bytes

// Makes up results, which needn't be the count of any answers.
pub fn results_of(
  breaks: [PriceBreak],
  answer_count: Size,
  wanted: [Size],
  left_out: [Text] = [],
) -> Results {
  totals = List.filled_by(wanted.size, i => {
    BreakTotal { minimum: breaks[i].minimum, price: breaks[i].price, wanted: wanted[i] }
  })

  Results { answer_count, totals, left_out: Frozen.of(Set.of(left_out)) }
}

// What was saved while disabled accounts still counted.
data EarlierResults { answer_count: Size, totals: List<BreakTotal> }

test "earlier results stay as they were, with nobody left out" {
  totals = [
    BreakTotal { minimum: 5, price: 300, wanted: 10 },
    BreakTotal { minimum: 8, price: 250, wanted: 10 },
  ]
  var saved = List<u8>()
  bytes.write_row(EarlierResults { answer_count: 3, totals }, edit saved)
  loaded = bytes.read_row<Results>(saved) else never
  expect loaded.in_full() == Report { answer_count: 3, totals } and loaded.left_out.is_empty()
}

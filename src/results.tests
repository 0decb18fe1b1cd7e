// Makes up results, which needn't be the count of any answers.
pub fn results_of(
  breaks: [PriceBreak],
  answer_count: Size,
  wanted: [Size],
  left_out: [Text] = [],
) -> Results {
  totals = List.filled_by(wanted.size, i => {
    BreakTotal { minimum: breaks[i].minimum, price: breaks[i].price, wanted: wanted[i] }
  })

  Results { answer_count, totals, left_out: Frozen.of(Set.of(left_out)) }
}

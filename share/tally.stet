// Compares people's answers with the price breaks, to find a run that could work. The claims spell
// out each rule afresh, so that a slip in a helper can't change the rule along with the code.
import ./pricing { Price, PriceBreak, Quantity, RunSize }

// How many someone would want, and the most that they'd pay for each.
pub data Answer { quantity: Quantity, limit: Price }

pub fn Answer.accepts(self, price: Price) -> Bool { price <= @limit }

// A price break, and how many units were wanted at its price.
pub data BreakTotal { minimum: RunSize, price: Price, wanted: Size }

pub fn BreakTotal.is_reached(self) -> Bool { @wanted >= @minimum }

// How many more units it would have taken.
pub fn BreakTotal.shortfall(self) -> Int {
  claim if @wanted >= @minimum { result == 0 } else { @wanted + result == @minimum }

  max(0, Int(@minimum) - Int(@wanted))
}

fn units_wanted(answers: [Answer], price: Price) -> Size {
  answers.sum(answer => if answer.accepts(price) { Int(answer.quantity) } else { 0 })
}

// The units of everyone who would pay `price` or more.
spec fn demand(answers: [Answer], price: Price) -> Int {
  answers.sum(answer => if answer.limit >= price { Int(answer.quantity) } else { 0 })
}

pub fn count(breaks: [PriceBreak], answers: [Answer]) -> List<BreakTotal> {
  claim result.size == breaks.size
  claim every i in 0..breaks.size {
    result[i].minimum == breaks[i].minimum
      and result[i].price == breaks[i].price
      and result[i].wanted == demand(answers, breaks[i].price)
  }

  breaks.map(offer => BreakTotal {
    minimum: offer.minimum,
    price: offer.price,
    wanted: units_wanted(answers, offer.price),
  })
}

// The cheapest break that was reached. Every break is tried, since a lower price draws more people,
// and so a large run can work where a small one doesn't.
pub fn winner(totals: [BreakTotal]) -> BreakTotal? {
  claim if result is some(run) {
    totals.has(run)
      and run.wanted >= run.minimum
      and every other in totals { other.wanted < other.minimum or run.price <= other.price }
  } else {
    every total in totals { total.wanted < total.minimum }
  }

  totals.filter(total => total.is_reached()).min_by(total => total.price)
}

pub type Standing = included | priced_out | no_run | left_out

// An answer was left out if its account was disabled at the count.
pub fn standing(answer: Answer, was_left_out: Bool, winning_price: Price?) -> Standing {
  claim (result == :included)
    == (not was_left_out and winning_price is some(won) and won <= answer.limit)
  claim (result == :no_run) == (not was_left_out and winning_price is none)
  claim (result == :left_out) == was_left_out

  if was_left_out { return :left_out }
  price = winning_price else return :no_run
  if answer.accepts(price) { :included } else { :priced_out }
}

// ## The harm that must never happen

// Someone who wouldn't pay a break's price does nothing to help it succeed.
pub proof fn nobody_is_counted_above_their_limit(offer: PriceBreak, answers: [Answer], who: Size) {
  require who < answers.size and answers[who].limit < offer.price
  claim count([offer], answers)[0].wanted
    == count([offer], answers[..who])[0].wanted + count([offer], answers[who + 1..])[0].wanted
}

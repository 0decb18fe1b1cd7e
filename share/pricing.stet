// What a factory charges for runs of different sizes.

pub table Currency | code: Str {
  usd              | "USD"
  eur              | "EUR"
  gbp              | "GBP"
  cad              | "CAD"
  aud              | "AUD"
}

pub type Money = Decimal(2)

// A form shows the message that follows each `where`.
pub type Price = Money where 0.01 <= it <= 100_000, "Enter a price from 0.01 to 100,000."
pub type RunSize = Int where 1 <= it <= 1_000_000, "Enter from 1 to 1,000,000 units."

// How many keyboards one person wants, or may ask for.
pub type Quantity = Int where 1 <= it <= 99, "Choose a number from 1 to 99."

// The factory charges `price` apiece for a run of at least `minimum` units.
pub data PriceBreak { minimum: RunSize, price: Price }

// With many closely spaced breaks, the totals would spell out each person's limit.
pub const max_breaks = 6

pub type PriceBreaks = List<PriceBreak>
  where 1 <= it.size <= max_breaks and larger_runs_cost_less(it),
    "List one to six breaks, each for more units at a lower price than the one above it."

pub fn larger_runs_cost_less(breaks: [PriceBreak]) -> Bool {
  for i in 1..breaks.size {
    (smaller, larger) = (breaks[i - 1], breaks[i])
    if larger.minimum <= smaller.minimum or larger.price >= smaller.price { return false }
  }

  true
}

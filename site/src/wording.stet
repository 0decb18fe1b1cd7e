// How amounts are written.
import locale
import ../../share/pricing { Currency, Money, PriceBreaks }
import ../../share/tally { Answer }

// Whole amounts leave out the cents.
pub fn money(amount: Money, currency: Currency) -> Text {
  locale.money(amount, currency.code, decimals: if amount.units % 100 == 0 { 0 } else { 2 })
}

pub fn units(count: Int) -> Text {
  "{locale.number(count)} {if count == 1 { "unit" } else { "units" }}"
}

pub fn price_range(breaks: PriceBreaks, currency: Currency) -> Text {
  highest = money(breaks[0].price, currency)
  if breaks.size == 1 { return highest }
  "{money(breaks[breaks.size - 1].price, currency)} – {highest}"
}

pub fn describe_answer(answer: Answer, currency: Currency) -> Text {
  ending = if answer.quantity > 1 { " each" } else { "" }
  "{units(answer.quantity)} at up to {money(answer.limit, currency)}{ending}"
}

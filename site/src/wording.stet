// How amounts and times are written.
import locale
import ../../share/pricing { Currency, Money, PriceBreaks }
import ../../share/tally { Answer }

// Whole amounts leave out the cents.
pub fn money(amount: Money, currency: Currency) -> Text {
  locale.money(amount, currency.code, decimals: if amount.units % 100 == 0 { 0 } else { 2 })
}

pub fn units(count: Int) -> Text {
  "{locale.number(count)} {if count == 1 { "unit" } else { "units" }}"
}

pub fn price_range(breaks: PriceBreaks, currency: Currency) -> Text {
  highest = money(breaks[0].price, currency)
  if breaks.size == 1 { return highest }
  "{money(breaks[breaks.size - 1].price, currency)} – {highest}"
}

pub fn describe_answer(answer: Answer, currency: Currency) -> Text {
  ending = if answer.quantity > 1 { " each" } else { "" }
  "{units(answer.quantity)} at up to {money(answer.limit, currency)}{ending}"
}

// The reader's, such as "America/New York". Where that isn't known, times are in UTC.
pub fn time_zone() -> Text { (locale.zone_name() else "UTC").replace("_", " ") }

pub fn time_with_zone(at: Moment) -> Text {
  // Without the reader's zone, `date_time` says "UTC" by itself.
  if locale.zone_name() is none { return locale.date_time(at) }
  "{locale.date_time(at)} ({time_zone()})"
}

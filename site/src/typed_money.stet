// Reads an amount that's typed with its currency's sign, which a field can't do by itself.
import unicode
import ../../share/pricing { Currency }

// The longest come first, since one can end with another.
table signs_of(currency: Currency) -> [Str] {
  :usd => ["US$", "$"]
  :eur => ["€"]
  :gbp => ["£"]
  :cad => ["CA$", "C$", "$"]
  :aud => ["AU$", "A$", "$"]
}

// Gives the number as a program would write it, or none if it doesn't have the currency's sign.
// Whatever else is wrong with it stays, for the form to refuse.
pub fn without_sign(typed: Str, currency: Currency) -> Text? {
  amount = unicode.trim(typed)
  for sign in signs_of(currency) {
    number = amount.strip_prefix(sign) else (amount.strip_suffix(sign) else continue)
    return respelled(unicode.trim(number))
  }

  none
}

// A price has at most two decimals, so a comma is its decimal mark just if fewer than three digits
// follow it.
fn respelled(number: Str) -> Text {
  if number.cut_last(',') is (whole, some(cents)) and cents.size < 3 {
    return "{ungrouped(whole, '.')}.{cents}"
  }

  (whole, some(cents)) = number.cut('.') else return ungrouped(number, ',')
  "{ungrouped(whole, ',')}.{cents}"
}

fn ungrouped(whole: Str, separator: u8) -> Text {
  groups = whole.split(separator).list()
  is_in_thousands =
    groups.size > 1 and 1 <= groups[0].size <= 3 and groups[1..].all(group => group.size == 3)
  if is_in_thousands { groups.join("") } else { whole }
}

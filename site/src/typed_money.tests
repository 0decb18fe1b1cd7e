import ../../share/pricing { Money }

fn amount_in(typed: Str, currency: Currency) -> Money? {
  Money.read(try without_sign(typed, currency))
}

test "a currency's own sign may come before or after the number" {
  expect amount_in(each("$350", " $ 350 ", "350$", "US$350", "$350.00"), :usd) == Money(350)
  expect amount_in(each("€350", "350 €", "350\u{a0}€"), :eur) == Money(350)
  expect amount_in("£350", :gbp) == Money(350)
  expect amount_in(each("$350", "CA$350", "C$350", "350 CA$"), :cad) == Money(350)
  expect amount_in(each("$350", "A$350", "AU$350"), :aud) == Money(350)
}

test "another currency's sign is refused, since nothing is converted" {
  expect amount_in(each("€350", "£350", "CA$350", "350 A$"), :usd) is none
  expect amount_in(each("$350", "£350"), :eur) is none
  expect amount_in(each("US$350", "A$350"), :cad) is none
  expect amount_in("CA$350", :aud) is none
}

test "thousands and cents may be marked in either way" {
  expect amount_in(each("€1,200.50", "1.200,50 €", "1200,5 €", "€1200.5"), :eur) == Money(1200.50)
  expect amount_in("$1,200", :usd) == Money(1200)
}

test "anything that's unclear is refused" {
  unclear =
    each("$", "$$350", "$350$", "$3 50", "$1,2000", "$1234,567", "$,350", "$1,2,3", "$1.205")
  expect amount_in(unclear, :usd) is none
}

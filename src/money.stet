// Sums of money, which are exact to the cent.
import ./words { Item }

pub type Dollars = Decimal(2)

// A price, a payment or a charge, as it's sent.
pub type Amount = Dollars where 0 <= it <= 99_999.99

// Each item that has a price.
pub type Prices = Map<Item, Amount>

// What a week is billed at. Where substitutes are capped, one costs no more than the item that it
// replaces.
pub data Tariff { prices: Prices, caps_substitutes: Bool }

// Reads digits, a point and two more digits.
pub fn parse(word: Str) -> Amount? {
  (whole, after_point) = word.cut('.')
  cents = try after_point
  if cents.size != 2 or cents.parse_digits(10) is none or whole.parse_digits(10) is none {
    return none
  }

  Amount.of(try Dollars.read(word))
}

// Such as "$4.50", or "-$0.50".
pub fn show(sum: Dollars) -> Text {
  if sum < 0 { "-${sum.abs()}" } else { "${sum}" }
}

expect show(0) == "$0.00" and show(-0.5) == "-$0.50" and show(123_456.78) == "$123456.78"
expect parse("0.00") == 0 and parse("04.50") == 4.5 and parse("99999.99") == 99_999.99

test "anything else isn't an amount" {
  for word in [
    "", "4", "4.", "4.5", "4.500", ".50", "-1.00", "-0.00", "+1.00", "$1.00", "1,000.00", "1_0.00",
    "1.-5", "1.+5", "1.e1", "1..0", "1e2.00", "100000.00", "99999999999999999999.00",
  ] {
    expect parse(word) is none
  }
}

// Amounts of money. They're all counted in cents, and nothing is rounded.
import big { Integer }

// A share's price, a strike or a quote, in cents.
pub type Price = Int where it >= 0

// Any final price that a share could have, which is `cents / parts`. Claims range over these, so
// that they also cover prices between two cents, and prices that are too large for an Int. An
// amount that's paid at such a price is counted in the same parts of a cent.
pub spec data FinalPrice { cents: Int, parts: Int } where cents >= 0 and parts > 0

pub spec fn exactly(cents: Int) -> FinalPrice {
  require cents >= 0

  FinalPrice { cents, parts: 1 }
}

// The words for an amount: its sign, its whole dollars, and two digits for the cents left over.
pub spec fn in_dollars(cents: Int) -> [u8] {
  opaque
  amount = cents.abs()
  sign = if cents < 0 { "-$" } else { "$" }
  sign.bytes
    + decimal_with_commas(amount / 100)
    + "."
    + decimal(amount / 10 % 10)
    + decimal(amount % 10)
}

// Writes a number as in "1,234".
pub fn with_commas(number: Integer) -> Text {
  claim result == decimal_with_commas(number.value())

  number.decimal().with_commas()
}

// Writes cents as in "-$1,234.50".
pub fn dollars(cents: Integer) -> Text {
  claim result == in_dollars(cents.value())

  digits = cents.abs().decimal().pad_start(3, '0')
  point = digits.size - 2
  spec amount = cents.value().abs()
  proof last_two_digits(amount)
  prove digits == decimal(amount / 100) + decimal(amount / 10 % 10) + decimal(amount % 10)
  prove digits[..point] == decimal(amount / 100)
  prove digits[point..] == decimal(amount / 10 % 10) + decimal(amount % 10)
  sign = if cents.negative { "-" } else { "" }
  "{sign}${digits[..point].with_commas()}.{digits[point..]}"
}

proof fn last_two_digits(amount: Int) {
  require amount >= 0

  claim decimal(amount).pad_start(3, '0')
    == decimal(amount / 100) + decimal(amount / 10 % 10) + decimal(amount % 10)
  claim decimal(amount / 10 % 10).size == 1 and decimal(amount % 10).size == 1
}

expect dollars(Integer.from_int(0)) == "$0.00"
expect dollars(Integer.from_int(-5)) == "-$0.05"
expect dollars(Integer.from_int(123450)) == "$1,234.50"
expect dollars(Integer.from_int(10).pow(23)) == "$1,000,000,000,000,000,000,000.00"

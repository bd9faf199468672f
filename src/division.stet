// Exact division, and the smallest multiple that makes a fraction whole.
import big { Integer }

pub spec fn divides(divisor: Int, number: Int) -> Bool {
  opaque
  divisor >= 1 and number % divisor == 0
}

pub fn divide_exactly(top: Integer, bottom: Integer) -> Integer {
  proved require divides(bottom.value(), top.value())

  claim result.value() * bottom.value() == top.value() and bottom.value() >= 1

  division = top.div_rem_floor(bottom) else panic("a divisor is at least 1")
  division.quotient
}

// Returns the smallest multiple of `lot` whose product with `top / bottom` is whole.
pub fn make_whole(lot: Integer, top: Integer, bottom: Integer) -> Integer {
  proved require lot.value() >= 1, bottom.value() >= 1

  claim result.value() >= 1
  claim every other: Integer {
    divides(result.value(), other.value())
      == (divides(lot.value(), other.value())
        and divides(bottom.value(), other.value() * top.value()))
  }

  product = lot.mul(top).abs()
  common = gcd(product, bottom)
  proof euclid_divides(product.value(), bottom.value())
  factor = divide_exactly(bottom, common)
  prove every other: Integer {
    divides(lot.value() * factor.value(), other.value())
      == (divides(lot.value(), other.value())
        and divides(bottom.value(), other.value() * top.value()))
  } by {
    factor_is_needed(
      lot.value(),
      top.value(),
      bottom.value(),
      product.value(),
      factor.value(),
      other.value(),
    )
  }

  lot.mul(factor)
}

// The library has a gcd, but it isn't proved.
fn gcd(first: Integer, second: Integer) -> Integer {
  proved require first.value() >= 0, second.value() >= 0

  claim result.value() == euclid(first.value(), second.value())

  var a = first.magnitude, b = second.magnitude
  while a.div_rem(b) is some(division) {
    invariant euclid(a.value(), b.value()) == euclid(first.value(), second.value())

    (a, b) = (b, division.remainder)
  }

  a.to_integer()
}

spec fn euclid(a: Int, b: Int) -> Int {
  decreases max(b, 0)

  if a < 0 or b <= 0 { a } else { euclid(b, a % b) }
}

pub proof fn is_multiple(divisor: Int, number: Int, quotient: Int) {
  require divisor >= 1, number == quotient * divisor

  claim divides(divisor, number)
}

pub spec fn quotient_of(divisor: Int, number: Int) -> Int {
  opaque

  claim if divides(divisor, number) { divisor >= 1 and number == result * divisor }

  if divisor >= 1 { number / divisor } else { 0 }
}

// Adding a multiple of the divisor makes no difference.
proof fn ignores_multiples(divisor: Int, multiple: Int, times: Int, rest: Int, total: Int) {
  require divides(divisor, multiple), total == times * multiple + rest

  claim divides(divisor, total) == divides(divisor, rest)
}

pub proof fn cancels(divisor: Int, number: Int, factor: Int) {
  require divisor >= 1, factor >= 1

  claim divides(divisor * factor, number * factor) == divides(divisor, number)
}

// The gcd stands in for both numbers, even when they're all multiplied by `times`.
proof fn euclid_is_common(a: Int, b: Int, divisor: Int, times: Int) {
  require a >= 0, b >= 0, divisor >= 1
  decreases b

  claim divides(divisor, times * euclid(a, b))
    == (divides(divisor, times * a) and divides(divisor, times * b))

  if b == 0 {
    is_multiple(divisor, 0, 0)
  } else {
    euclid_is_common(b, a % b, divisor, times)
    if divides(divisor, times * b) {
      ignores_multiples(divisor, times * b, a / b, times * (a % b), times * a)
    }
  }
}

proof fn euclid_is_positive(a: Int, b: Int) {
  require a >= 0, b >= 0, a + b >= 1
  decreases b

  claim euclid(a, b) >= 1

  if b > 0 { euclid_is_positive(b, a % b) }
}

proof fn euclid_divides(a: Int, b: Int) {
  require a >= 0, b >= 1

  claim divides(euclid(a, b), b)

  euclid_is_positive(a, b)
  euclid_is_common(a, b, euclid(a, b), 1)
}

// The part of `bottom` that `lot * top` lacks is just what a multiple of the lot has to bring.
proof fn factor_is_needed(lot: Int, top: Int, bottom: Int, product: Int, factor: Int, other: Int) {
  require lot >= 1, bottom >= 1, product == max(lot * top, -(lot * top))
  require factor * euclid(product, bottom) == bottom

  claim divides(lot * factor, other) == (divides(lot, other) and divides(bottom, other * top))

  euclid_is_positive(product, bottom)

  if divides(lot, other) {
    spec times = quotient_of(lot, other)
    cancels(factor, times, lot)
    cancels(factor, times, euclid(product, bottom))
    euclid_is_common(product, bottom, bottom, times)

    // `product` has lost its sign.
    ignores_sign(bottom, times * product, other * top)
  }
}

// The gcd is taken of a product without its sign, which makes no difference to what divides it.
proof fn ignores_sign(divisor: Int, a: Int, b: Int) {
  require a == b or a == -b

  claim divides(divisor, a) == divides(divisor, b)
}

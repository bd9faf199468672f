import ./samples { Sketch, calls, cash, drawn, model_payoff, puts, quoted, shares, small }

// The plain match only goes by which strikes are listed, so every quote is the same.
fn listing(call_strikes: [Int], put_strikes: [Int], size: Int = 100) -> Quotes {
  rows = call_strikes.map(strike => (Kind.call, strike, 1, 2))
    + put_strikes.map(strike => (Kind.put, strike, 1, 2))
  quoted(1, 2, rows, size)
}

pub fn full_listing() -> Quotes { listing([40, 50, 60], [40, 50, 60]) }

fn matched(lot: Int, position: List<Holding>) -> Outcome {
  :matched(Match { smallest_lot: Integer.from_int(lot), position })
}

test "well-known payoffs are built in their usual forms" {
  expect find_match(drawn([(49, 1), (50, 0), (51, 0)]), full_listing())
    == matched(100, [puts(1, 50)])
  expect find_match(drawn([(49, 100), (50, 0), (51, 100)]), full_listing())
    == matched(1, [calls(1, 50), puts(1, 50)])
  expect find_match(drawn([(0, 0), (40, 0), (50, 10), (60, 0), (70, 0)]), full_listing())
    == matched(100, [calls(1, 40), calls(-2, 50), calls(1, 60)])
}

test "where only one kind is listed, shares and cash make up the difference" {
  expect find_match(drawn([(0, 0), (50, 0), (51, 100)]), listing([], [50]))
    == matched(1, [puts(1, 50), shares(100), cash(-5000)])
  expect find_match(drawn([(49, 100), (50, 0), (51, 0)]), listing([50], []))
    == matched(1, [calls(1, 50), shares(-100), cash(5000)])
}

test "a free choice makes up for a forced one at a higher strike" {
  expect find_match(drawn([(0, 0), (40, 0), (50, 1000), (60, 1000)]), listing([40], [40, 50]))
    == matched(1, [puts(1, 40), puts(-1, 50), cash(1000)])
}

test "every unlisted bend is named, even a cent from a strike" {
  expect find_match(drawn([(0, 0), (41, 0), (50, 9), (59, 0), (70, 0)]), full_listing())
    == :unlisted([41, 59])
}

test "a bend is found between the largest amounts that a file can hold" {
  (low, high) = (Int.min_value(), Int.max_value())
  expect find_match(drawn([(0, low), (1, high), (high, low)]), listing([], [])) == :unlisted([1])
  expect find_match(drawn([(0, high), (high - 1, 1), (high, 0)]), listing([], []))
    == matched(1, [shares(-1), cash(high)])
}

test "a point that isn't a bend needs no contract" {
  expect find_match(drawn([(3, 4), (5, 6), (9, 10)]), listing([], []))
    == matched(1, [shares(1), cash(1)])
  expect find_match(drawn([(3, 0), (5, 0)]), listing([], [])) == matched(1, [])
}

test "a match passes through every point, and carries on past the ends" (sketch: Sketch, mix: u64) {
  drawing = sketch.drawing()
  var call_strikes = List<Int>(), put_strikes = List<Int>()
  for at, point in drawing.points {
    choice = (mix >> (at % 32 * 2)) & 3
    if choice != 1 { call_strikes.push(point.price) }
    if choice != 2 { put_strikes.push(point.price) }
  }

  :matched(found) = find_match(drawing, listing(call_strikes, put_strikes, 6))
    else panic("every point has a contract")
  for price in 0..drawing.points[drawing.points.size - 1].price + 5 {
    var end = 1
    while end < drawing.points.size - 1 and drawing.points[end].price < price { end += 1 }
    (a, b) = (drawing.points[end - 1], drawing.points[end])
    expect model_payoff(found.position, price) * (b.price - a.price)
      == small(found.smallest_lot) * (a.payoff * (b.price - price) + b.payoff * (price - a.price))
  }
}

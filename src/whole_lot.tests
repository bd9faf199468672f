import ./samples { Sketch, drawn, small }

fn lot_for(points: [(Int, Int)], size: ContractSize) -> Text {
  smallest_lot(drawn(points), size).decimal()
}

test "a bend has to be a whole number of contracts" {
  expect lot_for([(0, 0), (50, 0), (51, 100)], 100) == "1"
  expect lot_for([(0, 0), (50, 0), (51, 1)], 100) == "100"
  expect lot_for([(0, 0), (50, 0), (51, 150)], 100) == "2"
}

test "a straight payoff only needs whole shares" {
  expect lot_for([(0, 0), (50, 50)], 100) == "1"
  expect lot_for([(0, 0), (6, -4), (9, -6)], 100) == "3"
  expect lot_for([(0, 7), (50, 7)], 100) == "1"
}

test "a lot may be too large for an Int" {
  expect lot_for([(0, 0), (10_000_000_019, 1), (20_000_000_052, 0)], 1) == "100000000520000000627"
}

test "the widest and steepest drawings don't overflow" {
  expect lot_for([(0, Int.min_value()), (1, Int.max_value()), (2, Int.min_value())], 100) == "10"
  expect lot_for([(0, 0), (Int.max_value(), 1)], Int.max_value()) == "{Int.max_value()}"
}

// Whether every slope is a whole number of shares, and they differ by whole contracts.
fn is_whole(drawing: Drawing, lot: Int, size: Int) -> Bool {
  var slopes = List<Int>()
  for i in 1..drawing.points.size {
    (a, b) = (drawing.points[i - 1], drawing.points[i])
    if lot * (b.payoff - a.payoff) % (b.price - a.price) != 0 { return false }
    slopes.push(lot * (b.payoff - a.payoff) / (b.price - a.price))
  }

  slopes.all(each => (each - slopes[0]) % size == 0)
}

test "the lot is the first that counting up from 1 finds" (sketch: Sketch) {
  size = each(1, 6, 100)
  drawing = sketch.drawing()
  var lot = 1
  while not is_whole(drawing, lot, size) { lot += 1 }
  expect small(smallest_lot(drawing, size)) == lot
}

// If the lot, the shares and the contracts had a common factor, dividing by it would give a smaller
// match.
test "a lot for wide segments has no factor to spare" (first: (u32, Int), rest: List<(u32, Int)>) {
  size: ContractSize = each(1, 100, 1_000_003)
  var points: List<(Int, Int)> = [(0, 0)]
  for (width, payoff) in [first] + rest {
    points.push((points[points.size - 1].0 + 1 + width, payoff))
  }

  lot = smallest_lot(drawn(points), size)
  (line, bends) = scale(drawn(points), lot, proof_only(size))
  var common = lot.magnitude.gcd(line.shares.magnitude)
  for bend in bends {
    contracts = bend.shares.div_rem_floor(Integer.from_int(size)) else panic("the size isn't 0")
    expect contracts.remainder.is_zero()
    common = common.gcd(contracts.quotient.magnitude)
  }

  expect common.to_u64() == 1
}

test "scaling leaves out a point that's in line with its neighbors" {
  (line, bends) =
    scale(drawn([(10, 5), (20, 10), (30, 15), (40, 15)]), Integer.from_int(2), proof_only(1))
  expect (small(line.cash), small(line.shares)) == (0, 1)
  expect bends == [Bend { price: 30, shares: Integer.from_int(-1) }]
}

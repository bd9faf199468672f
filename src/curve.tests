import ./samples { Sample, calls, cash, holdings, model_payoff, puts, shares, small }

// Returns each piece's start, what it pays there, and its slope.
fn outline(position: [Holding]) -> List<(Int, Int, Int)> {
  trace_payoff(position)
    .map(piece => (Int(piece.from), small(piece.line.at(piece.from)), small(piece.line.shares)))
}

test "a call pays the excess, and a put the shortfall" {
  expect outline([calls(1, 50)]) == [(0, 0, 0), (50, 0, 100)]
  expect outline([puts(1, 50)]) == [(0, 5000, -100), (50, 0, 0)]
}

test "holdings may come in any order" {
  expect outline([calls(1, 110), calls(-2, 100), cash(7), calls(1, 90)])
    == [(0, 7, 0), (90, 7, 100), (100, 1007, -100), (110, 7, 0)]
}

test "a payoff has no corner where contracts cancel out, or at a strike of 0" {
  expect outline([]) == [(0, 0, 0)]
  expect outline([calls(1, 50), puts(-1, 50)]) == [(0, -5000, 100)]
  expect outline([calls(1, 0)]) == outline([shares(100)])
}

test "the pieces pay what the holdings add up to" (samples: List<Sample>) {
  position = holdings(samples)
  for piece in trace_payoff(position) {
    for price in piece.from..=(piece.to else 9) {
      expect small(piece.line.at(price)) == model_payoff(position, price)
    }
  }
}

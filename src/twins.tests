import ./samples { Sample, calls, cash, holdings, model_payoff, puts, shares }

fn are_twins(a: [Holding], b: [Holding]) -> Bool {
  group_twins([Named("a", a), Named("b", b)]).size == 1
}

test "a covered call is a cash-secured put" {
  expect are_twins([shares(100), calls(-1, 50)], [cash(5000), puts(-1, 50)])
}

test "a box spread is cash" {
  expect are_twins([calls(1, 40), puts(-1, 40), calls(-1, 60), puts(1, 60)], [cash(2000)])
}

test "a cent's difference, or one at a far-off price, is a difference" {
  expect not are_twins([shares(100), calls(-1, 50)], [cash(5001), puts(-1, 50)])
  expect not are_twins([calls(1, 50)], [calls(1, 50), calls(-1, Int.max_value())])
}

test "groups keep the order given" {
  groups = group_twins([Named("a", [cash(1)]), Named("b", []), Named("c", [cash(2), cash(-1)])])
  expect groups.values().map(group => group.map(named => named.name).join("=")) == ["a=c", "b"]
}

test "twins are those that trying every price can't tell apart" (a: List<Sample>, b: List<Sample>) {
  (left, right) = (holdings(a), holdings(b))
  is_same = List.filled_by(9, price => model_payoff(left, price) == model_payoff(right, price))
  expect are_twins(left, right) == is_same.all(each => each)
}

test "swapping each call for a put, shares and cash makes a twin" (samples: List<Sample>) {
  swapped = samples.flat_map(sample => match sample {
    :options(:call, count, strike) =>
      holdings([:options(:put, count, strike)]) + [shares(2 * count), cash(-2 * count * strike)]
    else => holdings([sample])
  })

  expect are_twins(holdings(samples), swapped)
}

test "positions have one shape if the gap between them never changes" (
  a: List<Sample>,
  b: List<Sample>,
) {
  (left, right) = (Named("a", holdings(a)), Named("b", holdings(b)))
  gaps = List.filled_by(
    9,
    price => model_payoff(left.position, price) - model_payoff(right.position, price),
  )
  expect (left.shape() == right.shape()) == gaps.all(gap => gap == gaps[0])
  expect left.base().sub(right.base()) == Integer.from_int(gaps[0])
}

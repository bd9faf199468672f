import ./samples { Sample, calls, cash, holdings, model_payoff, puts, shares, small }

fn shown(position: [Holding], cost: Int) -> List<Text> {
  break_evens(position, Integer.from_int(cost)).map(found => match found {
    :crossing(top, bottom) => (F64(small(top)) / F64(small(bottom))).to_fixed(2)
    :span(from, some(to)) => "{from} to {to}"
    :span(from, none) => "{from} up"
  })
}

test "a straddle breaks even on both sides of its strike" {
  expect shown([calls(1, 50), puts(1, 50)], 700) == ["43.00", "57.00"]
}

test "a break-even price may be between two cents" { expect shown([shares(3)], 100) == ["33.33"] }

test "a corner that just touches the cost is given once" {
  expect shown([calls(1, 40), calls(-2, 50), calls(1, 60)], 1000) == ["50 to 50"]
}

test "a level stretch is one span" {
  expect shown([puts(-1, 40), calls(1, 60)], 0) == ["40 to 60"]
  expect shown([puts(1, 40)], 0) == ["40 up"]
  expect shown([cash(5)], 5) == ["0 up"]
}

test "a position may never break even" {
  expect shown([puts(1, 40)], 4001) == []
  expect shown([shares(1)], -1) == []
}

test "each break-even price is given once, in order" (samples: List<Sample>, cost: i8) {
  position = holdings(samples)
  found = break_evens(position, Integer.from_int(cost))
  var last_seen = 0
  for sixths in 0..120 {
    has_it = (found.map(
      each => match each {
        :crossing(top, bottom) => small(top) * 6 == small(bottom) * sixths
        :span(from, to) => from * 6 <= sixths <= (to else 20) * 6
      }
    ))
    is_even = model_payoff(position, sixths, 6) == Int(cost) * 6
    expect has_it.count(has => has) == if is_even { 1 } else { 0 }
    if has_it.find(true) is some(at) {
      expect at >= last_seen
      last_seen = at
    }
  }
}

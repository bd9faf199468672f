import ./samples { Sample, calls, cash, holdings, model_payoff, puts, shares, small }

fn worst(position: [Holding], cost: Int) -> WorstLoss {
  worst_loss(position, Integer.from_int(cost))
}

fn limited(amount: Int, price: Price) -> WorstLoss { :limited(Integer.from_int(amount), price) }

test "a sold call has an unlimited loss unless every share is covered" {
  expect worst([calls(-1, 50)], -300) == :unlimited
  expect worst([calls(-1, 50), shares(99)], 0) == :unlimited
  expect worst([calls(-1, 50), shares(100)], 4700) == limited(4700, 0)
  expect worst([calls(-1, 50), calls(1, 60)], -300) == limited(700, 60)
}

test "a sold put's loss is limited, since a price can't fall below 0" {
  expect worst([puts(-1, 50)], -300) == limited(4700, 0)
}

test "a loss is unlimited however far away it starts" {
  expect worst([cash(Int.max_value()), calls(-1, Int.max_value())], 0) == :unlimited
}

test "a position that always gains has a negative worst loss" {
  expect worst([cash(500)], 400) == limited(-100, 0)
}

test "the worst loss is the one that trying every price finds" (samples: List<Sample>, cost: i8) {
  position = holdings(samples)
  if model_payoff(position, 9) < model_payoff(position, 8) {
    expect worst(position, cost) == :unlimited
    return
  }

  payoffs = List.filled_by(9, price => model_payoff(position, price))
  price = payoffs.find_min_by(payoff => payoff) else panic("there are nine")
  expect worst(position, cost) == limited(cost - payoffs[price], price)
}

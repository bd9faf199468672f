import ./samples { calls, cash, options, puts, shares, small }

fn listed() -> Quotes {
  Quotes {
    share: Quote { bid: 4990, ask: 5010 },
    options: Map.of_pairs([((Kind.call, Price(5000)), Quote { bid: 300, ask: 320 })]),
    contract_size: 100,
  }
}

test "buying pays the ask, and selling gets the bid, for each share that's covered" {
  expect small(listed().cost_of(calls(2, 5000))) == 64_000
  expect small(listed().cost_of(calls(-2, 5000))) == -60_000
  expect small(listed().cost_of(shares(3))) == 15_030
  expect small(listed().cost_of(shares(-3))) == -14_970
}

test "cash counts at its face value" {
  expect small(listed().total_cost([cash(-700), shares(100), calls(-1, 5000)])) == 470_300
}

test "a contract is only listed at its own kind, strike and size" {
  expect listed().lists(calls(1, 5000).asset)
  expect not listed().lists(puts(1, 5000).asset)
  expect not listed().lists(calls(1, 5001).asset)
  expect not listed().lists(options(:call, 1, 5000, 10).asset)
}

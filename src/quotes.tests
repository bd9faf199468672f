import ./samples { calls, cash, options, puts, quoted, shares, small }

fn one_call() -> Quotes { quoted(4990, 5010, [(:call, 5000, 300, 320)]) }

test "buying pays the ask, and selling gets the bid, for each share that's covered" {
  expect small(one_call().cost_of(calls(2, 5000))) == 64_000
  expect small(one_call().cost_of(calls(-2, 5000))) == -60_000
  expect small(one_call().cost_of(shares(3))) == 15_030
  expect small(one_call().cost_of(shares(-3))) == -14_970
}

test "cash counts at its face value" {
  expect small(one_call().total_cost([cash(-700), shares(100), calls(-1, 5000)])) == 470_300
}

test "a contract is only listed at its own kind, strike and size" {
  expect one_call().lists(calls(1, 5000).asset)
  expect not one_call().lists(puts(1, 5000).asset)
  expect not one_call().lists(calls(1, 5001).asset)
  expect not one_call().lists(options(:call, 1, 5000, 10).asset)
}

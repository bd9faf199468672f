import ./samples { calls, cash, puts, shares }

fn evens(position: [Holding], cost: Int) -> List<Text> {
  break_evens(position, Integer.from_int(cost)).map(found => break_even_text(found))
}

test "only a break-even price that was rounded says about" {
  expect evens([shares(3)], 300) == ["at $1.00"]
  expect evens([shares(3)], 200) == ["at about $0.67"]
  expect evens([shares(-3)], -100) == ["at about $0.33"]
}

test "two break-even prices that round to the same cent are both given" {
  expect evens([puts(1, 40), calls(1, 40)], 5) == ["at about $0.40", "at about $0.40"]
}

test "a break-even span gives its ends" {
  expect evens([puts(1, 40), calls(1, 40)], 0) == ["at $0.40"]
  expect evens([puts(1, 40), calls(1, 60)], 0) == ["from $0.40 to $0.60"]
  expect evens([puts(1, 40)], 0) == ["from $0.40 up"]
  expect evens([], 0) == ["at every price"]
}

test "a position that can't lose has no worst loss" {
  expect worst_loss_text([cash(5)], Integer.from_int(5)) == "none"
  expect worst_loss_text([cash(5)], Integer.from_int(3)) == "none (it gains at least $0.02)"
}

test "each trade says which way it goes" {
  expect [cash(5), cash(-5), shares(1), shares(-2000), puts(1, 40), calls(-2, 40)].map(
    holding => trade_text(holding)
  )
    == [
      "hold $0.05 in cash",
      "borrow $0.05 in cash",
      "buy 1 share",
      "sell short 2,000 shares",
      "buy 1 put at $0.40",
      "sell 2 calls at $0.40",
    ]
}

test "positions that differ only by cash are told apart by that amount" {
  text = describe_positions(
    [
      Named("call", [calls(1, 5000)]),
      Named("put", [puts(1, 5000)]),
      Named("protective put", [shares(100), puts(1, 5000)]),
      Named("call on credit", [calls(1, 5000), cash(-1)]),
    ],
    none,
  )
  expect text.lines().filter(line => line.contains("always")).join("\n") == """
    "protective put" always pays exactly $5,000.00 more than "call".
    "call on credit" always pays exactly $0.01 less than "call".
    """
}

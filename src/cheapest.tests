import ./position { Holding, Kind }
import ./samples { calls, cash, drawn, options, puts, quoted, shares, small }
import ./search { Puzzle }

// A call and a put with no spread, which cost just what they should if a share costs 50.
pub fn fair(strike: Int) -> List<(Kind, Int, Int, Int)> {
  [(:call, strike, 100, 100), (:put, strike, 50 + strike, 50 + strike)]
}

fn chosen(outcome: Outcome) -> (Int, List<Holding>)? {
  :matched(found) = outcome else return none
  (small(found.smallest_lot), found.position)
}

fn trades(points: [(Int, Int)], quotes: Quotes, limit: ShareLimit = :any_shares) -> List<Holding> {
  (chosen(find_cheapest(drawn(points), quotes, limit)) else panic("there's no match")).1
}

test "free money isn't collected by piling on contracts" {
  quotes = quoted(50, 50, [(:call, 40, 90, 90), (:put, 40, 0, 0), (:call, 50, 1, 1)])
  expect trades([(0, 0), (50, 0), (51, 100)], quotes) == [calls(1, 50)]
}

test "a tie in cost goes to fewer shares, and then to fewer calls at the lowest strike" {
  quotes = quoted(50, 50, fair(40) + fair(60))
  expect trades([(39, 100), (40, 0), (60, 0), (61, 100)], quotes) == [puts(1, 40), calls(1, 60)]
  expect trades([(39, -100), (40, 0), (60, 0), (61, -100)], quotes) == [puts(-1, 40), calls(-1, 60)]
  expect trades([(39, 0), (40, 0), (60, -2000), (61, -2000)], quotes)
    == [puts(-1, 40), puts(1, 60), cash(-2000)]
  expect trades([(39, 50), (40, 0), (41, 50)], quotes) == [puts(1, 40), shares(50), cash(-2000)]
  expect trades([(39, -50), (40, 0), (41, -50)], quotes) == [puts(-1, 40), shares(-50), cash(2000)]
}

test "the swap that ends a short sale pays the bid for some shares, and the ask for the rest" {
  vee: List<(Int, Int)> = [(49, 25), (50, 0), (51, 75)]
  expect trades(vee, quoted(48, 56, [(:call, 50, 0, 9), (:put, 50, 0, 4)]))
    == [puts(1, 50), shares(75), cash(-3750)]
  expect trades(vee, quoted(48, 56, [(:call, 50, 0, 9), (:put, 50, 0, 5)]))
    == [calls(1, 50), shares(-25), cash(1250)]
}

const falling: List<(Int, Int)> = [(0, 0), (1, -100)]

test "a tie between stand-ins goes to the highest strike" {
  expect trades(falling, quoted(50, 50, fair(40) + fair(60) + fair(50)), :no_short_shares)
    == [calls(-1, 60), puts(1, 60), cash(-6000)]
}

test "without shares, the cheapest stand-in is bought, with its cash counted" {
  quotes =
    quoted(50, 50, [(:call, 40, 0, 12), (:put, 40, 1, 9), (:call, 60, 0, 2), (:put, 60, 10, 10)])
  expect trades([(0, 0), (1, 100)], quotes, :no_shares) == [calls(1, 40), puts(-1, 40), cash(4000)]
}

test "a stand-in at a bend is one trade with the bend's own contracts" {
  expect trades([(39, 300), (40, 0), (41, -200)], quoted(50, 50, fair(40)), :no_short_shares)
    == [calls(-2, 40), puts(3, 40)]
}

test "a call with a strike of 0 stands in for shares by itself, even at a poor price" {
  others = each([], fair(40), [(Kind.put, 0, 9, 9)])
  expect trades(falling, quoted(50, 50, [(Kind.call, 0, 1, 99)] + others), :no_short_shares)
    == [calls(-1, 0)]
}

test "a call and a put at different strikes don't stand in for shares" {
  quotes = quoted(50, 50, [(:put, 0, 0, 0), (:call, 40, 11, 12), (:put, 41, 1, 2)])
  expect find_cheapest(drawn(falling), quotes, :no_short_shares) == :beyond_limit(:no_short_shares)
}

test "with no stand-in, the bends that only list a put decide the shares" {
  quotes = quoted(50, 50, [(:put, 3, 1, 1), (:call, 9, 1, 1), (:put, 12, 1, 1)], 1)
  limit = each(ShareLimit.no_short_shares, :no_shares)

  // The shares are 1/6 from the second segment, 1/3 from the third, and the last one's slope.
  expect trades([(0, 0), (3, 0), (9, 1), (12, 0), (14, -1)], quotes, limit)
    == [options(:put, 1, 3, 1), options(:call, -3, 9, 1), options(:put, -1, 12, 1), cash(9)]
  expect find_cheapest(
    drawn([(0, 0), (3, 0), (9, 1), (12, 0), (1_000_000_012, -500_000_001)]),
    quotes,
    limit,
  ) == :beyond_limit(limit)
}

test "the largest quotes, strikes and contracts don't overflow" {
  high = Int.max_value()
  dear = each(Kind.all)
  rows = Kind.all.map(kind => (kind, high - 1, 0, if kind == dear { high } else { 0 }))
  position = trades([(0, 1), (high - 1, 1), (high, high)], quoted(0, high - 1, rows, high))
  expect position[0].asset is :option(contract) and contract.kind != dear
}

pub fn quotes_for(puzzle: Puzzle) -> Quotes {
  rows = puzzle.listed().map(asset => {
    :option(contract) = asset else panic("only contracts are listed")
    (bid, ask) = puzzle.market.bid_and_ask(asset)
    (contract.kind, Int(contract.strike), bid, ask)
  })

  (bid, ask) = puzzle.market.bid_and_ask(:share)
  quoted(bid, ask, rows, puzzle.size)
}

test "the cheapest match is the one that a search finds" (puzzle: Puzzle) {
  limit = each(ShareLimit.all)
  expect chosen(find_cheapest(puzzle.drawing(), quotes_for(puzzle), limit)) == puzzle.solve(limit)
}

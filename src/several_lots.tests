import ./cheapest { fair, quotes_for }
import ./matching { full_listing }
import ./samples { calls, cash, drawn, puts, quoted, shares, small }
import ./search { Puzzle }
import ./solver { solve }

// Returns the lot traded and its trades, or none if there's no match.
fn traded(
  drawing: Drawing,
  quotes: Quotes,
  limit: ShareLimit?,
  count: LotCount?,
) -> (Int, List<Holding>)? {
  :matched(found) = solve(drawing, quotes, limit, count) else return none
  (small(found.smallest_lot) * (found.several_lots?.count else 1), found.position)
}

test "several lots multiply the trades, even where a put could then replace the shares" {
  vee = drawn([(48, 1), (50, 0), (52, 1)])
  expect solve(vee, full_listing(), none, none) == :matched(Match {
    smallest_lot: Integer.from_int(100),
    position: [calls(1, 50), shares(-50), cash(2500)],
  })

  expect solve(vee, full_listing(), none, 2) == :matched(Match {
    smallest_lot: Integer.from_int(100),
    position: [calls(2, 50), shares(-100), cash(5000)],
    several_lots: SeveralLots { count: 2 },
  })
}

fn trades(
  points: [(Int, Int)],
  quotes: Quotes,
  limit: ShareLimit = :any_shares,
  count: LotCount? = none,
) -> List<Holding> {
  (traded(drawn(points), quotes, limit, count) else panic("there's no match")).1
}

const shallow_vee: List<(Int, Int)> = [(39, 50), (40, 0), (41, 50)]

test "several lots are multiplied, even if a match with fewer shares ties with them" {
  expect trades(shallow_vee, quoted(50, 50, fair(40)), count: 2)
    == [puts(2, 40), shares(100), cash(-4000)]
}

test "several lots aren't multiplied if their odd shares add up to a cheaper swap" {
  quotes = quoted(49, 51, fair(40))
  expect trades(shallow_vee, quotes) == [puts(1, 40), shares(50), cash(-2000)]
  expect trades(shallow_vee, quotes, count: 2) == [calls(1, 40), puts(1, 40)]
}

test "several lots share a stand-in, even if more of them would be free money" {
  quotes = quoted(50, 50, [(:call, 40, 90, 90), (:put, 40, 0, 0)])
  expect trades([(0, 0), (1, -1)], quotes, :no_short_shares, 3)
    == [calls(-1, 40), puts(1, 40), shares(97), cash(-4000)]
}

test "the match for several lots is the one that a search finds" (puzzle: Puzzle) {
  (limit, count) = (each(ShareLimit.all), each(2, 3))
  expect traded(puzzle.drawing(), quotes_for(puzzle), limit, count)
    == puzzle.solve_lots(limit, count)
}

// Compares all that the command prints with the slow models, on generated files.
import server/scenarios { CommandResult, run_command, write_file }
import /src/drawing { Drawing }
import /src/main { choosing_flags, with_tool }
import /src/model {
  Market, final_slope, model_beyond_limit, model_comparison, model_dollars, model_heading,
  model_lot, model_lots_line, model_risk, model_table, model_unlisted, payoffs_to, scaled_payoffs,
}
import /src/position { Asset, Holding, Kind }
import /src/samples { Count, Sample, Sketch, cash, holdings, options, shares }
import /src/search { Listing, Puzzle }
import /src/share_limit { ShareLimit }
import ./csv_files { drawing_file, positions_file, quotes_file }
import ./printed { plain_cost, read_trades, trade_table }

// Runs compare with and without quotes. Contracts cover 2 shares, and no strike is above `top`.
fn check_comparison(positions: [List<Holding>], top: Int, market: Market) {
  contracts = List
    .filled_by(top + 1, strike => strike)
    .flat_map(strike => Kind.all.map(kind => options(kind, 1, strike, 2).asset))
  with_tool(() => {
    write_file("held", positions_file(positions))
    write_file("market", quotes_file(market, contracts))
    expect run_command("compare held --contract-size 2")
      == CommandResult { stdout: model_comparison(positions, top, none) }
    expect run_command("compare held market --contract-size 2")
      == CommandResult { stdout: model_comparison(positions, top, market) }
  })
}

// Each position is one of three bases and a little cash, so many are twins or differ only by cash.
type Base = Int where 0 <= it <= 2

test "compare prints what the slow model does" (
  bases: [List<Sample>; 3],
  first: (Base, Count),
  rest: List<(Base, Count)>,
  market: Market,
) with scenarios {
  positions = ([first] + rest).map(((base, cents)) => holdings(bases[base]) + [cash(cents)])
  check_comparison(positions, 6, market)
}

test "a saw breaks even on each side of every tooth" with scenarios {
  // Its teeth are 21 cents high, and only its shares cost anything.
  var saw: List<Holding> = [shares(3)], market = Market { pairs: [(0, 0); 7] }
  for corner in 1..=20 {
    saw.push(options(:call, if corner % 2 == 1 { -3 } else { 3 }, corner * 7, 2))
  }

  market.pairs[0] = (each(0, 1, 5), each(0, 2))
  check_comparison([saw], 140, market)
}

fn lots_option(lot_count: Int?) -> Text {
  if lot_count is some(count) { "--lots {count}" } else { "" }
}

// What build has to print around the trades that it printed, which the caller checks.
fn match_report(run: CommandResult, lot: Int, lot_count: Int?, size: Int, payoffs: [Int]) -> Text {
  trades = read_trades(run, size)
  model_heading(lot, lot_count, size)
    + "{trade_table(run)}\n\n{model_table(payoffs)}\n"
    + model_risk(trades.map(trade => trade.0), payoffs, trades.sum(trade => trade.1))
}

// The model leaves the choice of calls or puts open, so the trades are read back and tried.
fn check_build(
  run: CommandResult,
  drawing: Drawing,
  listed: [Asset],
  size: Int,
  lot_count: Int?,
  market: Market,
) {
  top = drawing.points[drawing.points.size - 1].price
  lot = model_lot(drawing, size, top).0 * (lot_count else 1)
  payoffs = scaled_payoffs(drawing, lot, top) else panic("one lot is whole")
  expect run.stdout.contains("unlimited") == (final_slope(payoffs) < 0)
  if model_unlisted(payoffs, listed) is some(stdout) {
    expect run == CommandResult { exit_code: 1, stdout }
    return
  }

  trades = read_trades(run, size)
  expect payoffs_to(trades.map(trade => trade.0), top) == payoffs
  for (holding, cost) in trades {
    expect holding.asset is not :option(_) or listed.has(holding.asset)
    expect cost == market.cost(holding)
  }

  expect run == CommandResult { stdout: match_report(run, lot, lot_count, size, payoffs) }
}

// The listings are for each point of the drawing, in turn.
test "build prints what the slow model does" (
  sketch: Sketch,
  listings: List<Listing>,
  market: Market,
) with scenarios {
  size = each(1, 6, 100)
  lot_count: Int? = each(none, 2, 1_000_000)
  drawing = sketch.drawing()
  var listed = List<Asset>()
  for at, point in drawing.points {
    listing = listings.get(at) else Listing.both
    if listing is :both | :call { listed.push(options(:call, 1, point.price, size).asset) }
    if listing is :both | :put { listed.push(options(:put, 1, point.price, size).asset) }
  }

  with_tool(() => {
    write_file("drawn", drawing_file(drawing))
    write_file("market", quotes_file(market, listed))
    run = run_command("build drawn market --contract-size {size} {lots_option(lot_count)}")
    check_build(run, drawing, listed, size, lot_count, market)
  })
}

fn check_cheapest(
  run: CommandResult,
  plain_run: CommandResult,
  puzzle: Puzzle,
  limit: ShareLimit,
  lot_count: Int?,
) {
  (drawing, top) = (puzzle.drawing(), puzzle.top())
  solution = if lot_count is some(count) {
    puzzle.solve_lots(limit, count)
  } else {
    puzzle.solve(limit)
  }

  (lot, best) = solution else {
    stdout = model_beyond_limit(model_lot(drawing, puzzle.size, top).1, limit)
    expect run
      == if plain_run.exit_code == 0 { CommandResult { exit_code: 1, stdout } } else { plain_run }
    return
  }

  trades = read_trades(run, puzzle.size)
  expect trades == best.map(holding => (holding, puzzle.market.cost(holding)))

  (_, one_lot) = puzzle.solve(limit) else panic("several lots have a match")
  expect run == CommandResult {
    stdout: match_report(run, lot, lot_count, puzzle.size, payoffs_to(best, top))
      + "The plain match costs {model_dollars(plain_cost(plain_run, lot))} for this lot.\n"
      + model_lots_line(best, one_lot, lot_count else 1, puzzle.market),
  }
}

test "build with any of its options prints what a search finds" (puzzle: Puzzle) with scenarios {
  (flags, limit) = each(
    ("--cheapest", ShareLimit.any_shares),
    ("--no-short-shares", :no_short_shares),
    ("--no-shares", :no_shares),
    ("--no-shares --no-short-shares --cheapest", :no_shares),
  )
  lot_count: Int? = each(none, 4)
  with_tool(() => {
    write_file("drawn", drawing_file(puzzle.drawing()))
    write_file("market", quotes_file(puzzle.market, puzzle.listed()))
    command = "build drawn market --contract-size {puzzle.size}"
    run = run_command("{command} {flags} {lots_option(lot_count)}")
    check_cheapest(run, run_command(command), puzzle, limit, lot_count)
  })
}

test "the trades for several lots are those for one, multiplied, or else the answer says not" (
  puzzle: Puzzle,
) with scenarios {
  flag = each([""] + choosing_flags)
  with_tool(() => {
    write_file("drawn", drawing_file(puzzle.drawing()))
    write_file("market", quotes_file(puzzle.market, puzzle.listed()))
    command = "build drawn market --contract-size {puzzle.size} {flag}"
    one = run_command(command)
    for lot_count in [1, 3, 1_000_000] {
      many = run_command("{command} --lots {lot_count}")
      if one.exit_code != 0 {
        expect many == one
        continue
      }

      line = model_lots_line(
        read_trades(many, puzzle.size).map(trade => trade.0),
        read_trades(one, puzzle.size).map(trade => trade.0),
        lot_count,
        puzzle.market,
      )
      expect many.stdout.ends_with(line) and many.stdout.contains("aren't") == not line.is_empty()
    }
  })
}

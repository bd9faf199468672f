// A slow model of the cheapest match, which tries each mix of calls and puts at each strike. It
// shares no code with the program.
import ./drawing { Drawing }
import ./model { Market, scaled_payoffs, slope_changes }
import ./position { Asset, Holding, Kind }
import ./samples { Count, cash, drawn, model_payoff, options, shares }
import ./share_limit { ShareLimit }

// What the quotes list at a strike.
pub type Listing = both | call | put | neither

type Turn = Int where -2 <= it <= 2
type Rise = Int where -9 <= it <= 9
type Small = Int where 1 <= it <= 4

// A drawing and its quotes, small enough to search. It has five strikes, of which the first is 0,
// and each turn is the bend at one of the others. They list both kinds, unless `listings` says not.
pub data Puzzle {
  size: Small,
  is_stretched: Bool,
  start: Count,
  first_rise: Rise,
  turns: [Turn; 4],
  at_zero: Listing?,
  listings: List<Listing>,
  market: Market,
}

fn Puzzle.width(self) -> Int {
  if @is_stretched { 2 } else { 1 }
}

pub fn Puzzle.top(self) -> Int { 5 * @width() }

pub fn Puzzle.drawing(self) -> Drawing {
  var rise: Int = @first_rise
  var points: List<(Int, Int)> = [(0, @start), (@width(), @start + rise)]
  for turn in @turns {
    rise += turn * @size
    (price, payoff) = points[points.size - 1]
    points.push((price + @width(), payoff + rise))
  }

  drawn(points)
}

pub fn Puzzle.listed(self) -> List<Asset> {
  var listed = List<Asset>()
  for at in 0..5 {
    listing = if at == 0 {
      @at_zero else Listing.neither
    } else {
      @listings.get(at - 1) else Listing.both
    }

    if listing is :both | :call { listed.push(options(:call, 1, at * @width(), @size).asset) }
    if listing is :both | :put { listed.push(options(:put, 1, at * @width(), @size).asset) }
  }

  listed
}

// The calls and puts at each strike so far, and their cost less what they pay at a price of 0.
data Mix { calls: List<Int>, puts: List<Int>, contracts: Int, cost: Int }

// Ranks by the fewest contracts, the lowest cost, the fewest shares, and then fewer calls at the
// lowest strike that differs.
fn Mix.rank(self, share_count: Int, market: Market) -> (Int, Int, Int, List<Int>) {
  cost = @cost + market.cost(shares(share_count))
  (@contracts, cost, share_count.abs(), @calls.map(count => count.abs()))
}

// Returns each way to change the slope by `change` at the strike, with up to `reach` calls. Any
// calls will do at a strike of 0, where the payoff has no slope to change.
fn Puzzle.ways(self, strike: Int, change: Int, reach: Int) -> List<(Holding, Holding)> {
  listed = @listed()
  var ways = List<(Holding, Holding)>()
  for count in -reach..=reach {
    calls = options(:call, count, strike, @size)
    puts = options(:put, if strike == 0 { 0 } else { change / @size - count }, strike, @size)
    if [calls, puts].all(each => each.quantity.is_zero() or listed.has(each.asset)) {
      ways.push((calls, puts))
    }
  }

  ways
}

// Mixes that need the same shares can be finished in the same ways, so only the best of them is
// kept.
fn Puzzle.best_mixes(self, payoffs: [Int]) -> Map<Int, Mix> {
  slopes = List.filled_by(payoffs.size - 1, price => payoffs[price + 1] - payoffs[price])
  changes = List.filled_by(slopes.size, price => slopes[price] - slopes[max(price - 1, 0)])
  reach = (slopes[0].abs() + changes.sum(change => change.abs())) / @size + 2
  var best = Map.of_pairs([(slopes[0], Mix { calls: [], puts: [], contracts: 0, cost: 0 })])
  for strike in 0..@top() {
    var next = Map<Int, Mix>()
    for (calls, puts) in @ways(strike, changes[strike], reach) {
      at_zero = model_payoff([calls, puts], 0)
      slope = model_payoff([calls, puts], 1) - at_zero
      cost = @market.cost(calls) + @market.cost(puts) - at_zero
      (call_count, put_count) = (samples.small(calls.quantity), samples.small(puts.quantity))
      for needed, mix in best {
        longer = Mix {
          calls: mix.calls + [call_count],
          puts: mix.puts + [put_count],
          contracts: mix.contracts + call_count.abs() + put_count.abs(),
          cost: mix.cost + cost,
        }

        if next.get(needed - slope) is some(rival)
            and rival.rank(0, @market) <= longer.rank(0, @market) {
          continue
        }

        next[needed - slope] = longer
      }
    }

    best = next
  }

  best
}

table is_allowed(share_count: Int, limit: ShareLimit) -> Bool {
  _   | :any_shares      => true
  0.. | :no_short_shares => true
  0   | :no_shares       => true
  _   | _                => false
}

// Returns the trades in the order that they're listed, or none if none keep the limit.
fn Puzzle.best_trades(self, payoffs: [Int], limit: ShareLimit) -> List<Holding>? {
  mixes = @best_mixes(payoffs).entry_list().filter(entry => is_allowed(entry.key, limit))
  best = try mixes.min_by(entry => entry.value.rank(entry.key, @market))
  var position = List<Holding>()
  for strike in 0..@top() {
    position.push(options(:call, best.value.calls[strike], strike, @size))
    position.push(options(:put, best.value.puts[strike], strike, @size))
  }

  position += [shares(best.key), cash(payoffs[0] - model_payoff(position, 0))]
  position.filter(holding => not holding.quantity.is_zero())
}

// Counts up to the first lot that has a match within the limit. Every slope is whole contracts well
// before it gives up.
pub fn Puzzle.solve(self, limit: ShareLimit) -> (Int, List<Holding>)? {
  for lot in 1..=4 * @size {
    payoffs = scaled_payoffs(@drawing(), lot, @top()) else continue
    if slope_changes(payoffs).any(((_, change)) => change % @size != 0) { continue }
    if @best_trades(payoffs, limit) is some(trades) { return (lot, trades) }
  }

  none
}

fn Puzzle.contracts_and_cost(self, trades: [Holding]) -> (Int, Int) {
  contracts = trades.filter(holding => holding.asset is :option(_))
  (
    contracts.sum(holding => samples.small(holding.quantity).abs()),
    trades.sum(holding => @market.cost(holding)),
  )
}

// Returns the lot traded and its trades. They're the smallest lot's times `lot_count`, unless the
// search finds fewer contracts, or as many for less.
pub fn Puzzle.solve_lots(self, limit: ShareLimit, lot_count: Int) -> (Int, List<Holding>)? {
  (smallest, one_lot) = try @solve(limit)
  multiplied =
    one_lot.map(holding => Holding { ..holding, quantity: holding.quantity.mul_int(lot_count) })
  payoffs = scaled_payoffs(@drawing(), smallest * lot_count, @top()) else panic("one lot is whole")
  best = @best_trades(payoffs, limit) else panic("the multiplied trades keep the limit")
  is_beaten = @contracts_and_cost(best) < @contracts_and_cost(multiplied)
  (smallest * lot_count, if is_beaten { best } else { multiplied })
}

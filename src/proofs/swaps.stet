// Why making the swaps in order leaves a draft settled.
part of swaps

spec fn Swaps.is_right(self, quotes: Quotes) -> Bool {
  opaque
  (fewest, room, shares) = (@fewest_puts.value(), @room.value(), @bend.shares.value())
  has_call = quotes.options.has((:call, @bend.price))
  has_put = quotes.options.has((:put, @bend.price))
  size = quotes.contract_size
  divides(size, shares)
    and if has_call and has_put {
      room >= 0
        and room * size == shares.abs()
        and fewest == (if shares < 0 { -room } else { 0 })
        and @saving == saving_at(@bend.price, shares < 0, quotes)
    } else if has_call {
      room == 0 and fewest == 0
    } else {
      has_put and room == 0 and fewest * size == shares
    }
}

proof fn part_suits(
  holding: Holding,
  swaps: Swaps,
  count: Int,
  low: Int,
  high: Int,
  bends: [Bend],
  quotes: Quotes,
) {
  require swaps.is_right(quotes), 0 <= count <= swaps.room.value(), swaps.bend.price > 0
  require bends_down(bends, swaps.bend.price) == (swaps.bend.shares.value() < 0)
  require count == 0 or high <= swaps.saving, count == swaps.room.value() or swaps.saving <= low
  require is_part_of(holding, swaps.bend, swaps.fewest_puts.value() + count, quotes)

  claim quotes.lists(holding.asset) and suits(holding, low, high, bends, quotes)
}

// `next_block` has three prices: for a block that's all short, for one that's all held, and
// between.
proof fn block_prices(blocks: Int, odd_shares: Int, limit: ShareLimit, quotes: Quotes) {
  spec size = quotes.contract_size

  require 0 <= odd_shares < size

  claim next_block(blocks * size + odd_shares, limit, quotes)
    == if limit is not :any_shares and blocks < 0 {
      -far()
    } else if limit is :no_shares {
      far()
    } else if blocks < -1 {
      size * quotes.share.bid
    } else if blocks == -1 {
      (size - odd_shares) * quotes.share.bid + odd_shares * quotes.share.ask
    } else {
      size * quotes.share.ask
    }

  claim size * quotes.share.bid
    <= (size - odd_shares) * quotes.share.bid + odd_shares * quotes.share.ask
    <= size * quotes.share.ask
}

spec fn fewest_shares(ordered: [Swaps], size: Int) -> Int {
  ordered.sum(swaps => swaps.fewest_puts.value() * size)
}

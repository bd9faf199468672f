// Chooses how much of each bend to make from calls, and how much from puts.
//
// A bend takes the fewest contracts when its calls and puts are all bought or all sold. Among those
// mixes, a swap is one more put and one less call, and it takes a block of shares with it: as many
// as a contract covers. So every bend starts with its fewest puts, and the swaps that save the most
// are made first, for as long as they save more than their shares cost, or a limit needs them.
part proofs/swaps

import big { Integer }
import ./division { divide_exactly, divides }
import ./draft { Draft, is_part_of }
import ./line { Bend, Line, bends_pay, have_own_prices }
import ./matching { has_strike }
import ./money { FinalPrice }
import ./position { Holding }
import ./proofs/margins {
  BlockPrice, bends_down, blocks_get_dearer, far, is_settled, next_block, saving_at, suits,
}
import ./quotes { Quotes }
import ./share_limit { ShareLimit }

type Saving = i128 where it > i128.min_value()

// The bend has at least `fewest_puts`, and `room` for more. Each of those saves `saving` cents,
// before its shares are paid for.
data Swaps { bend: Bend, fewest_puts: Integer, room: Integer, saving: Saving }

// If no mix keeps the limit, this returns the one that comes closest.
pub fn cheapest_draft(first_line: Line, bends: [Bend], limit: ShareLimit, quotes: Quotes) -> Draft {
  proved require have_own_prices(bends), every bend in bends { has_strike(quotes, bend.price) }
  proved require every bend in bends { divides(quotes.contract_size, bend.shares.value()) }

  claim every price: FinalPrice {
    result.pays(price) == first_line.pays(price) + bends_pay(bends, price)
  }

  claim quotes.lists_options(result.options)
  claim if divides(quotes.contract_size, first_line.shares.value()) {
    divides(quotes.contract_size, result.line.shares.value())
  }

  claim any block: BlockPrice { is_settled(result, block, bends, limit, quotes) }

  size = quotes.contract_size
  ordered = in_order(bends, quotes)

  // These are the shares that the match would have if no more swaps were made.
  var shares = first_line.shares
  for at, swaps in ordered {
    invariant shares.value() == first_line.shares.value() + fewest_shares(ordered[..at], size)

    shares = shares.add(swaps.fewest_puts.mul_int(size))
  }

  // No swap that was passed over saves more than `low`, and none that was made less than `high`.
  spec var low = -far()
  spec var high = far()
  var draft = Draft { options: [], line: first_line }
  for at, swaps in ordered {
    invariant every price: FinalPrice {
      draft.pays(price) == first_line.pays(price) + ordered[..at].sum(done => done.bend.pays(price))
    }

    invariant quotes.lists_options(draft.options)

    invariant shares.value()
      == draft.line.shares.value()
        + fewest_shares(ordered, size)
        - fewest_shares(ordered[..at], size)
    invariant low <= high and every later in ordered[at..] { later.saving <= high }
    invariant next_block(shares.value() - size, limit, quotes) <= high
    invariant low <= next_block(shares.value(), limit, quotes)
    invariant every holding in draft.options { suits(holding, low, high, bends, quotes) }

    count = count_swaps(swaps, shares, limit, quotes)
    spec after = shares.value() + count.value() * size
    proof blocks_get_dearer(shares.value(), after, limit, quotes)
    prove if count.value() > 0 { low <= swaps.saving } by {
      blocks_get_dearer(shares.value(), after - size, limit, quotes)
    }

    spec high = if count.value() > 0 { swaps.saving } else { high }
    spec low = if count.value() < swaps.room.value() { max(low, swaps.saving) } else { low }
    puts = swaps.fewest_puts.add(count)
    prove every holding: Holding {
      if is_part_of(holding, swaps.bend, puts.value(), quotes) {
        quotes.lists(holding.asset) and suits(holding, low, high, bends, quotes)
      }
    } by {
      part_suits(holding, swaps, count.value(), low, high, bends, quotes)
    }

    draft.add_bend(swaps.bend, puts, quotes)
    shares = shares.add(count.mul_int(size))
  }

  proof blocks_get_dearer(shares.value() - size, shares.value(), limit, quotes)
  spec block = BlockPrice { cents: max(low, next_block(shares.value() - size, limit, quotes)) }
  prove is_settled(draft, block, bends, limit, quotes)
  draft
}

// Returns each bend's swaps, with those that save the most first.
fn in_order(bends: [Bend], quotes: Quotes) -> List<Swaps> {
  proved require have_own_prices(bends), every bend in bends { has_strike(quotes, bend.price) }
  proved require every bend in bends { divides(quotes.contract_size, bend.shares.value()) }

  claim every price: FinalPrice {
    result.sum(swaps => swaps.bend.pays(price)) == bends_pay(bends, price)
  }

  claim every swaps in result {
    swaps.is_right(quotes)
      and swaps.bend.price > 0
      and bends_down(bends, swaps.bend.price) == (swaps.bend.shares.value() < 0)
  }

  claim every j in 0..result.size {
    every i in 0..j { result[j].saving <= result[i].saving }
  }

  bends.map(bend => swaps_at(bend, quotes)).sorted_by(swaps => swap_order(swaps))
}

fn swaps_at(bend: Bend, quotes: Quotes) -> Swaps {
  proved require has_strike(quotes, bend.price), divides(quotes.contract_size, bend.shares.value())

  claim result.bend == bend and result.is_right(quotes)

  contracts = divide_exactly(bend.shares, Integer.from_int(quotes.contract_size))
  zero = Integer.from_int(0)
  call = quotes.options.get((:call, bend.price))
    else return Swaps { bend, fewest_puts: contracts, room: zero, saving: 0 }
  put = quotes.options.get((:put, bend.price))
    else return Swaps { bend, fewest_puts: zero, room: zero, saving: 0 }

  is_sold = contracts.sign() < 0
  premium = if is_sold { call.bid - put.bid } else { call.ask - put.ask }
  prove is_sold == (bend.shares.value() < 0)
  prove saving_at(bend.price, is_sold, quotes) == (premium + bend.price) * quotes.contract_size
  Swaps {
    bend,
    fewest_puts: if is_sold { contracts } else { zero },
    room: contracts.abs(),
    saving: (i128(premium) + bend.price) * quotes.contract_size,
  }
}

// Ties go to fewer calls at the lowest strike. So of swaps that save the same, those that drop a
// call come first, from the lowest strike up, and then those that add one, from the highest down.
fn swap_order(swaps: Swaps) -> (i128, Bool, Int) {
  strike = swaps.bend.price
  (-swaps.saving, swaps.adds_calls(), if swaps.adds_calls() { -strike } else { strike })
}

// A swap trades a sold put for a sold call, or else a bought call for a bought put.
fn Swaps.adds_calls(self) -> Bool { @bend.shares.sign() < 0 }

// Returns how many of the swaps to make, if the match would have `shares` without them.
fn count_swaps(swaps: Swaps, shares: Integer, limit: ShareLimit, quotes: Quotes) -> Integer {
  proved require swaps.room.value() >= 0

  claim 0 <= result.value() <= swaps.room.value()

  // The last swap that's made is worth its block, and the first that isn't made is worth no more.
  spec after = shares.value() + result.value() * quotes.contract_size
  claim result.value() == 0
    or next_block(after - quotes.contract_size, limit, quotes) <= swaps.saving
  claim result.value() == swaps.room.value() or swaps.saving <= next_block(after, limit, quotes)

  size = i128(quotes.contract_size)
  (blocks, odd_shares) = quotes.in_blocks(shares)

  // This many would leave no shares short.
  to_cover = blocks.neg()
  wanted = if limit is :no_shares {
    to_cover
  } else if swaps.saving > size * quotes.share.ask {
    swaps.room
  } else if limit is :no_short_shares {
    to_cover
  } else if swaps.saving < size * quotes.share.bid {
    Integer.from_int(0)
  } else if covers_last_block(swaps, odd_shares, quotes) {
    to_cover
  } else {
    to_cover.sub_int(1)
  }

  count = if wanted.sign() < 0 {
    Integer.from_int(0)
  } else if wanted.compare(swaps.room) < 0 {
    wanted
  } else {
    swaps.room
  }

  proof block_prices(blocks.value() + count.value() - 1, odd_shares, limit, quotes)
  proof block_prices(blocks.value() + count.value(), odd_shares, limit, quotes)
  count
}

// Whether to make the swap that ends a short sale, and buys `odd_shares` with the rest of its
// block. That goes by the cost, then by the number of shares, and then by the number of calls.
fn covers_last_block(swaps: Swaps, odd_shares: Int, quotes: Quotes) -> Bool {
  require 0 <= odd_shares < quotes.contract_size

  short = quotes.contract_size - odd_shares
  cost = i128(short) * quotes.share.bid + i128(odd_shares) * quotes.share.ask
  if cost != swaps.saving { return cost < swaps.saving }
  if odd_shares != short { return odd_shares < short }
  not swaps.adds_calls()
}

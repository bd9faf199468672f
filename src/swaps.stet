// Chooses how much of each bend to make from calls, and how much from puts.
//
// A bend takes the fewest contracts when its calls and puts are all bought or all sold. Among those
// mixes, a swap is one more put and one less call, and it takes a block of shares with it: as many
// as a contract covers. So every bend starts with its fewest puts, and the swaps that save the most
// are made first, for as long as they save more than their shares cost, or a limit needs them.
import big { Integer }
import ./division { divide_exactly, divides }
import ./draft { Draft, is_part_of }
import ./line { Bend, Line, bends_pay }
import ./matching { has_strike }
import ./money { FinalPrice }
import ./position { Holding }
import ./quotes { Quotes }
import ./share_limit { ShareLimit }

type Saving = i128 where it > i128.min_value()

// The bend has at least `fewest_puts`, and `room` for more. Each of those saves `saving` cents,
// before its shares are paid for.
data Swaps { bend: Bend, fewest_puts: Integer, room: Integer, saving: Saving }

// If no mix keeps the limit, this returns the one that comes closest.
pub fn cheapest_draft(first_line: Line, bends: [Bend], limit: ShareLimit, quotes: Quotes) -> Draft {
  proved require every bend in bends { has_strike(quotes, bend.price) }
  proved require every bend in bends { divides(quotes.contract_size, bend.shares.value()) }

  claim every price: FinalPrice {
    result.pays(price) == first_line.pays(price) + bends_pay(bends, price)
  }

  claim quotes.lists_options(result.options)
  claim if divides(quotes.contract_size, first_line.shares.value()) {
    divides(quotes.contract_size, result.line.shares.value())
  }

  ordered = bends.map(bend => swaps_at(bend, quotes)).sorted_by(swaps => swap_order(swaps))

  // These are the shares that the match would have if no more swaps were made.
  var shares = first_line.shares
  for swaps in ordered {
    shares = shares.add(swaps.fewest_puts.mul_int(quotes.contract_size))
  }

  var draft = Draft { options: [], line: first_line }
  for at, swaps in ordered {
    invariant every price: FinalPrice {
      draft.pays(price) == first_line.pays(price) + ordered[..at].sum(done => done.bend.pays(price))
    }

    invariant quotes.lists_options(draft.options)
    invariant if divides(quotes.contract_size, first_line.shares.value()) {
      divides(quotes.contract_size, draft.line.shares.value())
    }

    count = count_swaps(swaps, shares, limit, quotes)
    puts = swaps.fewest_puts.add(count)
    prove every holding: Holding {
      if is_part_of(holding, swaps.bend, puts.value(), quotes) { quotes.lists(holding.asset) }
    }

    draft.add_bend(swaps.bend, puts, quotes)
    shares = shares.add(count.mul_int(quotes.contract_size))
  }

  draft
}

spec fn Swaps.is_right(self, quotes: Quotes) -> Bool {
  (fewest, room, shares) = (@fewest_puts.value(), @room.value(), @bend.shares.value())
  has_call = quotes.options.has((:call, @bend.price))
  has_put = quotes.options.has((:put, @bend.price))
  size = quotes.contract_size
  divides(size, shares)
    and if has_call and has_put {
      room >= 0 and room * size == shares.abs() and fewest == if shares < 0 { -room } else { 0 }
    } else if has_call {
      room == 0 and fewest == 0
    } else {
      has_put and room == 0 and fewest * size == shares
    }
}

fn swaps_at(bend: Bend, quotes: Quotes) -> Swaps {
  proved require has_strike(quotes, bend.price), divides(quotes.contract_size, bend.shares.value())

  claim result.bend == bend and result.is_right(quotes)

  contracts = divide_exactly(bend.shares, Integer.from_int(quotes.contract_size))
  zero = Integer.from_int(0)
  call = quotes.options.get((:call, bend.price))
    else return Swaps { bend, fewest_puts: contracts, room: zero, saving: 0 }
  put = quotes.options.get((:put, bend.price))
    else return Swaps { bend, fewest_puts: zero, room: zero, saving: 0 }

  is_sold = contracts.sign() < 0
  premium = if is_sold { call.bid - put.bid } else { call.ask - put.ask }
  Swaps {
    bend,
    fewest_puts: if is_sold { contracts } else { zero },
    room: contracts.abs(),
    saving: (i128(premium) + bend.price) * quotes.contract_size,
  }
}

// Ties go to fewer calls at the lowest strike. So of swaps that save the same, those that drop a
// call come first, from the lowest strike up, and then those that add one, from the highest down.
fn swap_order(swaps: Swaps) -> (i128, Bool, Int) {
  strike = swaps.bend.price
  (-swaps.saving, swaps.adds_calls(), if swaps.adds_calls() { -strike } else { strike })
}

// A swap trades a sold put for a sold call, or else a bought call for a bought put.
fn Swaps.adds_calls(self) -> Bool { @bend.shares.sign() < 0 }

// Returns how many of the swaps to make, if the match would have `shares` without them.
fn count_swaps(swaps: Swaps, shares: Integer, limit: ShareLimit, quotes: Quotes) -> Integer {
  proved require swaps.room.value() >= 0

  claim 0 <= result.value() <= swaps.room.value()

  size = i128(quotes.contract_size)
  (blocks, odd_shares) = quotes.in_blocks(shares)

  // This many would leave no shares short.
  to_cover = blocks.neg()
  wanted = if limit is :no_shares {
    to_cover
  } else if swaps.saving > size * quotes.share.ask {
    swaps.room
  } else if limit is :no_short_shares {
    to_cover
  } else if swaps.saving < size * quotes.share.bid {
    Integer.from_int(0)
  } else if covers_last_block(swaps, odd_shares, quotes) {
    to_cover
  } else {
    to_cover.sub_int(1)
  }

  if wanted.sign() < 0 { return Integer.from_int(0) }
  if wanted.compare(swaps.room) < 0 { wanted } else { swaps.room }
}

// Whether to make the swap that ends a short sale, and buys `odd_shares` with the rest of its
// block. That goes by the cost, then by the number of shares, and then by the number of calls.
fn covers_last_block(swaps: Swaps, odd_shares: Int, quotes: Quotes) -> Bool {
  require 0 <= odd_shares < quotes.contract_size

  short = quotes.contract_size - odd_shares
  cost = i128(short) * quotes.share.bid + i128(odd_shares) * quotes.share.ask
  if cost != swaps.saving { return cost < swaps.saving }
  if odd_shares != short { return odd_shares < short }
  not swaps.adds_calls()
}

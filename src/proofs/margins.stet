// What it means that no swap, and no pair of swaps, would make a draft cheaper.
//
// There's then a price for a block of shares that parts the swaps that were made, which save at
// least that, from those that weren't, which save no more. And at that price, the draft would
// neither buy another block nor sell one.
import /src/draft { Draft }
import /src/line { Bend }
import /src/money { Price }
import /src/position { Holding, Kind }
import /src/quotes { Quotes }
import /src/share_limit { ShareLimit }

// No swap saves this much, and no block of shares costs it.
pub spec fn far() -> Int { 1 << 127 }

// What a contract is sold or bought for.
pub spec fn premium(kind: Kind, strike: Price, is_sold: Bool, quotes: Quotes) -> Int {
  opaque

  claim 0 <= result < 1 << 126

  quote = quotes.options.get((kind, strike)) else return 0
  quotes.contract_size * if is_sold { quote.bid } else { quote.ask }
}

// What a block of shares costs at the strike.
pub spec fn strike_cash(strike: Price, quotes: Quotes) -> Int {
  opaque

  claim 0 <= result < 1 << 126 and if strike == 0 { result == 0 }

  quotes.contract_size * strike
}

pub spec fn saving_at(strike: Price, is_sold: Bool, quotes: Quotes) -> Int {
  premium(:call, strike, is_sold, quotes)
    - premium(:put, strike, is_sold, quotes)
    + strike_cash(strike, quotes)
}

pub spec fn share_cost(shares: Int, quotes: Quotes) -> Int {
  opaque
  shares * if shares < 0 { quotes.share.bid } else { quotes.share.ask }
}

// What one more block costs someone who has these shares. It's worth any price if the limit calls
// for it, and none if the limit rules it out.
pub spec fn next_block(shares: Int, limit: ShareLimit, quotes: Quotes) -> Int {
  opaque

  claim -far() <= result <= far()

  if limit is not :any_shares and shares < 0 { return -far() }
  if limit is :no_shares { return far() }
  covered = min(max(-shares, 0), quotes.contract_size)
  covered * quotes.share.bid + (quotes.contract_size - covered) * quotes.share.ask
}

pub proof fn blocks_get_dearer(fewer: Int, more: Int, limit: ShareLimit, quotes: Quotes) {
  require fewer <= more

  claim next_block(fewer, limit, quotes) <= next_block(more, limit, quotes)
}

pub spec fn bends_down(bends: [Bend], strike: Price) -> Bool {
  opaque
  any bend in bends { bend.price == strike and bend.shares.value() < 0 }
}

// Whether the option goes the way of its bend, and is the better kind for it at any price of a
// block from `low` to `high`.
pub spec fn suits(holding: Holding, low: Int, high: Int, bends: [Bend], quotes: Quotes) -> Bool {
  :option(contract) = holding.asset else return false
  (strike, is_sold) = (contract.strike, holding.quantity.value() < 0)
  saving = saving_at(strike, is_sold, quotes)
  is_swapped = (contract.kind is :put) != is_sold
  holding.quantity.value() != 0
    and strike > 0
    and is_sold == bends_down(bends, strike)
    and if quotes.options.has((:call, strike)) and quotes.options.has((:put, strike)) {
      if is_swapped { high <= saving } else { saving <= low }
    }
}

pub spec data BlockPrice { cents: Int }

pub spec fn is_settled(
  draft: Draft,
  block: BlockPrice,
  bends: [Bend],
  limit: ShareLimit,
  quotes: Quotes,
) -> Bool {
  opaque
  shares = draft.line.shares.value()
  next_block(shares - quotes.contract_size, limit, quotes)
      <= block.cents
      <= next_block(shares, limit, quotes)
    and every holding in draft.options { suits(holding, block.cents, block.cents, bends, quotes) }
}

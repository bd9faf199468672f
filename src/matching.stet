// Builds a drawn payoff from cash, shares and listed contracts.
import big { Integer }
import ./division { divide_exactly, divides }
import ./draft { Draft }
import ./drawing { Drawing, is_ascending }
import ./line { Bend, Line, bends_pay }
import ./money { FinalPrice, Price }
import ./outcome { Match, Outcome }
import ./position { Holding, Kind, pays }
import ./quotes { Quotes }
import ./whole_lot { is_whole_lot, scale, smallest_lot }

// Finds the plain match, for the smallest whole lot.
pub fn find_match(drawing: Drawing, quotes: Quotes) -> Outcome {
  claim result is not :beyond_limit(_)
  claim if result is :matched(found) { found.plain_cost is none and found.several_lots is none }

  // A match pays the lot times the drawing at every final price, and all of it can be traded.
  claim if result is :matched(found) {
    found.smallest_lot.value() >= 1
      and drawing.is_matched_by(found.position, found.smallest_lot.value())
      and quotes.lists_all(found.position)
  }

  // No smaller lot can be matched, by any position at all that the quotes list.
  claim if result is :matched(found) {
    every lot: Integer {
      every other: List<Holding> {
        if 1 <= lot.value() < found.smallest_lot.value() and quotes.lists_all(other) {
          not drawing.is_matched_by(other, lot.value())
        }
      }
    }
  }

  // The lots that need only whole shares and contracts are just the multiples of the smallest.
  claim if result is :matched(found) {
    every lot: Integer {
      is_whole_lot(drawing, lot.value(), quotes.contract_size)
        == divides(found.smallest_lot.value(), lot.value())
    }
  }

  // Every bend that has no contract is named, and there's no other reason to refuse.
  claim every price: Price {
    (drawing.bends_at(price) and not has_strike(quotes, price))
      == (result is :unlisted(prices) and prices.has(price))
  }

  // They're named from the lowest up, and once each.
  claim if result is :unlisted(prices) { not prices.is_empty() and is_ascending(prices) }

  // A lot can have as many digits as the drawing has points, so it's only worked out for a match.
  claim if smallest_lot called or scale called { result is :matched(_) }

  unlisted = unlisted_bends(drawing, quotes)
  if not unlisted.is_empty() { return :unlisted(unlisted) }

  smallest = smallest_lot(drawing, quotes.contract_size)
  (line, bends) = scale(drawing, smallest, proof_only(quotes.contract_size))
  :matched(Match { smallest_lot: smallest, position: choose_holdings(line, bends, quotes) })
}

pub fn unlisted_bends(drawing: Drawing, quotes: Quotes) -> List<Price> {
  claim every price: Price {
    result.has(price) == (drawing.bends_at(price) and not has_strike(quotes, price))
  }

  claim is_ascending(result)

  drawing.bend_prices().filter(price => not has_strike(quotes, price))
}

pub fn has_strike(quotes: Quotes, price: Price) -> Bool {
  claim result == (quotes.options.has((:call, price)) or quotes.options.has((:put, price)))

  is_listed(quotes, :call, price) or is_listed(quotes, :put, price)
}

fn is_listed(quotes: Quotes, kind: Kind, strike: Price) -> Bool {
  quotes.lists(quotes.contract(kind, strike))
}

fn choose_holdings(first_line: Line, bends: [Bend], quotes: Quotes) -> List<Holding> {
  proved require every bend in bends { has_strike(quotes, bend.price) }
  proved require every bend in bends { divides(quotes.contract_size, bend.shares.value()) }

  claim every price: FinalPrice {
    pays(result, price) == first_line.pays(price) + bends_pay(bends, price)
  }

  claim quotes.lists_all(result)

  // Strikes with no call come first, so that the free choices can make up for the shares they add.
  ordered = bends.sorted_by(bend => is_listed(quotes, :call, bend.price))
  var draft = Draft { options: [], line: first_line }
  for at, bend in ordered {
    invariant every price: FinalPrice {
      draft.pays(price) == first_line.pays(price) + bends_pay(ordered[..at], price)
    }

    invariant quotes.lists_all(draft.options)

    draft.add_bend(bend, count_puts(bend, draft.line.shares, quotes), quotes)
  }

  draft.into_position()
}

// Returns how many of the bend's contracts are to be puts.
fn count_puts(bend: Bend, shares_held: Integer, quotes: Quotes) -> Integer {
  proved require has_strike(quotes, bend.price), divides(quotes.contract_size, bend.shares.value())

  claim result.value() * quotes.contract_size == bend.shares.value()
    or is_listed(quotes, :call, bend.price)
  claim result.value() == 0 or is_listed(quotes, :put, bend.price)

  size = Integer.from_int(quotes.contract_size)
  contracts = divide_exactly(bend.shares, size)
  if not is_listed(quotes, :call, bend.price) {
    contracts
  } else if not is_listed(quotes, :put, bend.price) {
    Integer.from_int(0)
  } else {
    puts_to_prefer(contracts, shares_held, size)
  }
}

// Any mix of calls and puts makes the same bend. Puts are used as far as they do away with shares,
// which gives the usual forms: a straddle is a call and a put, and not two calls and sold shares.
fn puts_to_prefer(contracts: Integer, shares_held: Integer, size: Integer) -> Integer {
  wanted = shares_held.neg().div_rounded(size, :down) else panic("a contract's size isn't 0")
  if wanted.sign() != contracts.sign() { return Integer.from_int(0) }
  if wanted.abs().compare(contracts.abs()) < 0 { wanted } else { contracts }
}

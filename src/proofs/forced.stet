// Why a match's shares follow from the drawing when nothing can stand in for them.
part of forced

// Any position and any lot, however large.
pub spec data Candidate { position: List<Holding>, lot: Int }

// Whether the candidate matches the drawing, from quotes that list no stand-in.
pub spec fn is_forced(each: Candidate, drawing: Drawing, quotes: Quotes) -> Bool {
  opaque
  each.lot >= 1
    and drawing.is_matched_by(each.position, each.lot)
    and quotes.lists_all(each.position)
    and every strike: Price { not can_stand_in(quotes, strike) }
}

spec fn put_slope(holding: Holding, price: Int) -> Int {
  if holding.asset is :option(contract) and contract.kind is :put and contract.strike > price {
    -holding.quantity.value() * contract.size
  } else {
    0
  }
}

// The slope of the shares and the puts, just above a price. Past every strike, that's the shares.
spec fn without_calls(position: [Holding], price: Int) -> Int {
  net_shares(position) + position.sum(holding => put_slope(holding, price))
}

proof fn calls_start_level(position: [Holding], quotes: Quotes) {
  require quotes.lists_all(position), not can_stand_in(quotes, 0)
  decreases position.size

  claim without_calls(position, 0) == rise_above(position, 0)

  if position.last() is some(last) {
    calls_start_level(position[..position.size - 1], quotes)
    prove shares_in(last) + put_slope(last, 0) == last.pays(exactly(1)) - last.pays(exactly(0))
  }
}

proof fn puts_make_their_bends(position: [Holding], strike: Price, quotes: Quotes) {
  require quotes.lists_all(position), strike >= 1, not can_stand_in(quotes, strike)
  decreases position.size

  claim without_calls(position, strike) - without_calls(position, strike - 1)
    == if quotes.options.has((:put, strike)) {
      rise_above(position, strike) - rise_above(position, strike - 1)
    } else {
      0
    }

  if position.last() is some(last) {
    puts_make_their_bends(position[..position.size - 1], strike, quotes)
    holding_bends_by_contracts(last, quotes.contract_size, strike)
  }
}

// The first and the last whole cent that the segment ending at `end` rises from.
spec fn first_cent(drawing: Drawing, end: Int) -> Int {
  require 1 <= end < drawing.points.size

  if end == 1 { 0 } else { drawing.points[end - 1].price }
}

spec fn last_cent(drawing: Drawing, end: Int) -> Int {
  require 1 <= end < drawing.points.size

  if end == drawing.points.size - 1 { (1 << 63) - 1 } else { drawing.points[end].price - 1 }
}

proof fn rises_along(position: [Holding], drawing: Drawing, lot: Int, end: Int, price: Int) {
  require drawing.is_matched_by(position, lot), 1 <= end < drawing.points.size
  require first_cent(drawing, end) <= price <= last_cent(drawing, end)

  spec a = drawing.points[end - 1]
  spec b = drawing.points[end]
  claim rise_above(position, price) * (b.price - a.price) == lot * (b.payoff - a.payoff)

  prove drawing.is_met(end, lot, exactly(price), pays(position, exactly(price)))
  prove drawing.is_met(end, lot, exactly(price + 1), pays(position, exactly(price + 1)))
}

proof fn stays_straight(each: Candidate, drawing: Drawing, end: Int, price: Price, quotes: Quotes) {
  require is_forced(each, drawing, quotes), 1 <= end < drawing.points.size

  spec position = each.position
  spec first = first_cent(drawing, end)

  require first <= price <= last_cent(drawing, end)
  decreases price

  claim rise_above(position, price) == rise_above(position, first)
  claim without_calls(position, price) == without_calls(position, first)

  if price > first {
    stays_straight(each, drawing, end, price - 1, quotes)
    rises_along(position, drawing, each.lot, end, price - 1)
    rises_along(position, drawing, each.lot, end, price)
    puts_make_their_bends(position, price, quotes)
  }
}

// The part of the position's shares that comes from the segments before the point `at`.
spec fn shares_before(position: [Holding], drawing: Drawing, at: Size, quotes: Quotes) -> Int {
  opaque
  if at == 0 or at >= drawing.points.size { return 0 }
  first = first_cent(drawing, at)
  has_put = at < drawing.points.size - 1 and quotes.options.has((:put, drawing.points[at].price))
  without_calls(position, first) - if has_put { rise_above(position, first) } else { 0 }
}

// Whether the segments from one point to another give any match `part` shares for each unit of its
// lot.
spec fn gives(part: Slope, drawing: Drawing, from: Size, to: Size, quotes: Quotes) -> Bool {
  opaque
  part.width.value() >= 1 and every each: Candidate {
    if is_forced(each, drawing, quotes) {
      (
        shares_before(each.position, drawing, to, quotes)
          - shares_before(each.position, drawing, from, quotes)
      ) * part.width.value() == each.lot * part.rise.value()
    }
  }
}

proof fn one_segment(each: Candidate, drawing: Drawing, from: Size, quotes: Quotes) {
  require is_forced(each, drawing, quotes), from + 1 < drawing.points.size

  spec position = each.position
  spec first = first_cent(drawing, from + 1)
  claim shares_before(position, drawing, from + 1, quotes)
      - shares_before(position, drawing, from, quotes)
    == (counts_slope(drawing, from, quotes) - counts_slope(drawing, from + 1, quotes))
      * rise_above(position, first)

  if from == 0 {
    calls_start_level(position, quotes)
  } else {
    stays_straight(each, drawing, from, first - 1, quotes)
    puts_make_their_bends(position, first, quotes)
  }
}

proof fn segment_gives(part: Slope, drawing: Drawing, from: Size, quotes: Quotes) {
  require from + 1 < drawing.points.size

  spec a = drawing.points[from]
  spec b = drawing.points[from + 1]
  spec times = counts_slope(drawing, from, quotes) - counts_slope(drawing, from + 1, quotes)

  require part.rise.value() == times * (b.payoff - a.payoff)
  require part.width.value() == if times == 0 { 1 } else { b.price - a.price }

  claim gives(part, drawing, from, from + 1, quotes)

  prove every each: Candidate {
    if is_forced(each, drawing, quotes) {
      (
        shares_before(each.position, drawing, from + 1, quotes)
          - shares_before(each.position, drawing, from, quotes)
      ) * part.width.value() == each.lot * part.rise.value()
    }
  } by {
    one_segment(each, drawing, from, quotes)
    rises_along(each.position, drawing, each.lot, from + 1, first_cent(drawing, from + 1))
  }
}

proof fn shares_go_by_sign(
  each: Candidate,
  drawing: Drawing,
  total: Slope,
  limit: ShareLimit,
  quotes: Quotes,
) {
  spec position = each.position
  spec last = drawing.points.size - 1

  require gives(total, drawing, 0, last, quotes), is_forced(each, drawing, quotes)

  claim limit.permits(net_shares(position)) == limit.permits(total.rise.value())

  stays_straight(each, drawing, last, (1 << 63) - 1, quotes)

  // No strike is above this price, so only the shares are left.
  prove without_calls(position, (1 << 63) - 1) == net_shares(position)
  prove shares_before(position, drawing, last, quotes) == net_shares(position)
    and shares_before(position, drawing, 0, quotes) == 0
}

proof fn halves_give(
  sum: Slope,
  a: Slope,
  b: Slope,
  drawing: Drawing,
  from: Size,
  middle: Size,
  to: Size,
  quotes: Quotes,
) {
  require gives(a, drawing, from, middle, quotes), gives(b, drawing, middle, to, quotes)
  require sum.rise.value() == a.rise.value() * b.width.value() + b.rise.value() * a.width.value()
  require sum.width.value() == a.width.value() * b.width.value()

  claim gives(sum, drawing, from, to, quotes)
}

// Finds out whether any match can keep a limit, without working out a lot.
//
// Stand-ins can replace any shares, at some lot. With none listed, each bend has just one kind of
// contract, so every match holds the same shares for each unit of its lot. They're the drawing's
// first slope, and its change of slope at each put.
part proofs/forced

import big { Integer }
import ./drawing { Drawing }
import ./money { Price, exactly }
import ./position { Holding, pays, rise_above }
import ./proofs/alike { holding_bends_by_contracts, net_shares, shares_in }
import ./quotes { Quotes }
import ./share_limit { ShareLimit }
import ./stand_in { can_stand_in, has_stand_in }
import ./whole_lot { Slope, slope }

// If no stand-in is listed, then every match at every lot keeps the limit exactly when `is_kept`.
pub spec fn holds_for_forced(
  is_kept: Bool,
  drawing: Drawing,
  limit: ShareLimit,
  quotes: Quotes,
) -> Bool {
  opaque
  every each: Candidate {
    if is_forced(each, drawing, quotes) { is_kept == limit.permits(net_shares(each.position)) }
  }
}

// This assumes that each bend has a contract.
pub fn can_keep_limit(drawing: Drawing, limit: ShareLimit, quotes: Quotes) -> Bool {
  claim result
    or (limit is not :any_shares and every strike: Price { not can_stand_in(quotes, strike) })

  claim holds_for_forced(result, drawing, limit, quotes)

  if limit is :any_shares or has_stand_in(quotes) { return true }
  total = forced_shares(drawing, 0, drawing.points.size - 1, quotes)
  prove every each: Candidate {
    if is_forced(each, drawing, quotes) {
      limit.permits(net_shares(each.position)) == limit.permits(total.rise.value())
    }
  } by {
    shares_go_by_sign(each, drawing, total, limit, quotes)
  }

  limit.allows(total.rise)
}

// Returns the shares that come from the segments between two points. The sum can have as many
// digits as the drawing has points, so it's added up by halves, which keeps most of the numbers
// short.
fn forced_shares(drawing: Drawing, from: Size, to: Size, quotes: Quotes) -> Slope {
  require from < to < drawing.points.size

  claim gives(result, drawing, from, to, quotes)

  if to == from + 1 { return segment_shares(drawing, from, quotes) }
  middle = (from + to) / 2
  (a, b) =
    (forced_shares(drawing, from, middle, quotes), forced_shares(drawing, middle, to, quotes))
  sum = Slope { rise: a.rise.mul(b.width).add(b.rise.mul(a.width)), width: a.width.mul(b.width) }
  proof halves_give(sum, a, b, drawing, from, middle, to, quotes)
  sum
}

fn segment_shares(drawing: Drawing, from: Size, quotes: Quotes) -> Slope {
  require from + 1 < drawing.points.size

  claim gives(result, drawing, from, from + 1, quotes)

  times = counts_slope(drawing, from, quotes) - counts_slope(drawing, from + 1, quotes)
  Slope { rise, width } = slope(drawing.points[from], drawing.points[from + 1])
  part = Slope {
    rise: rise.mul_int(times),
    width: if times == 0 { Integer.from_int(1) } else { width },
  }

  proof segment_gives(part, drawing, from, quotes)
  part
}

// Returns 1 if the shares gain the slope after this point and lose the one before, and otherwise 0.
fn counts_slope(drawing: Drawing, at: Size, quotes: Quotes) -> Int {
  require at < drawing.points.size

  if at == 0 { return 1 }
  if at < drawing.points.size - 1 and quotes.options.has((:put, drawing.points[at].price)) {
    1
  } else {
    0
  }
}

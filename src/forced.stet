// Finds out whether any match can keep a limit, without working out a lot.
//
// Stand-ins can replace any shares, at some lot. With none listed, each bend has just one kind of
// contract, so every match holds the same shares for each unit of its lot. They're the drawing's
// first slope, and its change of slope at each put.
import big { Integer }
import ./drawing { Drawing }
import ./lot { Slope, slope }
import ./quotes { Quotes }
import ./share_limit { ShareLimit }
import ./stand_in { has_stand_in }

// This takes it that each bend has a contract.
pub fn can_keep_limit(drawing: Drawing, limit: ShareLimit, quotes: Quotes) -> Bool {
  if limit is :any_shares or has_stand_in(quotes) { return true }
  limit.allows(forced_shares(drawing, 0, drawing.points.size - 1, quotes).rise)
}

// Returns the shares that come from the segments between two points. The sum can have as many
// digits as the drawing has points, so it's added up by halves, which keeps most of the numbers
// short.
fn forced_shares(drawing: Drawing, from: Size, to: Size, quotes: Quotes) -> Slope {
  require from < to < drawing.points.size

  if to == from + 1 {
    times = counts_slope(drawing, from, quotes) - counts_slope(drawing, to, quotes)
    if times == 0 {
      return Slope { rise: Integer.from_int(0), width: Integer.from_int(1) }
    }

    Slope { rise, width } = slope(drawing.points[from], drawing.points[to])
    return Slope { rise: rise.mul_int(times), width }
  }

  middle = (from + to) / 2
  (a, b) =
    (forced_shares(drawing, from, middle, quotes), forced_shares(drawing, middle, to, quotes))
  Slope { rise: a.rise.mul(b.width).add(b.rise.mul(a.width)), width: a.width.mul(b.width) }
}

// Returns 1 if the shares gain the slope after this point and lose the one before, and otherwise 0.
fn counts_slope(drawing: Drawing, at: Size, quotes: Quotes) -> Int {
  require at < drawing.points.size

  if at == 0 { return 1 }
  if at < drawing.points.size - 1 and quotes.options.has((:put, drawing.points[at].price)) {
    1
  } else {
    0
  }
}

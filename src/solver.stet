// Finds what build answers, for any of its options.
import ./cheapest { find_cheapest }
import ./drawing { Drawing }
import ./matching { find_match }
import ./outcome { Outcome }
import ./quotes { Quotes }
import ./several_lots { LotCount }
import ./share_limit { ShareLimit }

// With no `limit`, not even `:any_shares`, this finds the plain match and not the cheapest.
pub fn solve(drawing: Drawing, quotes: Quotes, limit: ShareLimit?, lot_count: LotCount) -> Outcome {
  if limit is some(asked) {
    find_cheapest(drawing, quotes, asked, lot_count)
  } else {
    find_match(drawing, quotes, lot_count)
  }
}

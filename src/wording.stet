// What the reports have to say, down to the byte. report.stet is proved to say it.
//
// Each figure is described here by what it means for the position, and not by the code that finds
// it.
import big { Integer }
import ./break_even { BreakEven, is_among, is_rising }
import ./loss { is_bottomless, is_first_at, loss }
import ./money { FinalPrice, Price, exactly, in_dollars }
import ./position { Holding }
import ./quotes { Quotes }

// The lines "Cost", "Breaks even" and "Worst loss", which all go by the same cost.
pub spec fn says_risk(text: [u8], position: [Holding], quotes: Quotes) -> Bool {
  opaque
  any cost: Integer {
    any evens: Text {
      any worst: Text {
        cost.value() == position.sum(holding => quotes.charge(holding))
          and says_break_evens(evens, position, cost)
          and says_worst_loss(worst, position, cost)
          and text == risk_lines(cost.value(), evens, worst)
      }
    }
  }
}

pub spec fn risk_lines(cost: Int, evens: [u8], worst: [u8]) -> [u8] {
  "Cost: "
    + in_dollars(cost)
    + (if cost < 0 { " (you're paid this)" } else { "" })
    + "\nBreaks even: "
    + evens
    + "\nWorst loss: "
    + worst
    + "\n"
}

pub spec fn says_worst_loss(text: [u8], position: [Holding], cost: Integer) -> Bool {
  opaque
  if is_bottomless(position, cost) { return text == "unlimited" }
  any amount: Integer {
    any worst: Price {
      (every price: FinalPrice { loss(position, cost, price) <= amount.value() * price.parts })
        and loss(position, cost, exactly(worst)) == amount.value()
        and is_first_at(position, cost, amount, worst)
        and text == limited_loss_words(amount.value(), worst)
    }
  }
}

pub spec fn limited_loss_words(amount: Int, price: Price) -> [u8] {
  if amount > 0 {
    return in_dollars(amount) + ", reached at " + in_dollars(price)
  }

  if amount == 0 { "none" } else { "none (it gains at least " + in_dollars(-amount) + ")" }
}

pub spec fn says_break_evens(text: [u8], position: [Holding], cost: Integer) -> Bool {
  opaque
  any found: List<BreakEven> {
    (every price: FinalPrice { is_among(found, price) == (loss(position, cost, price) == 0) })
      and (every each in found { each.is_well_formed() })
      and is_rising(found)
      and text
        == if found.is_empty() {
          "never"
        } else {
          found.map(each => break_even_words(each)).join(" and ")
        }
  }
}

pub spec fn break_even_words(found: BreakEven) -> [u8] {
  opaque
  match found {
    :crossing(top, bottom) => crossing_words(top.value().abs(), bottom.value().abs())
    :span(from, none) => if from == 0 {
      "at every price"
    } else {
      "from " + in_dollars(from) + " up"
    }
    :span(from, some(to)) => if from == to {
      "at " + in_dollars(from)
    } else {
      "from " + in_dollars(from) + " to " + in_dollars(to)
    }
  }
}

// A price between two cents is rounded to the nearest, and a half goes up.
pub spec fn crossing_words(cents: Int, parts: Int) -> [u8] {
  if parts <= 0 { return "" }
  (if cents % parts == 0 { "at " } else { "at about " })
    + in_dollars((2 * cents + parts) / (2 * parts))
}

// Every payoff is a straight line with some bends added to it.
import big { Integer }
import ./money { FinalPrice, Price }

// This pays what `cash` cents and `shares` shares would, so `shares` is its slope.
pub data Line { cash: Integer, shares: Integer }

// This adds `shares` to a payoff's slope from `price` upward.
pub data Bend { price: Price, shares: Integer }

pub spec fn Line.pays(self, price: FinalPrice) -> Int {
  opaque
  @cash.value() * price.parts + @shares.value() * price.cents
}

pub spec fn Bend.pays(self, price: FinalPrice) -> Int {
  opaque
  @shares.value() * max(price.cents - @price * price.parts, 0)
}

pub spec fn bends_pay(bends: [Bend], price: FinalPrice) -> Int {
  bends.sum(bend => bend.pays(price))
}

// Whether each bend is at a higher price than the one before, and none is at 0.
pub spec fn have_own_prices(bends: [Bend]) -> Bool {
  every j in 0..bends.size {
    bends[j].price > 0 and every i in 0..j { bends[i].price < bends[j].price }
  }
}

pub fn Line.zero() -> Line {
  claim every price: FinalPrice { result.pays(price) == 0 }

  Line { cash: Integer.from_int(0), shares: Integer.from_int(0) }
}

pub fn Line.at(self, price: Price) -> Integer {
  claim result.value() == @pays(money.exactly(price))

  @cash.add(@shares.mul_int(price))
}

// Returns the line that a payoff follows once it has passed `bend`.
pub fn Line.after(self, bend: Bend) -> Line {
  claim result.shares.value() == @shares.value() + bend.shares.value()
  claim every price: FinalPrice {
    if bend.price * price.parts <= price.cents {
      result.pays(price) == @pays(price) + bend.pays(price)
    }
  }

  Line { cash: @cash.sub(bend.shares.mul_int(bend.price)), shares: @shares.add(bend.shares) }
}

pub fn Line.plus(self, other: Line) -> Line {
  claim every price: FinalPrice { result.pays(price) == @pays(price) + other.pays(price) }

  Line { cash: @cash.add(other.cash), shares: @shares.add(other.shares) }
}

pub proof fn not_yet_bent(bends: [Bend], price: FinalPrice) {
  require every bend in bends { price.cents <= bend.price * price.parts }

  claim bends_pay(bends, price) == 0
}

// Puts a match together a bend at a time, from any mix of calls and puts.
import big { Integer }
import ./division { divide_exactly, divides }
import ./line { Bend, Line }
import ./money { FinalPrice, Price }
import ./position { Holding, contract_count, pays }
import ./quotes { Quotes }

// `line` has the cash and the shares that have to go with the options so far.
pub data Draft { options: List<Holding>, line: Line }

pub spec fn Draft.pays(self, price: FinalPrice) -> Int { pays(@options, price) + @line.pays(price) }

// All that the draft holds, in no particular order.
pub spec fn Draft.holdings(self) -> [Holding] {
  claim every price: FinalPrice { pays(result, price) == @pays(price) }

  @options + [
    Holding { asset: :share, quantity: @line.shares },
    Holding { asset: :cash, quantity: @line.cash },
  ]
}

// Whether the holding is the bend's puts or its calls, when it's made with this many puts.
pub spec fn is_part_of(holding: Holding, bend: Bend, puts: Int, quotes: Quotes) -> Bool {
  quantity = holding.quantity.value()
  :option(contract) = holding.asset else return false
  quantity != 0
    and contract.strike == bend.price
    and contract.size == quotes.contract_size
    and if contract.kind is :put {
      quantity == puts
    } else {
      (quantity + puts) * contract.size == bend.shares.value()
    }
}

// Makes the bend from this many puts, and the rest of it from calls.
pub fn Draft.add_bend(edit self, bend: Bend, puts: Integer, quotes: Quotes) {
  proved require divides(quotes.contract_size, bend.shares.value())

  claim every price: FinalPrice { @pays(price) == (old self).pays(price) + bend.pays(price) }
  claim every holding in @options {
    (old self).options.has(holding) or is_part_of(holding, bend, puts.value(), quotes)
  }

  claim @line.shares.value() == (old self).line.shares.value() + puts.value() * quotes.contract_size

  (in_calls, in_puts, offset) = make_bend(bend, puts, quotes)
  hold(edit @options, in_calls)
  hold(edit @options, in_puts)
  @line = @line.plus(offset)
}

// Whether the holding is the call or the put that stands in for shares that are sold, or bought.
pub spec fn replaces_shares(holding: Holding, strike: Price, is_sale: Bool) -> Bool {
  :option(contract) = holding.asset else return false
  is_sold = holding.quantity.value() < 0
  contract.strike == strike
    and if contract.kind is :call { is_sold == is_sale } else { is_sold != is_sale and strike > 0 }
}

pub spec fn go_together(a: Holding, b: Holding) -> Bool {
  a.asset == b.asset and (a.quantity.value() < 0) == (b.quantity.value() < 0)
}

// Whether the position already buys the holding's asset, or sells it, as the holding does.
pub spec fn adds_to(holding: Holding, position: [Holding]) -> Bool {
  holding.quantity.value() == 0 or any earlier in position { go_together(earlier, holding) }
}

// Trades calls and puts at the strike in place of that many blocks of shares.
pub fn Draft.replace_shares(edit self, blocks: Integer, strike: Price, quotes: Quotes) {
  claim every price: FinalPrice { @pays(price) == (old self).pays(price) }
  claim @line.shares.value()
    == (old self).line.shares.value() - blocks.value() * quotes.contract_size
  claim every holding in @options {
    replaces_shares(holding, strike, blocks.value() < 0) or adds_to(holding, (old self).options)
  }

  no_bend = Bend { price: strike, shares: Integer.from_int(0) }
  (in_calls, in_puts, offset) = make_bend(no_bend, blocks.neg(), quotes)
  hold_more(edit @options, in_calls)
  if strike > 0 { hold_more(edit @options, in_puts) }
  @line = @line.plus(offset)
}

// Returns the trades in the order in which they're listed.
pub fn Draft.into_position(take self) -> List<Holding> {
  claim every price: FinalPrice { pays(result, price) == (old self).pays(price) }
  claim contract_count(result) == contract_count((old self).holdings())
  claim every quotes: Quotes {
    quotes.charge_all(result) == quotes.charge_all((old self).holdings())
  }

  claim every holding in result {
    (old self).options.has(holding)
      or holding.asset is :cash
      or (holding.asset is :share and holding.quantity.value() == (old self).line.shares.value())
  }

  (shares, cash) = as_holdings(@line)
  var position = take @options
  hold(edit position, shares)
  hold(edit position, cash)
  spec unsorted = position
  position.sort_by(holding => listing_order(holding))
  prove every quotes: Quotes { quotes.charge_all(position) == quotes.charge_all(unsorted) }

  position
}

// Returns calls and puts that make the bend, and the cash and shares that have to go with them. A
// call pays the same as a put, plus the shares that it covers, less their price at the strike.
fn make_bend(bend: Bend, puts: Integer, quotes: Quotes) -> (Holding, Holding, Line) {
  proved require divides(quotes.contract_size, bend.shares.value())

  claim every price: FinalPrice {
    result.0.pays(price) + result.1.pays(price) + result.2.pays(price) == bend.pays(price)
  }

  size = Integer.from_int(quotes.contract_size)
  contracts = divide_exactly(bend.shares, size)
  shares = puts.mul(size)
  in_calls = Holding { asset: quotes.contract(:call, bend.price), quantity: contracts.sub(puts) }
  in_puts = Holding { asset: quotes.contract(:put, bend.price), quantity: puts }
  offset = Line { cash: shares.mul_int(bend.price).neg(), shares }
  prove every price: FinalPrice {
    in_calls.pays(price) + in_puts.pays(price) + offset.pays(price) == bend.pays(price)
  } by {
    spec excess = price.cents - bend.price * price.parts

    // The calls pay above the strike.
    prove in_calls.pays(price) == (bend.shares.value() - offset.shares.value()) * max(excess, 0)

    // The puts pay below it.
    prove in_puts.pays(price) == offset.shares.value() * max(-excess, 0)

    // The puts and the offset together pay what the calls that they replace would have.
    prove offset.pays(price) == offset.shares.value() * excess
  }

  (in_calls, in_puts, offset)
}

fn as_holdings(line: Line) -> (Holding, Holding) {
  claim every price: FinalPrice {
    result.0.pays(price) + result.1.pays(price) == line.pays(price)
  }

  (Holding { asset: :share, quantity: line.shares }, Holding { asset: :cash, quantity: line.cash })
}

fn hold(edit position: List<Holding>, holding: Holding) {
  claim every price: FinalPrice {
    pays(position, price) == pays(old position, price) + holding.pays(price)
  }

  claim every quotes: Quotes {
    quotes.charge_all(position) == quotes.charge_all(old position) + quotes.charge(holding)
  }

  if not holding.quantity.is_zero() { position.push(holding) }
}

// Adds to the holding of the same asset, if there is one, so that it's listed as one trade.
fn hold_more(edit position: List<Holding>, more: Holding) {
  claim every price: FinalPrice {
    pays(position, price) == pays(old position, price) + more.pays(price)
  }

  claim every holding in position {
    (more.quantity.value() != 0 and go_together(more, holding)) or adds_to(holding, old position)
  }

  if position.find_where(holding => holding.asset == more.asset) is some(at) {
    position[at] = Holding { asset: more.asset, quantity: position[at].quantity.add(more.quantity) }
  } else {
    hold(edit position, more)
  }
}

fn listing_order(holding: Holding) -> (Int, Price, Int) {
  match holding.asset {
    :option(contract) => (0, contract.strike, if contract.kind is :call { 0 } else { 1 })
    :share => (1, 0, 0)
    :cash => (2, 0, 0)
  }
}

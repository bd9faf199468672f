import ./samples { cash, drawn, puts, shares }

pub const positions_header = "name,quantity,kind,strike\n"

// Returns "accepted", or else the line and the message. A fault of the whole file is on line 0.
fn fault_of<T: Owned>(read: fn() -> T fails BadInput) -> Text {
  _ = read() catch e { return "{e.line else 0}: {e.message}" }
  "accepted"
}

fn drawing_fault(text: Str) -> Text { fault_of(() => read_drawing(text)) }

fn quotes_fault(rows: Str) -> Text {
  fault_of(() => read_quotes("kind,strike,bid,ask\n{rows}", 100))
}

pub fn positions_fault(rows: Str) -> Text {
  fault_of(() => read_positions("{positions_header}{rows}", 100, none))
}

test "a drawing is read in cents" {
  expect read_drawing("price,payoff\n0,-1.5\n99.95,20\n") == drawn([(0, -150), (9995, 2000)])
}

test "spaces, capitals, blank lines and the order of the columns don't matter" {
  expect read_drawing("\u{feff}Payoff, Price\r\n\r\n 1 , 2\r\n3,4")
    == drawn([(200, 100), (400, 300)])
}

test "a point that's given twice counts once" {
  expect read_drawing("price,payoff\n0,0\n1,0\n1,0\n2,1") == drawn([(0, 0), (100, 0), (200, 100)])
  expect drawing_fault("price,payoff\n1,0\n1,0") == "0: a payoff needs at least two points"
}

test "a drawing has one payoff at each price, from left to right" {
  expect drawing_fault("price,payoff\n0,0\n50,0\n50,1")
    == "4: the payoff jumps at $50.00, and no calls or puts can match a jump"
  expect drawing_fault("price,payoff\n5,0\n4,0") == "3: the prices have to be in rising order"
  expect drawing_fault("price,payoff\n-1,0\n4,0") == "2: the price can't be negative"
}

test "an amount is never rounded or cut short" {
  amount = each("0.005", "", "ten", "$5")
  expect drawing_fault("price,payoff\n0,{amount}\n1,0")
    .starts_with("2: the payoff has to be dollars")
  expect drawing_fault("price,payoff\n0,100000000000000000\n1,0") == "2: the payoff is too large"
}

test "any amount that's printed reads back as the same cents" (cents: Int) {
  amount = each(cents, Int.min_value(), Int.max_value())
  cell = dollars(Integer.from_int(amount)).replace("$", "").replace(",", "")
  expect read_drawing("price,payoff\n0,{cell}\n1,0") == drawn([(0, amount), (100, 0)])
}

test "an amount that's one cent past 64 bits is refused" {
  cell = each("92233720368547758.08", "-92233720368547758.09")
  expect drawing_fault("price,payoff\n0,{cell}\n1,0") == "2: the payoff is too large"
}

test "a file has just its own columns" {
  text = each("", "0,0\n1,1", "price\n0", "price,payoff,expiry\n0,0,May")
  expect drawing_fault(text) == "0: it has to begin with the header price,payoff"
}

test "a row with a missing cell is refused" {
  expect drawing_fault("price,payoff\n0,0\n1") == "3: each row needs 2 cells"
}

test "quotes are read by kind and strike" {
  quotes = read_quotes("kind,strike,bid,ask\nPut,5,0,0.05\nshare,,4.9,5.1\ncall,5,1,1", 10)
  expect quotes.share == Quote { bid: 490, ask: 510 }
  expect quotes.find(quotes.contract(:put, 500)) == Quote { bid: 0, ask: 5 }
  expect quotes.find(quotes.contract(:call, 500)) == Quote { bid: 100, ask: 100 }
  expect quotes.contract_size == 10
}

test "quotes that are unclear are refused" {
  expect quotes_fault("call,5,1,2") == "0: there's no quote for the share"
  expect quotes_fault("share,,2,1") == "2: the bid is above the ask"
  expect quotes_fault("share,,1,2\nshare,,1,2") == "3: the share is quoted twice"
  expect quotes_fault("put,5,1,2\nput,5.00,1,3") == "3: this put is quoted twice"
  expect quotes_fault("share,5,1,2") == "2: only a call or a put has a strike"
  expect quotes_fault("bond,,1,2") == "2: the kind has to be call, put, share or cash"
  expect quotes_fault("cash,,1,1") == "2: cash has no quote"
}

test "rows with the same name are one position, and cash is in dollars" {
  read = read_positions("{positions_header}a,-2,put,5\nb,3,share,\na,1.5,cash,", 100, none)
  expect read.map(named => copy named.name) == ["a", "b"]
  expect read[0].position == [puts(-2, 500), cash(150)]
  expect read[1].position == [shares(3)]
}

test "a point is always a decimal point" {
  read = read_positions("{positions_header}a,10.000,cash,\na,1.000,share,", 100, none)
  expect read[0].position == [cash(1000), shares(1)]
}

test "positions that are unclear are refused" {
  expect positions_fault("") == "0: there are no positions"
  expect positions_fault(" ,1,share,") == "2: the name is missing"
  expect positions_fault("a\u{1b}[2J,1,share,") == "2: the name has a control character"
  expect positions_fault("a,0.5,call,5") == "2: the quantity has to be a whole number"
}

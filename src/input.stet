// Reads the user's files.
import big { Integer }
import ./drawing { Drawing, Point }
import ./money { Price, dollars }
import ./names { SeenNames }
import ./position { Asset, Contract, ContractSize, Holding, Kind }
import ./quotes { Quote, Quotes }
import ./sheet { BadInput, Row, read_rows }
import ./twins { Named }

pub fn read_drawing(text: Str) -> Drawing {
  var points = List<Point>()
  for row in read_rows(text, ["price", "payoff"]) {
    point = Point { price: row.price("price"), payoff: row.amount("payoff") }
    if points.last() is some(last) {
      // Someone who lists both ends of each segment gives the inner points twice.
      if point == last { continue }
      if point.price < last.price { fail row.fault("the prices have to be in rising order") }
      if point.price == last.price {
        price = dollars(Integer.from_int(point.price))
        fail row.fault("the payoff jumps at {price}, and no calls or puts can match a jump")
      }
    }

    points.push(point)
  }

  if points.size < 2 {
    fail BadInput { line: none, message: "a payoff needs at least two points" }
  }

  Drawing { points }
}

pub fn read_quotes(text: Str, contract_size: ContractSize) -> Quotes {
  var share: Quote? = none, options = Map<(Kind, Price), Quote>()
  for row in read_rows(text, ["kind", "strike", "bid", "ask"]) {
    asset = read_asset(row, contract_size)
    (bid, ask) = (row.price("bid"), row.price("ask"))
    if bid > ask { fail row.fault("the bid is above the ask") }
    match asset {
      :cash => fail row.fault("cash has no quote")
      :share => {
        if share is not none { fail row.fault("the share is quoted twice") }
        share = Quote { bid, ask }
      }
      :option(Contract { kind, strike, .. }) => {
        if options.has((kind, strike)) { fail row.fault("this {kind.name} is quoted twice") }
        options[(kind, strike)] = Quote { bid, ask }
      }
    }
  }

  Quotes {
    share: share else fail BadInput { line: none, message: "there's no quote for the share" },
    options,
    contract_size,
  }
}

// Rows with the same name make up one position. If there are quotes, they have to list every row.
pub fn read_positions(text: Str, contract_size: ContractSize, quotes: Quotes?) -> List<Named> {
  claim if succeeds and quotes is some(listed) {
    every named in result { listed.lists_all(named.position) }
  }

  var by_name = Map<Text, List<Holding>>(), seen = SeenNames()
  for row in read_rows(text, ["name", "quantity", "kind", "strike"]) {
    invariant if quotes is some(listed) {
      every _, position in by_name { listed.lists_all(position) }
    }

    name = row.cell("name")
    if not by_name.has(name) { seen.add(row) }
    asset = read_asset(row, contract_size)
    if quotes is some(listed) and not listed.lists(asset) {
      fail row.fault("this contract isn't in the quotes")
    }

    quantity = if asset is :cash { row.amount("quantity") } else { row.count("quantity") }
    by_name.get_or_insert(name, []).push(Holding { asset, quantity: Integer.from_int(quantity) })
  }

  if by_name.is_empty() {
    fail BadInput { line: none, message: "there are no positions" }
  }

  var positions = List<Named>()
  for (name, position) in take by_name.into_list() { positions.push(Named(name, position)) }
  positions
}

fn read_asset(row: Row, size: ContractSize) -> Asset {
  word = row.cell("kind").lower_ascii()
  if Kind.from_name(word) is some(kind) {
    return :option(Contract { kind, strike: row.price("strike"), size })
  }

  asset: Asset = match word[..] {
    "share" => :share
    "cash" => :cash
    else => fail row.fault("the kind has to be call, put, share or cash")
  }

  if not row.cell("strike").is_empty() { fail row.fault("only a call or a put has a strike") }
  asset
}

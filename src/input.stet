// Reads the user's files.
import big { Integer }
import unicode
import ./drawing { Drawing, Point }
import ./money { Price, dollars }
import ./position { Asset, Contract, ContractSize, Holding, Kind }
import ./quotes { Quote, Quotes }
import ./sheet { BadInput, Row, read_rows }
import ./twins { Named }

pub fn read_drawing(text: Str) -> Drawing {
  var points = List<Point>()
  for row in read_rows(text, ["price", "payoff"]) {
    point = Point { price: row.price("price"), payoff: row.amount("payoff") }
    if points.last() is some(last) {
      // Someone who lists both ends of each segment gives the inner points twice.
      if point == last { continue }
      if point.price < last.price { fail row.fault("the prices have to be in rising order") }
      if point.price == last.price {
        price = dollars(Integer.from_int(point.price))
        fail row.fault("the payoff jumps at {price}, and no calls or puts can match a jump")
      }
    }

    points.push(point)
  }

  if points.size < 2 {
    fail BadInput { line: none, message: "a payoff needs at least two points" }
  }

  Drawing { points }
}

pub fn read_quotes(text: Str, contract_size: ContractSize) -> Quotes {
  var share: Quote? = none, options = Map<(Kind, Price), Quote>()
  for row in read_rows(text, ["kind", "strike", "bid", "ask"]) {
    asset = read_asset(row, contract_size)
    (bid, ask) = (row.price("bid"), row.price("ask"))
    if bid > ask { fail row.fault("the bid is above the ask") }
    match asset {
      :cash => fail row.fault("cash has no quote")
      :share => {
        if share is not none { fail row.fault("the share is quoted twice") }
        share = Quote { bid, ask }
      }
      :option(Contract { kind, strike, .. }) => {
        if options.has((kind, strike)) { fail row.fault("this {kind.name} is quoted twice") }
        options[(kind, strike)] = Quote { bid, ask }
      }
    }
  }

  Quotes {
    share: share else fail BadInput { line: none, message: "there's no quote for the share" },
    options,
    contract_size,
  }
}

// Rows with the same name make up one position. If there are quotes, they have to list every row.
pub fn read_positions(text: Str, contract_size: ContractSize, quotes: Quotes?) -> List<Named> {
  claim if succeeds and quotes is some(listed) {
    every named in result { listed.lists_all(named.position) }
  }

  var by_name = Map<Text, List<Holding>>(), seen = Map<Text, List<SeenName>>()
  for row in read_rows(text, ["name", "quantity", "kind", "strike"]) {
    invariant if quotes is some(listed) {
      every _, position in by_name { listed.lists_all(position) }
    }

    name = row.cell("name")
    if not by_name.has(name) { check_new_name(row, edit seen) }
    asset = read_asset(row, contract_size)
    if quotes is some(listed) and not listed.lists(asset) {
      fail row.fault("this contract isn't in the quotes")
    }

    quantity = if asset is :cash { row.amount("quantity") } else { row.count("quantity") }
    by_name.get_or_insert(name, []).push(Holding { asset, quantity: Integer.from_int(quantity) })
  }

  if by_name.is_empty() {
    fail BadInput { line: none, message: "there are no positions" }
  }

  var positions = List<Named>()
  for (name, position) in take by_name.into_list() { positions.push(Named(name, position)) }
  positions
}

// Names with the same key can only differ in their i's, so those are all that's kept.
data SeenName { letters_i: List<Char>, line: Int }

// A report's reader can only tell positions apart by how their names read. `seen` has the earlier
// names, each under its key.
fn check_new_name(row: Row, edit seen: Map<Text, List<SeenName>>) {
  name = row.cell("name")
  if name.char_list().any(char => char.is_unsafe_to_print()) {
    fail row.fault("the name has a control character")
  }

  look = look_of(name)
  if look.is_empty() { fail row.fault("the name is missing") }
  letters_i =
    look.replace("ı\u{307}", "i").char_list().filter(char => char is 'i' | 'I' | 'ı' | 'İ')
  edit alike = seen.get_or_insert(key_of(look), [])
  if alike.first_where(other => not differ_in_a_dot(letters_i, other.letters_i)) is some(earlier) {
    fail row.fault("the name looks like the one on line {earlier.line}, but is typed differently")
  }

  alike.push(SeenName { letters_i, line: row.line })
}

// Leaves out capitals, and the dot of each i. Turkish pairs I with ı and İ with i, and other
// languages pair I with i, so any key that ignores capitals has to join all four.
fn key_of(look: Str) -> Text {
  // Only I is composed with a dot, which NFC finds even behind another mark.
  composed = unicode.nfc(look.replace("ı", "I").replace("i", "I"))
  unicode.name_key(composed.replace("İ", "I"))
}

fn differ_in_a_dot(a: [Char], b: [Char]) -> Bool {
  a.size == b.size and any at in 0..a.size { not is_one_letter(a[at], b[at]) }
}

table is_one_letter(a: Char, b: Char) -> Bool {
  'i' or 'I' | 'i' or 'I' => true
  'ı' or 'I' | 'ı' or 'I' => true
  'i' or 'İ' | 'i' or 'İ' => true
  _          | _          => false
}

// Leaves out what a reader would miss: invisible characters, the kind and number of spaces between
// words, how an accent was typed, compatibility forms, and the kind of hyphen or quote.
fn look_of(name: Str) -> Text {
  var visible = ""
  for char in name.chars {
    if not unicode.is_default_ignorable(char) { visible.push_char(char) }
  }

  // NFKC comes before the marks and the spaces, since a compatibility form may stand for either.
  var plain = ""
  for char in unicode.nfkc(visible).chars { plain.push_char(keyboard_mark(char)) }
  unicode.words(plain).join(" ")
}

table keyboard_mark(char: Char) -> Char {
  '\u{2010}'..='\u{2015}' or '\u{2212}' => '-'
  '\u{2018}'..='\u{201b}' or '\u{2bc}'  => '\''
  '\u{201c}'..='\u{201f}'               => '"'
  else                                  => char
}

fn read_asset(row: Row, size: ContractSize) -> Asset {
  word = row.cell("kind").lower_ascii()
  if Kind.from_name(word) is some(kind) {
    return :option(Contract { kind, strike: row.price("strike"), size })
  }

  asset: Asset = match word[..] {
    "share" => :share
    "cash" => :cash
    else => fail row.fault("the kind has to be call, put, share or cash")
  }

  if not row.cell("strike").is_empty() { fail row.fault("only a call or a put has a strike") }
  asset
}

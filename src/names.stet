// Refuses a position's name that reads like an earlier one, since nobody could tell whether one
// position was meant or two.
//
// Two names read the same if, once the differences that a reader would miss are taken out of them
// (`look_of`), both of these hold:
// 1. They're equal apart from capitals and the dots on their i's (`key_of`).
// 2. Each i in one is the other's i, or is its capital or small letter (`have_same_dots`).
//
// It takes two steps because Turkish pairs I with ı and İ with i, while other languages pair I with
// i. So "KIR" reads like both "kir" and "kır", though those are two names, and no key can say that.
import unicode
import ./sheet { Row }

pub type SeenNames { by_key: Map<Text, List<SeenName>> }

// Names with the same key can only differ in their i's, so those are all that's kept.
data SeenName { letters_i: List<Char>, line: Int }

pub fn SeenNames.new() -> SeenNames { SeenNames { by_key: Map() } }

// Call this for just the first row of each name, since a name reads like itself.
pub fn SeenNames.add(edit self, row: Row) {
  look = read_look(row)
  letters_i = letters_i_in(look)
  edit same_key = @by_key.get_or_insert(key_of(look), [])
  if same_key.first_where(other => have_same_dots(letters_i, other.letters_i)) is some(earlier) {
    fail row.fault("the name looks like the one on line {earlier.line}, but is typed differently")
  }

  same_key.push(SeenName { letters_i, line: row.line })
}

// Refuses a name that a report couldn't show.
fn read_look(row: Row) -> Text {
  name = row.cell("name")
  if name.char_list().any(char => char.is_unsafe_to_print()) {
    fail row.fault("the name has a control character")
  }

  look = look_of(name)
  if look.is_empty() { fail row.fault("the name is missing") }
  look
}

// Leaves out what a reader would miss: invisible characters, the kind and number of spaces between
// words, how an accent was typed, compatibility forms, and the kind of hyphen or quote.
fn look_of(name: Str) -> Text {
  var visible = ""
  for char in name.chars {
    if not unicode.is_default_ignorable(char) { visible.push_char(char) }
  }

  // NFKC comes before the marks and the spaces, since a compatibility form may stand for either.
  var retyped = ""
  for char in unicode.nfkc(visible).chars { retyped.push_char(keyboard_mark(char)) }
  unicode.words(retyped).join(" ")
}

table keyboard_mark(char: Char) -> Char {
  '\u{2010}'..='\u{2015}' or '\u{2212}' => '-'
  '\u{2018}'..='\u{201b}' or '\u{2bc}'  => '\''
  '\u{201c}'..='\u{201f}'               => '"'
  else                                  => char
}

// Leaves out capitals, and makes one letter of i, I, ı and İ.
fn key_of(look: Str) -> Text {
  // Only I is composed with a dot, which NFC finds even behind another mark.
  composed = unicode.nfc(look.replace("ı", "I").replace("i", "I"))
  unicode.name_key(composed.replace("İ", "I"))
}

fn letters_i_in(look: Str) -> List<Char> {
  // The capital of ı with a dot typed after it is İ, so it's an i. NFKC doesn't join the two.
  look.replace("ı\u{307}", "i").char_list().filter(char => char is 'i' | 'I' | 'ı' | 'İ')
}

// The counts differ if a name has an i that's joined to an accent and the other's isn't. The i's
// can't be paired then, so the key alone decides.
fn have_same_dots(a: [Char], b: [Char]) -> Bool {
  a.size != b.size or every at in 0..a.size { is_one_letter(a[at], b[at]) }
}

table is_one_letter(a: Char, b: Char) -> Bool {
  'i' or 'I' | 'i' or 'I' => true
  'ı' or 'I' | 'ı' or 'I' => true
  'i' or 'İ' | 'i' or 'İ' => true
  _          | _          => false
}

import ./input { positions_fault, positions_header, read_positions }
import ./position { Holding }
import ./samples { shares }

// Each of these reads as one name, however it's typed.
table Reading | spellings: [Str] {
  two_words   | ["a b", "a\u{a0}b", "a  b", "a\u{2009}b", "a \u{200b} b", "\u{200b} a b", "A  B"]
  one_word    | ["ab", "a\u{200b}b", "a\u{ad}b", "\u{feff}ab", "ab\u{2060}", "ab\u{fe0f}", "Ab", "A\u{200c}b", "ＡＢ", "ªᵇ"]
  accented    | ["\u{e1}b", "a\u{301}b", "a\u{200d}\u{301}b", "\u{c1}B", "A\u{200d}\u{301}b", "Ａ\u{301}ｂ"]
  greek       | ["οδός", "ΟΔΌΣ", "Οδο\u{301}ς"]
  german      | ["straße", "STRASSE", "STRAẞE"]
  dotless     | ["ışık", "IŞIK", "Is\u{327}ık", "\u{1d6a4}şＩk"]
  dotted      | ["ipek", "İPEK", "I\u{307}pek", "I\u{200b}\u{307}PEK", "Ｉ\u{307}pek", "ⅰpek"]
  circumflex  | ["ilmî", "İLMÎ", "İlmi\u{302}"]
  cyrillic    | ["\u{430}b", "\u{410}B"]
  katakana    | ["ガ", "ｶﾞ", "ｶ\u{200b}ﾞ", "カ\u{3099}"]
  hyphen      | ["a-b", "a\u{2011}b", "A\u{2014}B", "a\u{2212}\u{ad}b", "ａ\u{ff0d}ｂ", "a\u{fe58}b"]
  two_hyphens | ["a--b", "a\u{2013}\u{2010}b"]
  apostrophe  | ["a'n", "a\u{2019}n", "A\u{2bc}N", "a\u{149}", "a\u{ff07}n"]
  quotation   | ["\"a\" b", "\u{201c}a\u{201d}\u{a0}b", "\u{201e}A\u{ff02}\u{3000} B"]
  apostrophes | ["''a'' b", "\u{2018}\u{2018}a\u{2019}\u{2019} b"]
  ellipsis    | ["a...", "a…", "Ａ\u{2025}\u{200b}."]
  diaeresis   | ["a \u{308}", "a\u{a8}", "a  \u{a8}"]
}

fn name_cell(name: Str) -> Text { "\"{name.replace("\"", "\"\"")}\"" }

test "no two positions have names that read the same" (
  first: (Reading, u8),
  rest: List<(Reading, u8)>,
) {
  var rows = "", held = Map<Text, List<Holding>>(), readings = Set<Text>()
  for at, (reading, choice) in [first] + rest {
    name = reading.spellings[Int(choice) % reading.spellings.size]
    rows += "{name_cell(name)},{at},share,\n"
    held.get_or_insert(name, []).push(shares(at))
    readings.add(reading.name)
    if held.size > readings.size {
      expect positions_fault(rows).starts_with("{at + 2}: the name looks like the one on line")
      return
    }

    // Until then, each name is kept as it was typed, with just its own rows.
    read = read_positions("{positions_header}{rows}", 100, none)
    expect read.map(named => (copy named.name, copy named.position))
      == held.map((typed, position) => (copy typed, copy position))
  }
}

fn names_fault(first: Str, second: Str) -> Text {
  positions_fault("{name_cell(first)},1,share,\n{name_cell(second)},1,share,")
}

fn expected_fault(are_alike: Bool) -> Text {
  if are_alike {
    "3: the name looks like the one on line 2, but is typed differently"
  } else {
    "accepted"
  }
}

test "two spellings are refused exactly when they read the same" {
  (reading, other) = (each(Reading.all), each(Reading.all))
  for first in reading.spellings {
    for second in other.spellings {
      expect names_fault(first, second) == expected_fault(reading == other and first != second)
    }
  }
}

// The marks that count as one, each with the keyboard's first.
const alike_marks: List<Text> = [
  "-\u{2010}\u{2011}\u{2012}\u{2013}\u{2014}\u{2015}\u{2212}",
  "'\u{2018}\u{2019}\u{201a}\u{201b}\u{2bc}",
  "\"\u{201c}\u{201d}\u{201e}\u{201f}",
]

test "a hyphen, an apostrophe or a quotation mark is like its listed kinds, and no other mark" {
  marks = each(alike_marks).char_list()
  for code in 0..=0x10ffff {
    mark = Char.of(u32(code)) else continue
    if mark == marks[0]
        or not (unicode.is_punctuation_or_symbol(mark) or mark is '\u{2b0}'..='\u{2ff}') {
      continue
    }

    is_listed = marks.any(listed => unicode.nfkd("{mark}") == "{listed}")
    expect names_fault("a{marks[0]}b", "a{mark}b") == expected_fault(is_listed)
  }
}

test "each compatibility form reads as what it stands for, in capitals or not" {
  for code in 0..=0x10ffff {
    form = Char.of(u32(code)) else continue
    (name, meaning) = ("a{form}b", unicode.nfkd("a{form}b"))
    if meaning == unicode.nfd(name) { continue }
    for other in [meaning, unicode.upper(meaning), unicode.lower(meaning)] {
      expect names_fault(name, other) == expected_fault(true)
    }
  }
}

test "a letter of any alphabet reads the same in each of its cases" {
  for code in 0..=0x10ffff {
    letter = Char.of(u32(code)) else continue
    if not unicode.is_lower(letter) and unicode.lower_char(letter) == letter { continue }

    // NFD puts the accent before any iota that's under the letter, so that `upper` doesn't move it.
    (bare, accented) = ("{letter}", unicode.nfd("{letter}\u{301}"))
    for (name, other) in [
      (bare, unicode.upper(bare)),
      (bare, unicode.lower(bare)),
      (bare, "{unicode.title_char(letter)}"),
      (bare, "{unicode.lower_char(letter)}"),
      (accented, unicode.nfc(unicode.upper(accented))),
      (accented, unicode.nfc(unicode.lower(accented))),
    ] {
      if other == name { continue }
      expect names_fault(name, other) == expected_fault(true)
    }
  }
}

test "the dot of an i counts as an accent, and I is the capital of both i and ı" {
  expect names_fault("kir", "kır") == "accepted"
  expect names_fault("KİR", "KIR") == "accepted"
  expect names_fault("KİR", "kır") == "accepted"
  expect names_fault("KIR", each("kir", "kır")).starts_with("3: the name looks like")
}

test "İ reads as its lower case, even with a second mark on it" {
  mark = each("\u{ff9e}", "\u{307}")
  expect names_fault("İ{mark}", "i\u{307}{mark}") == expected_fault(true)
}

test "each kind of i reads the same in its other case, whatever mark follows it" {
  letter = each("i", "I", "ı", "İ")
  for code in 0..=0x10ffff {
    mark = Char.of(u32(code)) else continue
    if not unicode.category(mark).label.starts_with("M") { continue }
    name = "{letter}{mark}"
    for other in [unicode.lower(name), unicode.upper(name)] {
      expect names_fault(name, other) == expected_fault(other != name)
    }
  }
}

test "each i in a name has its own capital, whatever language the others are in" {
  letters = ["i", "I", "ı", "İ"]
  same_letter = ["ii", "II", "ıı", "İİ", "iI", "Ii", "ıI", "Iı", "iİ", "İi"]
  (a, b, c, d) = (each(0..4), each(0..4), each(0..4), each(0..4))
  (first, second) = ("{letters[a]}s {letters[b]}n", "{letters[c]}s {letters[d]}N")
  is_same = same_letter.has(letters[a] + letters[c]) and same_letter.has(letters[b] + letters[d])
  expect names_fault(first, second) == expected_fault(is_same)
}

test "a name is checked against every earlier one that differs from it only in dots" {
  expect positions_fault("kır iş,1,share,\nkir iş,1,share,\nKİR İŞ,1,share,")
    == "4: the name looks like the one on line 3, but is typed differently"
}

test "a name with nothing to see is missing" {
  name = each("\u{200b}", "\u{ad} \u{2060}", "\u{a0}")
  expect positions_fault("{name},1,share,") == "2: the name is missing"
}

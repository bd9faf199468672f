// Finds the slips in a command line that cli would let through, or blame on something else.

// Returns a complaint for each option that's given more than once. cli's `reject_repeats` wouldn't
// do, since it lets a flag be repeated.
pub fn repeated_options(words: [Text]) -> List<Text> {
  var counts = Map<Text, Int>()
  for word in before_dashes(words) {
    name = if word == "-h" { "--help" } else { word.cut('=').0 }
    if name.starts_with("--") { counts.increment(name) }
  }

  counts.filter_map((name, count) => if count > 1 { "{name} was given twice" } else { none })
}

table NumberOption | word: Str         | needs: Str {
  contract_size    | "--contract-size" | "a whole number of shares, such as 100"
  lots             | "--lots"          | "a whole number from 1 to 1,000,000"
}

// Returns a complaint for each option that has no number after it. It would take the next word for
// one, and cli would only say that a file or the command is missing.
pub fn forgotten_numbers(words: [Text]) -> List<Text> {
  options = before_dashes(words)
  NumberOption.all
    .filter(option => any at, word in options {
      word == option.word and options.get(at + 1)?.to_int() is none
    })
    .map(option => "{option.word} needs {option.needs}")
}

// No word after `--` is an option.
fn before_dashes(words: [Text]) -> [Text] { words[..words.find("--") else words.size] }

expect repeated_options(["--lots=1", "x", "--lots", "x"]) == ["--lots was given twice"]
expect repeated_options(["--help", "-h"]) == ["--help was given twice"]
expect repeated_options(["--cheapest", "--", "--cheapest", "--cheapest"]).is_empty()
expect forgotten_numbers(["--lots", "5", "--", "--contract-size", "x"]).is_empty()

// Finds the slips in a command line that cli would let through.

// Returns a complaint for each option that's given more than once. cli's `reject_repeats` wouldn't
// do, since it lets a flag be repeated.
pub fn repeated_options(words: [Text]) -> List<Text> {
  var counts = Map<Text, Int>()
  for word in before_operands(words) {
    name = if word == "-h" { "--help" } else { word.cut('=').0 }
    if name.starts_with("--") { counts.increment(name) }
  }

  counts.filter_map((name, count) => if count > 1 { "{name} was given twice" } else { none })
}

// No word after `--` is an option.
fn before_operands(words: [Text]) -> [Text] { words[..words.find("--") else words.size] }

expect repeated_options(["--lots=1", "x", "--lots", "x"]) == ["--lots was given twice"]
expect repeated_options(["--help", "-h"]) == ["--help was given twice"]
expect repeated_options(["--cheapest", "--", "--cheapest", "--cheapest"]).is_empty()

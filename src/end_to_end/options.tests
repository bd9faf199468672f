// Which command lines are accepted, and how the others are refused.
import server/scenarios { run_command }
import /src/main { choosing_flags, refused, with_tool }
import /src/model { model_heading }

test "the help has each of build's options, and compare refuses it by name" with scenarios {
  flag = each(choosing_flags)
  with_tool(() => {
    expect run_command("--help").stdout.contains("  {flag}  ")
    expect run_command("compare {flag} positions")
      == refused("{flag} is only for build (see --help)")
  })
}

test "--lots is refused by name, unless it's a whole number from 1 to 1,000,000" with scenarios {
  command = each("build tent quotes", "compare positions")
  count = each("0", "-1", "1000001", "99999999999999999999", "2.5", "1e3", "five", "")
  with_tool(() => {
    run = run_command("{command} --lots {count}")
    expect run.exit_code == 2 and run.stdout.is_empty() and run.stderr.contains("--lots")
  })
}

test "--lots is named even if it took a file or the command for its number" with scenarios {
  command = each("build --lots tent quotes", "--lots build tent quotes", "compare --lots positions")
  with_tool(() => {
    expect run_command(command)
      == refused("--lots needs a whole number from 1 to 1,000,000 (see --help)")
  })
}

test "a forgotten contract size isn't blamed on the files" with scenarios {
  command = each("build --contract-size tent quotes", "compare --contract-size positions")
  with_tool(() => {
    expect run_command(command)
      == refused("--contract-size needs a whole number of shares, such as 100 (see --help)")
  })
}

test "the help has --lots, and compare refuses even one lot" with scenarios {
  with_tool(() => {
    expect run_command("--help").stdout.contains("  --lots N  ")
    expect run_command("compare --lots {each(1, 5)} positions")
      == refused("--lots is only for build (see --help)")
  })
}

test "an option that's given twice is refused by name" with scenarios {
  (name, first, second) = each(
    ("--lots", "--lots 5", "--lots 500"),
    ("--lots", "--lots 5", "--lots=5"),
    ("--lots", "--lots abc", "--lots 5"),
    ("--contract-size", "--contract-size 100", "--contract-size 100"),
    ("--contract-size", "--contract-size=abc", "--contract-size 10"),
    ("--cheapest", "--cheapest", "--cheapest"),
    ("--no-short-shares", "--no-short-shares", "--no-short-shares"),
    ("--no-shares", "--no-shares", "--no-shares"),
  )
  with_tool(() => {
    for command in [
      "build {first} {second} tent quotes",
      "{first} build tent quotes {second}",
      "{first} compare positions {second}",
    ] {
      run = run_command(command)
      expect run.exit_code == 2 and run.stdout.is_empty()
      expect run.stderr.contains("{name} was given twice")
    }
  })
}

test "all of the options go together, once each" with scenarios {
  with_tool(() => {
    run = run_command("build {choosing_flags.join(" ")} --lots 5 --contract-size 10 tent quotes")
    expect run.exit_code == 0 and run.stdout.starts_with(model_heading(50, 5, 10))
  })
}

// Returns the name of each option in the help, and whether it takes a number.
fn listed_options() -> List<(Text, Bool)> {
  run_command("--help").stdout.lines().filter(line => line.starts_with("  --")).map(line => {
    (name, value) = line.trim().cut_text("  ").0.cut(' ')
    (copy name, value is not none)
  })
}

// How many of the words in `build tent quotes` come before an option.
type Place = Int where 0 <= it <= 2
data Use { option: u8, place: Place, is_joined: Bool }

test "options are refused exactly when one is repeated, and each such one is named" (
  uses: List<Use>,
) with scenarios {
  with_tool(() => {
    listed = listed_options()
    var words: List<Text> = ["build", "tent", "quotes"], counts = Map<Text, Int>()
    for given in uses.first_items(4) {
      (name, takes_number) = listed[Int(given.option) % listed.size]
      value = if not takes_number { "" } else if given.is_joined { "=5" } else { " 5" }
      words[given.place] = "{name}{value} {words[given.place]}"
      counts.increment(name)
    }

    run = run_command(words.join(" "))
    expect run.exit_code == if counts.any((_, count) => count > 1) { 2 } else { 0 }
    for name, count in counts {
      expect run.stderr.contains("{name} was given twice") == (count > 1)
    }
  })
}

test "an option without its number is named, wherever it is and whatever else is given"
    with scenarios {
  command = each("build tent quotes", "compare positions", "compare positions quotes")
  with_tool(() => {
    listed = listed_options()
    others: List<Text> = ["", "--cheapest --cheapest"]
      + listed.flat_map(((name, takes_number)) => if takes_number {
        [copy name, "{name} 5"]
      } else {
        [copy name]
      })

    for (name, _) in listed.filter(((_, takes_number)) => takes_number) {
      for other in others {
        for at in 0..=command.words().count() {
          for given in ["{name} {other}", "{other} {name}"] {
            var words = command.words().map(word => copy word)
            words.insert(at, given)
            run = run_command(words.join(" "))
            expect run.exit_code == 2 and run.stdout.is_empty()
            expect run.stderr.contains("{name} needs a ")
          }
        }
      }
    }
  })
}

test "a repeated option and a forgotten number are refused together" with scenarios {
  with_tool(() => {
    expect run_command("build --cheapest --cheapest --lots tent quotes") == refused(
      "--cheapest was given twice, and --lots needs a whole number from 1 to 1,000,000 (see --help)"
    )
  })
}

test "--help is answered in spite of a later forgotten number, but not a repeat" with scenarios {
  with_tool(() => {
    expect run_command("--help --lots") == run_command("--help")
    expect run_command("--help --cheapest --cheapest")
      == refused("--cheapest was given twice (see --help)")
  })
}

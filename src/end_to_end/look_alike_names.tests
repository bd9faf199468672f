// Examples of the names that compare refuses, and of those that it keeps apart.
import server/scenarios { CommandResult, run_command, write_file }
import /src/main { refused, with_tool }

test "a no-break space doesn't split a covered call into shares and a naked call" with scenarios {
  rows = "covered call,100,share,\ncovered\u{a0}call,-1,call,100\n"
  with_tool(() => {
    write_file("pasted", "name,quantity,kind,strike\n{rows}")
    expect run_command("compare pasted")
      == refused("pasted, line 3: the name looks like the one on line 2, but is typed differently")
  })
}

test "a slip of the shift key doesn't split a spread" with scenarios {
  header = "name,quantity,kind,strike\n"
  with_tool(() => {
    write_file("slip", "{header}Call spread,1,call,100\ncall spread,-1,call,110\n")
    expect run_command("compare slip")
      == refused("slip, line 3: the name looks like the one on line 2, but is typed differently")

    write_file(
      "slip",
      "{header}Été  spread,1,call,100\nshares,100,share,\nété SPREAD,-1,call,110\n",
    )
    expect run_command("compare slip")
      == refused("slip, line 4: the name looks like the one on line 2, but is typed differently")
  })
}

test "a curly apostrophe or a pasted hyphen doesn't split a covered call" with scenarios {
  (typed, pasted) = each(("Bob's call", "Bob\u{2019}s call"), ("buy-write", "buy\u{2011}write"))
  with_tool(() => {
    write_file("pasted", "name,quantity,kind,strike\n{typed},100,share,\n{pasted},-1,call,100\n")
    expect run_command("compare pasted quotes")
      == refused("pasted, line 3: the name looks like the one on line 2, but is typed differently")
  })
}

test "nor does a mix of full-width letters, capitals and punctuation" with scenarios {
  positions = """
    name,quantity,kind,strike
    "ABC ""buy-write""...",100,share,
    long put,1,put,100
    \u{ff41}\u{ff42}\u{ff43} \u{201c}Buy\u{2011}write\u{201d}\u{2026},-1,call,100
    """
  with_tool(() => {
    write_file("pasted", positions)
    expect run_command("compare pasted")
      == refused("pasted, line 4: the name looks like the one on line 2, but is typed differently")
  })
}

test "names that differ in an accent are two names, and are printed as typed" with scenarios {
  expected = """
    "Cote" and "côte" pay exactly the same at every final price.

    Final price   Pays  From there up
          $0.00  $0.00  stays level
        $100.00  $0.00  rises $100.00 per $1

    """
  with_tool(() => {
    write_file("two", "name,quantity,kind,strike\nCote,1,call,100.00\ncôte,1,call,100.00\n")
    expect run_command("compare two") == CommandResult { stdout: expected }
  })
}

test "a name with a quotation mark is printed as typed" with scenarios {
  with_tool(() => {
    write_file("quoted", "name,quantity,kind,strike\n\"a\"\" and \"\"b\",1,share,\n")
    expect run_command("compare quoted").stdout
      .starts_with("No other position pays the same as \"a\" and \"b\".\n")
  })
}

test "a Turkish capital is blamed on the earlier name that has its dot" with scenarios {
  rows = "kır,100,share,\nkir,1,put,100\nKİR,-1,call,100\n"
  with_tool(() => {
    write_file("dots", "name,quantity,kind,strike\n{rows}")
    expect run_command("compare dots")
      == refused("dots, line 4: the name looks like the one on line 3, but is typed differently")
  })
}

// How a diagram and its names are read, or refused.
import server/scenarios { run_command, write_file }
import ../main { refusal, with_tool }
import ./bank { bank_file }

test "bad input is refused" with scenarios {
  with_tool(() => {
    write_file("binary", [u8(255)])
    expect run_command("x") == refusal("\"x\": no such file or folder")
    expect run_command("binary") == refusal("the input isn't UTF-8")
    expect run_command("", input: "a\n-> b") == refusal("line 2: a service's name is missing")
  })
}

test "an arrow with no callee on its line is refused" with scenarios {
  with_tool(() => {
    (input, number) = each(
      ("{bank_file.utf8_lossy().cut_text(" accounts, audit").0}", 10),
      ("wiki\na -> # callees below\n  b\nb ->\n  a\n", 2),
    )

    advice = "a service with no calls is written as its name alone"
    expect run_command("", input: input)
      == refusal("line {number}: -> needs a callee, and {advice}")
  })
}

test "a diagram with no services is refused" with scenarios {
  with_tool(() => {
    input = each("", "# exported today\n\n")
    expect run_command("", input: input) == refusal("the diagram has no services")
  })
}

test "a diagram that's pasted from another tool is refused" with scenarios {
  with_tool(() => {
    (input, message) = each(
      ("# from a flowchart\na-->b\nb-->a\n", "line 2: a name can't end with \"-\" (U+002D)"),
      ("a -> b;\nb -> a;\n", "line 1: a name can't have \";\" (U+003B)"),
      ("a -> b\nb -> a;\n", "line 2: a name can't have \";\" (U+003B)"),
      ("web -> a\n\na=>b\n", "line 3: a name can't have \"=\" (U+003D)"),
      (
        "c#-api -> b\nb -> c#-api\n",
        "line 1: only a comment, after a space or a tab, can have \"#\" (U+0023)",
      ),
    )

    expect run_command("", input: input) == refusal(message)
  })
}

test "a line that's commented out with // is refused" with scenarios {
  with_tool(() => {
    line = each("//b -> a", "// b -> a", "//", "b -> //a", "b -> c, // a;", "//a ~> b", "//b ->")
    expect run_command("", input: "a -> b\n{line}\n{each("", "c;\n")}")
      == refusal("line 2: a name can't begin with //, and a comment begins with #")
  })
}

test "a name may have some signs, and a comment may have any" with scenarios {
  with_tool(() => {
    input = """
      #old; "a-->b"
      pay.v2/eu->$LEDGER01, c++ # was c#-api;
      $LEDGER01 -> pay.v2/eu, db:5432\t#tab
      crédit_eu-1@host -> c++

      """
    result = run_command("", input: input)
    expect result.exit_code == 0 and result.stdout == """
      Wave 1
        Group 1: c++
        Group 2: db:5432
      Wave 2
        Group 3: $LEDGER01, pay.v2/eu
          cycle: $LEDGER01 -> pay.v2/eu -> $LEDGER01
        Group 4: crédit_eu-1@host
      Complete: 5 services in 4 groups and 2 waves.

      """
  })
}

// The first is what joining two files gives, if each begins with a byte order mark.
test "an invisible character doesn't make a second service of the same name" with scenarios {
  with_tool(() => {
    (input, code) =
      each(("\u{feff}a -> b\n\u{feff}b -> a\n", "U+FEFF"), ("a -> b\nb -> a\u{200b}\n", "U+200B"))

    expect run_command("", input: input)
      == refusal("line 2: a name has a character that's invisible or can't be printed: {code}")
  })
}

test "an accent names the same service whether it's one character or two" with scenarios {
  with_tool(() => {
    write_file("accents", "cr\u{e9}dit -> b\nb -> cre\u{301}dit\n")
    expect run_command("accents").stdout == """
      Wave 1
        Group 1: b, crédit
          cycle: b -> crédit -> b
      Complete: 2 services in 1 group and 1 wave.

      """

    name = each("cr\u{e9}dit", "cre\u{301}dit")
    expect run_command("accents --silent {name}").stdout.contains("Unanswered: crédit\n")
  })
}

// U+0085 is what a mainframe's line ending becomes in UTF-8.
test "a comment doesn't swallow the lines of a file that has other line endings" with scenarios {
  with_tool(() => {
    (ending, code) = each(("\r", "U+000D"), ("\u{85}", "U+0085"))
    expect run_command("", input: bank_file.utf8_lossy().replace("\n", ending))
      == refusal("line 1: lines have to end with LF or CR LF, not {code}")
  })
}

test "CR LF, a repeated call and both forms of an accent can come together" with scenarios {
  with_tool(() => {
    result = run_command("", input: "cr\u{e9}dit -> b\r\nb -> cre\u{301}dit\r\nb -> db, db\r\n")
    expect result.exit_code == 0 and result.stdout == """
      Wave 1
        Group 1: db
      Wave 2
        Group 2: b, crédit
          cycle: b -> crédit -> b
      Complete: 3 services in 2 groups and 2 waves.

      """
  })
}

// The warnings about names that differ only in case.
import server/scenarios { run_command, write_file }
import ../main { with_tool }

test "names that differ only in case are different services, with a warning" with scenarios {
  with_tool(() => {
    input = "crédit -> https://pay/v2\nhttps://pay/v2 -> Crédit, /srv/db\nCRÉDIT\n"
    result = run_command("", input: input)
    expect result.exit_code == 0 and result.stdout == """
      Wave 1
        Group 1: /srv/db
        Group 2: CRÉDIT
        Group 3: Crédit
      Wave 2
        Group 4: https://pay/v2
      Wave 3
        Group 5: crédit
      Complete: 5 services in 5 groups and 3 waves.

      """
    expect result.stderr.starts_with(
      "These names differ only in case: CRÉDIT, Crédit, crédit\nSimulated "
    )
  })
}

test "the warning about case comes with any plan, but not with a refusal" with scenarios {
  with_tool(() => {
    write_file("slip", "a -> b\nb -> A\n")
    expect run_command("slip {each("", "--silent b")}").stderr
      .starts_with("These names differ only in case: A, a\nSimulated ")
    expect run_command("slip --book a 1").stderr.lines().size == 1
  })
}

// Letters with the same number are equal under simple case folding. That doesn't make ß into ss, or
// pair the Turkish İ and ı with i. J with a caron is two characters, where its lower case is one.
table Letter  | text: Str  | folded: Int {
  small_a     | "a"        | 1
  capital_a   | "A"        | 1
  cyrillic_a  | "\u{430}"  | 2
  small_s     | "s"        | 3
  long_s      | "ſ"        | 3
  sharp_s     | "ß"        | 4
  big_sharp_s | "ẞ"        | 4
  final_sigma | "ς"        | 5
  big_sigma   | "Σ"        | 5
  small_i     | "i"        | 6
  capital_i   | "I"        | 6
  dotted_i    | "İ"        | 7
  dotless_i   | "ı"        | 8
  j_caron     | "\u{1f0}"  | 9
  big_j_caron | "J\u{30c}" | 9
}

test "there's a warning for just each set of names that differ only in case" (
  spellings: [(Letter, Letter?); 16],
) with scenarios {
  folded = Map.of(spellings, ((first, second)) => {
    ("{first.text}{second?.text else ""}", (first.folded, second?.folded))
  })

  names = folded.keys().sorted()
  var expected = List<Text>()
  for name in names {
    alike = names.filter(other => folded[other] == folded[name])
    if alike.size > 1 {
      expected.push_unique("These names differ only in case: {alike.join(", ")}")
    }
  }

  with_tool(() => {
    result = run_command("", input: folded.keys().join("\n"))
    expect result.exit_code == 0 and result.stdout.contains("Complete: {names.size} service")
    expect result.stderr.cut_text("Simulated ").0.lines().map(line => "{line}") == expected
  })
}

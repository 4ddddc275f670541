// These tests run the real main on a simulated machine.
import random
import server/scenarios { CommandResult, run_command, start_command, write_file }
import /test/reference { Bank }
import ./model { Booking, Call, Small }

const bank: [u8] = embed "../examples/bank.txt"

fn with_tool(scene: fn()) {
  scenarios.run(main, autostart: false, () => {
    write_file("bank", bank)
    scene()
  })
}

fn refusal(message: Str) -> CommandResult {
  CommandResult { exit_code: 2, stderr: "convoy: {message}\n" }
}

const bank_plan = """
  Wave 1
    Group 1: archive
      cycle: archive -> archive
    Group 2: audit
    Group 3: customers
  Wave 2
    Group 4: accounts, ledger
      cycle: accounts -> ledger -> accounts
    Group 5: login
  Wave 3
    Group 6: cards, fraud, payments
      cycle: cards -> payments -> fraud -> cards
    Group 7: statements
  Wave 4
    Group 8: mobile
    Group 9: web
  Complete: 12 services in 9 groups and 4 waves.

  """

test "it prints the groups, their cycles and their waves" with scenarios {
  with_tool(() => {
    result = run_command("bank")
    expect result.exit_code == 0 and result.stdout == bank_plan
    expect result.stderr.starts_with("Simulated ") and result.stderr.lines().size == 1
  })
}

test "it reads standard input" with scenarios {
  with_tool(() => {
    expect run_command("", input: "a").stdout
      == "Wave 1\n  Group 1: a\nComplete: 1 service in 1 group and 1 wave.\n"
  })
}

test "bad input is refused" with scenarios {
  with_tool(() => {
    write_file("binary", [u8(255)])
    expect run_command("x") == refusal("\"x\": no such file or folder")
    expect run_command("binary") == refusal("the input isn't UTF-8")
    expect run_command("", input: "a\n-> b") == refusal("line 2: a service's name is missing")
  })
}

test "an arrow with no callee on its line is refused" with scenarios {
  with_tool(() => {
    (input, number) = each(
      ("{bank.utf8_lossy().cut_text(" accounts, audit").0}", 10),
      ("wiki\na -> # callees below\n  b\nb ->\n  a\n", 2),
    )

    advice = "a service with no calls is written as its name alone"
    expect run_command("", input: input)
      == refusal("line {number}: -> needs a callee, and {advice}")
  })
}

test "a diagram with no services is refused" with scenarios {
  with_tool(() => {
    input = each("", "# exported today\n\n")
    expect run_command("", input: input) == refusal("the diagram has no services")
  })
}

test "a diagram that's pasted from another tool is refused" with scenarios {
  with_tool(() => {
    (input, message) = each(
      ("# from a flowchart\na-->b\nb-->a\n", "line 2: a name can't end with \"-\" (U+002D)"),
      ("a -> b;\nb -> a;\n", "line 1: a name can't have \";\" (U+003B)"),
      ("a -> b\nb -> a;\n", "line 2: a name can't have \";\" (U+003B)"),
      ("web -> a\n\na=>b\n", "line 3: a name can't have \"=\" (U+003D)"),
      (
        "c#-api -> b\nb -> c#-api\n",
        "line 1: only a comment, after a space or a tab, can have \"#\" (U+0023)",
      ),
    )

    expect run_command("", input: input) == refusal(message)
  })
}

test "a line that's commented out with // is refused" with scenarios {
  with_tool(() => {
    line = each("//b -> a", "// b -> a", "//", "b -> //a", "b -> c, // a;", "//a ~> b", "//b ->")
    expect run_command("", input: "a -> b\n{line}\n{each("", "c;\n")}")
      == refusal("line 2: a name can't begin with //, and a comment begins with #")
  })
}

test "a name may have some signs, and a comment may have any" with scenarios {
  with_tool(() => {
    input = """
      #old; "a-->b"
      pay.v2/eu->$LEDGER01, c++ # was c#-api;
      $LEDGER01 -> pay.v2/eu, db:5432\t#tab
      crédit_eu-1@host -> c++

      """
    result = run_command("", input: input)
    expect result.exit_code == 0 and result.stdout == """
      Wave 1
        Group 1: c++
        Group 2: db:5432
      Wave 2
        Group 3: $LEDGER01, pay.v2/eu
          cycle: $LEDGER01 -> pay.v2/eu -> $LEDGER01
        Group 4: crédit_eu-1@host
      Complete: 5 services in 4 groups and 2 waves.

      """
  })
}

// The first is what joining two files gives, if each begins with a byte order mark.
test "an invisible character doesn't make a second service of the same name" with scenarios {
  with_tool(() => {
    (input, code) =
      each(("\u{feff}a -> b\n\u{feff}b -> a\n", "U+FEFF"), ("a -> b\nb -> a\u{200b}\n", "U+200B"))

    expect run_command("", input: input)
      == refusal("line 2: a name has a character that's invisible or can't be printed: {code}")
  })
}

test "an accent names the same service whether it's one character or two" with scenarios {
  with_tool(() => {
    write_file("accents", "cr\u{e9}dit -> b\nb -> cre\u{301}dit\n")
    expect run_command("accents").stdout == """
      Wave 1
        Group 1: b, crédit
          cycle: b -> crédit -> b
      Complete: 2 services in 1 group and 1 wave.

      """

    name = each("cr\u{e9}dit", "cre\u{301}dit")
    expect run_command("accents --silent {name}").stdout.contains("Unanswered: crédit\n")
  })
}

test "names that differ only in case are different services, with a warning" with scenarios {
  with_tool(() => {
    input = "crédit -> https://pay/v2\nhttps://pay/v2 -> Crédit, /srv/db\nCRÉDIT\n"
    result = run_command("", input: input)
    expect result.exit_code == 0 and result.stdout == """
      Wave 1
        Group 1: /srv/db
        Group 2: CRÉDIT
        Group 3: Crédit
      Wave 2
        Group 4: https://pay/v2
      Wave 3
        Group 5: crédit
      Complete: 5 services in 5 groups and 3 waves.

      """
    expect result.stderr.starts_with(
      "These names differ only in case: CRÉDIT, Crédit, crédit\nSimulated "
    )
  })
}

test "the warning about case comes with any plan, but not with a refusal" with scenarios {
  with_tool(() => {
    write_file("slip", "a -> b\nb -> A\n")
    expect run_command("slip {each("", "--silent b")}").stderr
      .starts_with("These names differ only in case: A, a\nSimulated ")
    expect run_command("slip --book a 1").stderr.lines().size == 1
  })
}

// Letters with the same number are equal under simple case folding. That doesn't make ß into ss, or
// pair the Turkish İ and ı with i. J with a caron is two characters, where its lower case is one.
table Letter  | text: Str  | folded: Int {
  small_a     | "a"        | 1
  capital_a   | "A"        | 1
  cyrillic_a  | "\u{430}"  | 2
  small_s     | "s"        | 3
  long_s      | "ſ"        | 3
  sharp_s     | "ß"        | 4
  big_sharp_s | "ẞ"        | 4
  final_sigma | "ς"        | 5
  big_sigma   | "Σ"        | 5
  small_i     | "i"        | 6
  capital_i   | "I"        | 6
  dotted_i    | "İ"        | 7
  dotless_i   | "ı"        | 8
  j_caron     | "\u{1f0}"  | 9
  big_j_caron | "J\u{30c}" | 9
}

test "there's a warning for just each set of names that differ only in case" (
  spellings: [(Letter, Letter?); 16],
) with scenarios {
  folded = Map.of(spellings, ((first, second)) => {
    ("{first.text}{second?.text else ""}", (first.folded, second?.folded))
  })

  names = folded.keys().sorted()
  var expected = List<Text>()
  for name in names {
    alike = names.filter(other => folded[other] == folded[name])
    if alike.size > 1 {
      expected.push_unique("These names differ only in case: {alike.join(", ")}")
    }
  }

  with_tool(() => {
    result = run_command("", input: folded.keys().join("\n"))
    expect result.exit_code == 0 and result.stdout.contains("Complete: {names.size} service")
    expect result.stderr.cut_text("Simulated ").0.lines().map(line => "{line}") == expected
  })
}

// U+0085 is what a mainframe's line ending becomes in UTF-8.
test "a comment doesn't swallow the lines of a file that has other line endings" with scenarios {
  with_tool(() => {
    (ending, code) = each(("\r", "U+000D"), ("\u{85}", "U+0085"))
    expect run_command("", input: bank.utf8_lossy().replace("\n", ending))
      == refusal("line 1: lines have to end with LF or CR LF, not {code}")
  })
}

test "a reader that goes away ends the tool with 141" with scenarios {
  with_tool(() => {
    process = start_command("bank")
    process.close_output()
    expect process.wait_for_exit(1m) == 141
  })
}

test "faults don't change what's printed" (seed: u16) with scenarios {
  with_tool(() => {
    result = run_command("bank --seed {seed} --loss 50 --repeats 30 --delay 9 --crashes 5")
    expect result.exit_code == 0 and result.stdout == bank_plan
  })
}

test "faults are on unless they're turned off" with scenarios {
  with_tool(() => {
    usual = run_command("bank").stderr
    expect not usual.contains("(0 lost)") and not usual.contains(" 0 crashes")
    expect run_command("bank --loss 0 --crashes 0").stderr.ends_with("(0 lost) and 0 crashes.\n")
  })
}

const plan_without_fraud = """
  Wave 1
    Group 1: archive
      cycle: archive -> archive
    Group 2: audit
    Group 3: customers
  Wave 2
    Group 4: accounts, ledger
      cycle: accounts -> ledger -> accounts
    Group 5: login
  Wave 3
    Group 6: statements
  Incomplete: no wave yet
    Group 7: cards
      members: incomplete, there may be more
      waiting for: fraud
    Group 8: mobile
      members: finished
      waiting for: fraud
    Group 9: payments
      members: incomplete, there may be more
      waiting for: fraud
    Group 10: web
      members: finished
      waiting for: fraud
  Unanswered: fraud
  Incomplete: 7 of 12 services placed in a wave.

  """

test "what depends on an unanswered agent is marked incomplete" with scenarios {
  with_tool(() => {
    option = each("--silent fraud", "--stop fraud 0", "--stop fraud 0 --stop fraud 900")
    result = run_command("bank {option}")
    expect result.exit_code == 1 and result.stdout == plan_without_fraud
  })
}

test "an agent that dies after the plan is made changes nothing" with scenarios {
  with_tool(() => {
    expect run_command("bank --stop fraud 900").stdout == bank_plan
  })
}

const plan_without_web = """
  Wave 1
    Group 1: archive
      cycle: archive -> archive
    Group 2: audit
    Group 3: customers
  Wave 2
    Group 4: accounts, ledger
      cycle: accounts -> ledger -> accounts
    Group 5: login
  Wave 3
    Group 6: cards, fraud, payments
      cycle: cards -> payments -> fraud -> cards
    Group 7: statements
  Wave 4
    Group 8: mobile
  Unanswered: web
  Incomplete: 11 of 12 services placed in a wave.

  """

test "a wave that was reported is kept when its agent dies during the wait" with scenarios {
  with_tool(() => {
    (options, expected) = each(
      ("--silent web", plan_without_web),
      ("--silent web --stop customers 50", plan_without_web),
      ("--silent fraud --stop customers 50 --loss 0 --crashes 0", plan_without_fraud),
    )

    result = run_command("bank {options}")
    expect result.exit_code == 1 and result.stdout == expected
  })
}

test "an agent that dies with no wave is unanswered, and needs nothing more" with scenarios {
  with_tool(() => {
    options = "--silent b --stop a 50 --stop c 50 --loss 0 --crashes 0"
    result = run_command(options, input: "a -> b, c\n")
    expect result.exit_code == 1 and result.stdout == """
      Wave 1
        Group 1: c
      Unanswered: a, b
      Incomplete: 1 of 3 services placed in a wave.

      """
  })
}

// With no faults, b hears from c at tick 1, and sends its wave in that same tick.
test "an agent works until its earliest stop, and no longer" with scenarios {
  with_tool(() => {
    write_file("chain", "a -> b\nb -> c")
    calm = "chain --loss 0 --repeats 0 --crashes 0 --delay 1"
    expect run_command("{calm} --stop b 2").exit_code == 0

    stops = each("--stop b 1", "--stop b 1 --stop b 2", "--stop b 2 --stop b 1")
    result = run_command("{calm} {stops}")
    expect result.exit_code == 1 and result.stdout == """
      Wave 1
        Group 1: c
      Incomplete: no wave yet
        Group 2: a
          members: finished
          waiting for: b
      Unanswered: b
      Incomplete: 1 of 3 services placed in a wave.

      """
  })
}

const hint = "An unanswered agent may only be slow. If it's running, try a greater --patience."

test "when live agents are called unanswered, it says that they may only be slow" with scenarios {
  with_tool(() => {
    result = run_command("bank --silent web --patience 7")
    expect result.exit_code == 1 and result.stdout.contains("Unanswered: accounts, cards, web\n")
    expect result.stderr.ends_with("\n{hint}\n")
  })
}

type ShortWait = Int where 1 <= it <= 30

test "the hint is on standard error just when the plan has an unanswered agent" (
  calls: List<Call>,
  death: (Small, ShortWait)?,
  patience: ShortWait,
  seed: u16,
) with scenarios {
  input = Bank { names: awkward_names, calls: calls.map(call => (Size(call.from), Size(call.to))) }
  stop = if death is some((service, at)) { "--stop {awkward_names[service]} {at}" } else { "" }
  with_tool(() => {
    result =
      run_command("--seed {seed} --loss 50 --patience {patience} {stop}", input: input.text())
    expected: List<Str> = if result.stdout.contains("Unanswered: ") { [hint] } else { [] }
    expect result.stderr.starts_with("These names differ only in case: S2, s2\nSimulated ")
    expect result.stderr.lines()[2..] == expected and not result.stdout.contains(hint)
  })
}

test "an incomplete plan that blames nobody has no hint" with scenarios {
  with_tool(() => {
    result = run_command("--seed 36 --loss 50 --patience 10", input: "a -> b")
    expect result.exit_code == 1 and not result.stdout.contains("Unanswered: ")
    expect not result.stderr.contains(hint)
  })
}

// The plan is the same whatever the faults, so only the traffic shows an option that's ignored.
test "each option reaches the simulation" with scenarios {
  truth = diagram.parse(bank.utf8_lossy())
  outcome = simulation.run(truth, Scenario {
    seed: 7,
    faults: Faults { loss: 20.0, repeats: 40.0, max_delay: 6 },
    crashes: 3.0,
    stops: Map.of_pairs([(truth.find("fraud") else panic("it's in the bank"), Int(4))]),
    patience: 90,
  })

  with_tool(() => {
    faults = "--loss 20 --repeats 40 --delay 6 --crashes 3"
    result = run_command("bank --seed 7 {faults} --stop fraud 4 --patience 90")
    expect result.stderr == "{printout.traffic_line(outcome)}\n{hint}\n"
  })
}

test "bad options are refused" with scenarios {
  with_tool(() => {
    expect run_command("bank --silent nobody") == refusal("there's no service named nobody")
    option = each("--loss 101", "--loss NaN", "--crashes -1", "--delay 0", "--patience 0")
    result = run_command("bank {option}")
    expect result.exit_code == 2 and result.stdout == ""
  })
}

fn expect_reference_output(tried: Bank, seed: u16) {
  with_tool(() => {
    faults = "--seed {seed} --loss 30 --repeats 20 --delay 5 --crashes 3 --patience 400"
    result = run_command("{faults} {tried.options().join(" ")}", input: tried.text())
    expect result.stdout == tried.expected_output()
    expect result.exit_code == tried.exit_code()
    if tried.refusal() is some(start) { expect result.stderr.starts_with(start) }
  })
}

// They're out of order, and their byte order isn't that of a dictionary or of their numbers.
const awkward_names: List<Text> = ["s2", "é", "s10", "S2", "s", "a-b+", "Wave"]

test "all that's printed for a small diagram matches the reference" (
  calls: List<Call>,
  bridged: [Call?; 5],
  quiet: [Small?; 3],
  max_others: Few?,
  seed: u16,
) with scenarios {
  extra = bridged.filter_map(slot => slot.map(call => (Size(call.from), Size(call.to))))
  small = Bank {
    names: awkward_names,
    calls: calls.map(call => (Size(call.from), Size(call.to))) + extra,
    bridges: extra.filter(((from, to)) => from != to),
    silent: quiet.filter_map(service => service.map(number => Size(number))),
    max_group: max_others.map(count => count + 1),
  }

  expect_reference_output(small, seed)
}

// Past 64 services, a set of labels takes several words.
type ServiceCount = Int where 8 <= it <= 140
type Few = Int where 0 <= it <= 3

test "all that's printed for a larger diagram matches the reference" (
  size: ServiceCount,
  silent_count: Few,
  bridged_tenths: Few,
  max_others: Small?,
  seed: u16,
) with scenarios {
  // Most calls go a little way down, which gives many waves and groups of all sizes.
  var rng = random.new(seed), calls = List<(Size, Size)>()
  for _ in 0..2 * size {
    from = rng.below(size)
    calls.push((Size(from), Size(rng.between(max(from - 12, 0), min(from + 5, size - 1)))))
  }

  names = List.filled_by(size, service => "s{service}")
  silent = List.filled_by(silent_count, _ => Size(rng.below(size)))
  bridged = calls.filter(((from, to)) => from != to and rng.below(10) < bridged_tenths)
  max_group = max_others.map(count => count + 1)
  expect_reference_output(Bank { names, calls, bridges: bridged, silent, max_group }, seed)
}

test "a bridge for anything but a call between two services is refused" with scenarios {
  with_tool(() => {
    (input, message) = each(
      ("a -> b\nb -> c\nb ~> a\nc -> a\n", "line 3: there's no call b -> a to bridge"),
      ("a -> b\na ~> b, c, a\n", "line 2: there's no call a -> c to bridge"),
      ("c ~> b\na -> b\na ~>\n", "line 1: there's no call c -> b to bridge"),
      ("a -> a\n\na ~> a\n", "line 3: a call from a to itself can't be bridged"),
      ("a -> b\na ~> # b\n", "line 2: a bridge has to name a callee after ~>"),
      (
        "a -> b ~> c\n",
        "line 1: a line can't have both arrows, -> and ~>, but found \"~\" (U+007E)",
      ),
    )

    expect run_command("", input: input) == refusal(message)
  })
}

test "each bridge is listed once, with when it's needed" with scenarios {
  with_tool(() => {
    input = """
      x~>y # before its call
      x -> y
      y -> x
      y ~> x
      a -> b, c, d
      b -> c
      c -> a, d
      a ~> d, c
      x ~> y

      """
    result = run_command("", input: input)
    expect result.exit_code == 0 and result.stdout == """
      Wave 1
        Group 1: d
        Group 2: x
        Group 3: y
      Wave 2
        Group 4: a, b, c
          cycle: a -> b -> c -> a
      Bridges
        a ~> c: not needed
        a ~> d: not needed
        x ~> y: needed in wave 1
        y ~> x: needed in wave 1
      Complete: 6 services in 4 groups and 2 waves.

      """
  })
}

test "an unanswered agent holds nothing up through a bridge" with scenarios {
  with_tool(() => {
    result = run_command("--silent old", input: "a -> b\nb -> a, old\nweb -> a\nb ~> old\n")
    expect result.exit_code == 1 and result.stdout == """
      Wave 1
        Group 1: a, b
          cycle: a -> b -> a
      Wave 2
        Group 2: web
      Bridges
        b ~> old: incomplete
      Unanswered: old
      Incomplete: 3 of 4 services placed in a wave.

      """
  })
}

test "--max-group has to be a whole number, and at least 1" with scenarios {
  with_tool(() => {
    result =
      run_command("--max-group {each("0", "-1", "1.5", "1e3", "two", "")}", input: "a -> b\n")
    expect result.exit_code == 2 and result.stdout == "" and result.stderr.contains("--max-group")
  })
}

test "just the groups with more members than --max-group are too large" with scenarios {
  with_tool(() => {
    expect run_command("bank --max-group {each(3, Int.max_value())}").stdout == bank_plan

    result = run_command("bank --max-group 2")
    expect result.exit_code == 0 and result.stdout.count("too large") == 1
    expect result.stdout.contains("-> cards\n    too large: 3 services\n  Group 7")
  })
}

test "a group that's too large gets suggestions" with scenarios {
  with_tool(() => {
    result = run_command("bank --max-group 2")
    expect result.exit_code == 0 and result.stdout == """
      Wave 1
        Group 1: archive
          cycle: archive -> archive
        Group 2: audit
        Group 3: customers
      Wave 2
        Group 4: accounts, ledger
          cycle: accounts -> ledger -> accounts
        Group 5: login
      Wave 3
        Group 6: cards, fraud, payments
          cycle: cards -> payments -> fraud -> cards
          too large: 3 services
        Group 7: statements
      Wave 4
        Group 8: mobile
        Group 9: web
      Suggested bridges
        payments ~> fraud # group 6
      Complete: 12 services in 9 groups and 4 waves.

      """
  })
}

test "a suggestion can be pasted into the diagram" with scenarios {
  with_tool(() => {
    input = "{bank.utf8_lossy()}  payments ~> fraud # group 6\n"
    result = run_command("--max-group 2", input: input)
    expect result.exit_code == 0 and result.stdout == """
      Wave 1
        Group 1: archive
          cycle: archive -> archive
        Group 2: audit
        Group 3: customers
      Wave 2
        Group 4: accounts, ledger
          cycle: accounts -> ledger -> accounts
        Group 5: login
      Wave 3
        Group 6: payments
        Group 7: statements
      Wave 4
        Group 8: cards
        Group 9: web
      Wave 5
        Group 10: fraud
        Group 11: mobile
      Bridges
        payments ~> fraud: needed from wave 3 to wave 5
      Complete: 12 services in 11 groups and 5 waves.

      """
  })
}

test "a bridge that the suggestions rely on is to be kept" with scenarios {
  with_tool(() => {
    result = run_command("--max-group 1", input: "a -> b, c\nb -> a, c\nc -> a\na ~> c\n")
    expect result.exit_code == 0 and result.stdout == """
      Wave 1
        Group 1: a, b, c
          cycle: a -> b -> a
          too large: 3 services
      Bridges
        a ~> c: keep it if group 1 is split
      Suggested bridges
        a ~> b # group 1
      Complete: 3 services in 1 group and 1 wave.

      """
  })
}

test "only a bridge with both ends in a group that's too large is to be kept" with scenarios {
  with_tool(() => {
    input = "a -> b, c, d\nb -> c\nc -> a\nx -> y, z\ny -> x\nz -> y\na ~> c, d\nx ~> z\n"
    result = run_command("--max-group 2", input: input)
    expect result.exit_code == 0 and result.stdout == """
      Wave 1
        Group 1: a, b, c
          cycle: a -> b -> c -> a
          too large: 3 services
        Group 2: d
        Group 3: x, y
          cycle: x -> y -> x
      Wave 2
        Group 4: z
      Bridges
        a ~> c: keep it if group 1 is split
        a ~> d: needed in wave 1
        x ~> z: needed from wave 1 to wave 2
      Suggested bridges
        c ~> a # group 1
      Complete: 7 services in 4 groups and 2 waves.

      """
  })
}

// The members of each group that a printed plan doesn't call incomplete.
fn finished_groups(printed: Str) -> List<List<Text>> {
  printed.split_text("  Group ")
    .list()[1..]
    .filter(group => not group.contains("members: incomplete"))
    .map(group => group.lines()[0].words().list()[1..].map(word => "{word.trim_suffix(",")}"))
}

// The ~> lines of a printed plan, apart from the bridges that it calls not needed.
fn advised_bridges(printed: Str) -> Text {
  printed.lines()
    .filter(line => line.contains("~>") and not line.ends_with(": not needed"))
    .map(line => line.cut(':').0)
    .join("\n")
}

test "with just the bridges that a plan advises, its finished groups are small enough" (
  calls: [Call; 14],
  bridged: [Call; 5],
  quiet: Small?,
  booking: Booking?,
  max_others: Few,
) with scenarios {
  extra = bridged.map(call => (Size(call.from), Size(call.to)))
  unbridged = Bank {
    names: awkward_names,
    calls: calls.map(call => (Size(call.from), Size(call.to))) + extra,
  }

  first = Bank {
    ..unbridged,
    bridges: extra.filter(((from, to)) => from != to),
    silent: [quiet].filter_map(service => service.map(number => Size(number))),
    max_group: max_others + 1,
    booked: Map.of([booking].filter_map(slot => slot), late => (Size(late.service), late.wave + 6)),
  }

  with_tool(() => {
    advice = run_command(first.options().join(" "), input: first.text())
    followed = run_command("", input: "{unbridged.text()}\n{advised_bridges(advice.stdout)}")
    expect advice.exit_code is 0 | 1 and followed.exit_code == 0

    finished = Set.of(finished_groups(advice.stdout).flat_map(members => members))
    for members in finished_groups(followed.stdout) {
      if members.any(member => finished.has(member)) { expect members.size <= max_others + 1 }
    }
  })
}

test "a load counts only the unbridged calls from other members" with scenarios {
  with_tool(() => {
    input = """
      a -> b, hub
      b -> a, hub
      c -> a, hub
      hub -> c, web
      web -> a, b, c, hub, web
      x -> web
      hub ~> c

      """
    result = run_command("--max-group 2", input: input)
    expect result.exit_code == 0 and result.stdout == """
      Wave 1
        Group 1: a, b, c, hub, web
          cycle: a -> b -> a
          too large: 5 services
      Wave 2
        Group 2: x
      Bridges
        hub ~> c: keep it if group 1 is split
      Suggested bridges
        hub ~> web # group 1
      Complete: 6 services in 2 groups and 2 waves.

      """
  })
}

test "a finished group gets suggestions even with no wave, and no other does" with scenarios {
  with_tool(() => {
    input = """
      a -> b, c
      b -> c
      c -> a, old
      a ~> c
      p -> q
      q -> p, old
      old -> p
      y -> z
      z -> y, z

      """
    result = run_command("--silent old --max-group 1", input: input)
    expect result.exit_code == 1 and result.stdout == """
      Wave 1
        Group 1: y, z
          cycle: y -> z -> y
          too large: 2 services
      Incomplete: no wave yet
        Group 2: a, b, c
          cycle: a -> b -> c -> a
          members: finished
          waiting for: old
          too large: 3 services
        Group 3: p, q
          cycle: p -> q -> p
          members: incomplete, there may be more
          waiting for: old
          too large: 2 services
      Bridges
        a ~> c: keep it if group 2 is split
      Suggested bridges
        z ~> y # group 1
        c ~> a # group 2
      Unanswered: old
      Incomplete: 2 of 8 services placed in a wave.

      """
  })
}

test "with no bridges, --max-group only adds lines, even to a plan that's cut short" (
  calls: List<Call>,
  max_others: Few,
  patience: ShortWait,
  seed: u16,
) with scenarios {
  input = Bank { names: awkward_names, calls: calls.map(call => (Size(call.from), Size(call.to))) }
  faults = "--seed {seed} --loss 50 --patience {patience}"
  with_tool(() => {
    plain = run_command(faults, input: input.text())
    limited = run_command("{faults} --max-group {max_others + 1}", input: input.text())
    additions = ["too large: ", "Suggested bridges", " # group "]
    rest = limited.stdout.lines().filter(line => not additions.any(words => line.contains(words)))
    expect plain == CommandResult { ..limited, stdout: "{rest.join("\n")}\n" }
  })
}

// The bank's plan, with `ending` in place of all that's after wave 3.
fn bank_plan_ending(ending: Str) -> Text { bank_plan.cut_text("Wave 4").0 + ending }

test "a booked service moves in its wave, and an empty wave has no heading" with scenarios {
  with_tool(() => {
    result = run_command("bank --book web 6")
    expect result.exit_code == 0
      and result.stdout == bank_plan_ending("""
        Wave 4
          Group 8: mobile
        Wave 6
          Group 9: web
            booked: web for wave 6
        Complete: 12 services in 9 groups and 6 waves.

        """)
  })
}

test "a booking is shown once, even if it's repeated or changes nothing" with scenarios {
  with_tool(() => {
    result = run_command("bank --book mobile 5 --book web 4 --book mobile 5")
    expect result.exit_code == 0
      and result.stdout == bank_plan_ending("""
        Wave 4
          Group 8: web
            booked: web for wave 4
        Wave 5
          Group 9: mobile
            booked: mobile for wave 5
        Complete: 12 services in 9 groups and 5 waves.

        """)
  })
}

test "the last line counts the empty waves too" with scenarios {
  with_tool(() => {
    result = run_command("--book archive 3 --book wiki 100000", input: "archive -> archive\nwiki\n")
    expect result.exit_code == 0 and result.stdout == """
      Wave 3
        Group 1: archive
          booked: archive for wave 3
          cycle: archive -> archive
      Wave 100000
        Group 2: wiki
          booked: wiki for wave 100000
      Complete: 2 services in 2 groups and 100,000 waves.

      """
  })
}

test "a booking delays its group and their callers, but not through a bridge" with scenarios {
  with_tool(() => {
    input = "a -> b\nb -> \u{e9}\n\u{e9} -> a, db\nweb -> a\nwiki -> a\nwiki ~> a\n"
    result = run_command("--book e\u{301} 100000 --book b 100000 --book wiki 2", input: input)
    expect result.exit_code == 0 and result.stdout == """
      Wave 1
        Group 1: db
      Wave 2
        Group 2: wiki
          booked: wiki for wave 2
      Wave 100000
        Group 3: a, b, é
          booked: b for wave 100000
          booked: é for wave 100000
          cycle: a -> b -> é -> a
      Wave 100001
        Group 4: web
      Bridges
        wiki ~> a: needed from wave 2 to wave 100000
      Complete: 6 services in 4 groups and 100,001 waves.

      """
  })
}

test "a booking is kept in an incomplete plan" with scenarios {
  with_tool(() => {
    input = "web -> login\nstatements -> archive\n"
    result = run_command("--book web 4 --silent archive", input: input)
    expect result.exit_code == 1 and result.stdout == """
      Wave 1
        Group 1: login
      Wave 4
        Group 2: web
          booked: web for wave 4
      Incomplete: no wave yet
        Group 3: statements
          members: finished
          waiting for: archive
      Unanswered: archive
      Incomplete: 2 of 4 services placed in a wave.

      """
  })
}

test "a booking gives no wave to what's unanswered, or waits for an answer" with scenarios {
  with_tool(() => {
    result = run_command("--book web 4 --book login 2 --silent login", input: "web -> login\n")
    expect result.exit_code == 1 and result.stdout == """
      Incomplete: no wave yet
        Group 1: web
          booked: web for wave 4 (not confirmed)
          members: finished
          waiting for: login
      Unanswered: login
        booked: login for wave 2 (not confirmed)
      Incomplete: 0 of 2 services placed in a wave.

      """
  })
}

test "bookings that no answer could keep aren't shown as confirmed" with scenarios {
  with_tool(() => {
    options = "--silent x --book a 3 --book b 3 --book x 1"
    result = run_command(options, input: "a -> b\nb -> x\nx -> a\n")
    expect result.exit_code == 1 and result.stdout == """
      Incomplete: no wave yet
        Group 1: a
          booked: a for wave 3 (not confirmed)
          members: incomplete, there may be more
          waiting for: x
        Group 2: b
          booked: b for wave 3 (not confirmed)
          members: incomplete, there may be more
          waiting for: x
      Unanswered: x
        booked: x for wave 1 (not confirmed)
      Incomplete: 0 of 3 services placed in a wave.

      """
  })
}

test "a clash that only an unanswered agent's calls show is left unconfirmed" with scenarios {
  with_tool(() => {
    booked = "bank --book cards 5 --book payments 3"
    result = run_command("{booked} --silent fraud")
    expected = plan_without_fraud
      .replace(": cards\n", ": cards\n    booked: cards for wave 5 (not confirmed)\n")
      .replace(": payments\n", ": payments\n    booked: payments for wave 3 (not confirmed)\n")
    expect result.exit_code == 1 and result.stdout == expected
    expect run_command(booked).exit_code == 2
  })
}

test "the bookings of unanswered services are listed by name" with scenarios {
  with_tool(() => {
    silent = "--silent web --silent old --silent archive"
    booked = "--book web 1 --book login 2 --book statements 5 --book archive 4"
    result = run_command("{silent} {booked}", input: "web -> old\nlogin\nstatements -> archive\n")
    expect result.exit_code == 1 and result.stdout == """
      Wave 2
        Group 1: login
          booked: login for wave 2
      Incomplete: no wave yet
        Group 2: statements
          booked: statements for wave 5 (not confirmed)
          members: finished
          waiting for: archive
      Unanswered: archive, old, web
        booked: archive for wave 4 (not confirmed)
        booked: web for wave 1 (not confirmed)
      Incomplete: 1 of 5 services placed in a wave.

      """
  })
}

test "a booking needs a known service and just one wave" with scenarios {
  with_tool(() => {
    (options, message) = each(
      ("--book wbe 6", "there's no service named wbe"),
      ("--book web 5 --book web 6", "web is booked for both wave 5 and wave 6"),
      ("--book \u{e9} 6 --book e\u{301} 5", "é is booked for both wave 6 and wave 5"),
    )

    expect run_command(options, input: "web -> login\né\n") == refusal(message)
  })
}

test "a booked wave has to be a whole number from 1 to 100,000" with scenarios {
  with_tool(() => {
    wave = each("0", "100001", "-1", "1.5", "1,000", "six", "99999999999999999999", "")
    result = run_command("--book web {wave}", input: "web -> login\n")
    expect result.exit_code == 2 and result.stdout == ""
    expect result.stderr.lines()[0].contains("--book")
  })
}

test "a booking that would split a group, or come too soon, is refused" with scenarios {
  with_tool(() => {
    (options, earliest, reason) = each(
      ("", 3, "the groups that it depends on have to move first"),
      ("--book fraud 5", 5, "it depends on fraud, which is booked for wave 5"),
      ("--book audit 5", 7, "it depends on audit, which is booked for wave 5"),
      ("--book audit 5 --silent customers", 7, "it depends on audit, which is booked for wave 5"),
    )

    expect run_command("bank --book cards 2 {options}") == refusal(
      "cards is booked for wave 2, but can't move before wave {earliest}, since {reason}"
    )
  })
}

test "a plan or a refusal with bookings matches the reference" (
  calls: List<Call>,
  bridged: Call?,
  first: Booking,
  others: [Booking?; 2],
  quiet: [Small?; 2],
  seed: u16,
) with scenarios {
  extra = [bridged].filter_map(slot => slot.map(call => (Size(call.from), Size(call.to))))
  booked = others.filter_map(slot => slot) + [first]
  small = Bank {
    names: awkward_names,
    calls: calls.map(call => (Size(call.from), Size(call.to))) + extra,
    bridges: extra.filter(((from, to)) => from != to),
    silent: quiet.filter_map(service => service.map(number => Size(number))),
    max_group: 2,
    booked: Map.of(booked, booking => (Size(booking.service), Int(booking.wave))),
  }

  expect_reference_output(small, seed)
}

test "whatever the faults, a plan shows each booking once: in its wave, or as not confirmed" (
  calls: [Call?; 8],
  first: Booking,
  others: [Booking?; 2],
  death: (Small, ShortWait)?,
  quiet: Small?,
  patience: ShortWait,
  seed: u16,
) with scenarios {
  bookings = others.filter_map(slot => slot) + [first]
  small = Bank {
    names: awkward_names,
    calls: calls.filter_map(slot => slot.map(call => (Size(call.from), Size(call.to)))),
    silent: [quiet].filter_map(service => service.map(number => Size(number))),
    booked: Map.of(bookings, booking => (Size(booking.service), Int(booking.wave))),
  }

  stop = if death is some((service, at)) { "--stop {awkward_names[service]} {at}" } else { "" }
  faults = "--seed {seed} --loss 30 --patience {patience} {stop}"
  with_tool(() => {
    result = run_command("{faults} {small.options().join(" ")}", input: small.text())
    if result.exit_code == 2 {
      expect result.stdout == "" and result.stderr.contains("but can't move before wave")
      return
    }

    for service, wave in small.booked {
      booking = "booked: {awkward_names[service]} for wave "
      shown = lines_under_headings(result.stdout, booking)
      expect shown.size == 1

      (heading, line) = shown[0]
      if heading.starts_with("Wave ") {
        expect heading == "Wave {wave}" and line == "{booking}{wave}"
      } else {
        expect line == "{booking}{wave} (not confirmed)"
      }
    }
  })
}

// Each indented line that begins with `start`, trimmed, with the heading that it's under.
fn lines_under_headings(printed: Str, start: Str) -> List<(Text, Text)> {
  var found = List<(Text, Text)>(), heading = ""
  for line in printed.lines() {
    if not line.starts_with(" ") { heading = line }
    if line.trim().starts_with(start) { found.push((heading, line.trim())) }
  }

  found
}

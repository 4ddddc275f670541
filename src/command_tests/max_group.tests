// --max-group, its suggestions and the bridges that they rely on.
import server/scenarios { CommandResult, run_command }
import /test/reference { Bank }
import ../main { with_tool }
import ../model { Booking, Small, SmallCall }
import ./bank { bank_file, bank_plan, bank_plan_from }
import ./generated { Few, ShortWait, filled, small_bank }

// The members of each group that a printed plan doesn't call incomplete.
fn finished_groups(printed: Str) -> List<List<Text>> {
  printed.split_text("  Group ")
    .list()[1..]
    .filter(group => not group.contains("members: incomplete"))
    .map(group => group.lines()[0].words().list()[1..].map(word => "{word.trim_suffix(",")}"))
}

// The ~> lines of a printed plan, apart from the bridges that it calls not needed.
fn advised_bridges(printed: Str) -> Text {
  printed.lines()
    .filter(line => line.contains("~>") and not line.ends_with(": not needed"))
    .map(line => line.cut(':').0)
    .join("\n")
}

test "--max-group has to be a whole number, and at least 1" with scenarios {
  with_tool(() => {
    result =
      run_command("--max-group {each("0", "-1", "1.5", "1e3", "two", "")}", input: "a -> b\n")
    expect result.exit_code == 2 and result.stdout == "" and result.stderr.contains("--max-group")
  })
}

test "just the groups with more members than --max-group are too large" with scenarios {
  with_tool(() => {
    expect run_command("bank --max-group {each(3, Int.max_value())}").stdout == bank_plan

    result = run_command("bank --max-group 2")
    expect result.exit_code == 0 and result.stdout.count("too large") == 1
    expect result.stdout.contains("-> cards\n    too large: 3 services\n  Group 7")
  })
}

test "a group that's too large gets suggestions" with scenarios {
  with_tool(() => {
    result = run_command("bank --max-group 2")
    expect result.exit_code == 0
      and result.stdout == bank_plan_from(wave: 3, """
        Wave 3
          Group 6: cards, fraud, payments
            cycle: cards -> payments -> fraud -> cards
            too large: 3 services
          Group 7: statements
        Wave 4
          Group 8: mobile
          Group 9: web
        Suggested bridges
          payments ~> fraud # group 6
        Complete: 12 services in 9 groups and 4 waves.

        """)
  })
}

test "a suggestion can be pasted into the diagram" with scenarios {
  with_tool(() => {
    input = "{bank_file.utf8_lossy()}  payments ~> fraud # group 6\n"
    result = run_command("--max-group 2", input: input)
    expect result.exit_code == 0
      and result.stdout == bank_plan_from(wave: 3, """
        Wave 3
          Group 6: payments
          Group 7: statements
        Wave 4
          Group 8: cards
          Group 9: web
        Wave 5
          Group 10: fraud
          Group 11: mobile
        Bridges
          payments ~> fraud: needed from wave 3 to wave 5
        Complete: 12 services in 11 groups and 5 waves.

        """)
  })
}

test "a bridge that the suggestions rely on is to be kept" with scenarios {
  with_tool(() => {
    result = run_command("--max-group 1", input: "a -> b, c\nb -> a, c\nc -> a\na ~> c\n")
    expect result.exit_code == 0 and result.stdout == """
      Wave 1
        Group 1: a, b, c
          cycle: a -> b -> a
          too large: 3 services
      Bridges
        a ~> c: keep it if group 1 is split
      Suggested bridges
        a ~> b # group 1
      Complete: 3 services in 1 group and 1 wave.

      """
  })
}

test "only a bridge with both ends in a group that's too large is to be kept" with scenarios {
  with_tool(() => {
    input = "a -> b, c, d\nb -> c\nc -> a\nx -> y, z\ny -> x\nz -> y\na ~> c, d\nx ~> z\n"
    result = run_command("--max-group 2", input: input)
    expect result.exit_code == 0 and result.stdout == """
      Wave 1
        Group 1: a, b, c
          cycle: a -> b -> c -> a
          too large: 3 services
        Group 2: d
        Group 3: x, y
          cycle: x -> y -> x
      Wave 2
        Group 4: z
      Bridges
        a ~> c: keep it if group 1 is split
        a ~> d: needed in wave 1
        x ~> z: needed from wave 1 to wave 2
      Suggested bridges
        c ~> a # group 1
      Complete: 7 services in 4 groups and 2 waves.

      """
  })
}

test "with just the bridges that a plan advises, its finished groups are small enough" (
  calls: [SmallCall; 14],
  bridged: [SmallCall; 5],
  quiet: Small?,
  booking: Booking?,
  max_others: Few,
) with scenarios {
  // The booking is late enough that it can always be kept.
  first = Bank {
    ..small_bank(calls, bridged, filled([quiet]), max_group: max_others + 1),
    bookings: Map.of(filled([booking]), late => (Size(late.service), late.wave + 6)),
  }

  unbridged = Bank { ..first, bridges: [] }
  with_tool(() => {
    advice = run_command(first.options().join(" "), input: first.text())
    followed = run_command("", input: "{unbridged.text()}\n{advised_bridges(advice.stdout)}")
    expect advice.exit_code is 0 | 1 and followed.exit_code == 0

    finished = Set.of(finished_groups(advice.stdout).flat_map(members => members))
    for members in finished_groups(followed.stdout) {
      if members.any(member => finished.has(member)) { expect members.size <= max_others + 1 }
    }
  })
}

test "a load counts only the unbridged calls from other members" with scenarios {
  with_tool(() => {
    input = """
      a -> b, hub
      b -> a, hub
      c -> a, hub
      hub -> c, web
      web -> a, b, c, hub, web
      x -> web
      hub ~> c

      """
    result = run_command("--max-group 2", input: input)
    expect result.exit_code == 0 and result.stdout == """
      Wave 1
        Group 1: a, b, c, hub, web
          cycle: a -> b -> a
          too large: 5 services
      Wave 2
        Group 2: x
      Bridges
        hub ~> c: keep it if group 1 is split
      Suggested bridges
        hub ~> web # group 1
      Complete: 6 services in 2 groups and 2 waves.

      """
  })
}

test "a finished group gets suggestions even with no wave, and no other does" with scenarios {
  with_tool(() => {
    input = """
      a -> b, c
      b -> c
      c -> a, old
      a ~> c
      p -> q
      q -> p, old
      old -> p
      y -> z
      z -> y, z

      """
    result = run_command("--silent old --max-group 1", input: input)
    expect result.exit_code == 1 and result.stdout == """
      Wave 1
        Group 1: y, z
          cycle: y -> z -> y
          too large: 2 services
      Incomplete: no wave yet
        Group 2: a, b, c
          cycle: a -> b -> c -> a
          members: finished
          waiting for: old
          too large: 3 services
        Group 3: p, q
          cycle: p -> q -> p
          members: incomplete, there may be more
          waiting for: old
          too large: 2 services
      Bridges
        a ~> c: keep it if group 2 is split
      Suggested bridges
        z ~> y # group 1
        c ~> a # group 2
      Unanswered: old
      Incomplete: 2 of 8 services placed in a wave.

      """
  })
}

test "with no bridges, --max-group only adds lines, even to a plan that's cut short" (
  calls: List<SmallCall>,
  max_others: Few,
  patience: ShortWait,
  seed: u16,
) with scenarios {
  input = small_bank(calls)
  faults = "--seed {seed} --loss 50 --patience {patience}"
  with_tool(() => {
    plain = run_command(faults, input: input.text())
    limited = run_command("{faults} --max-group {max_others + 1}", input: input.text())
    additions = ["too large: ", "Suggested bridges", " # group "]
    rest = limited.stdout.lines().filter(line => not additions.any(words => line.contains(words)))
    expect plain == CommandResult { ..limited, stdout: "{rest.join("\n")}\n" }
  })
}

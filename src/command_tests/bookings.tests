// --book, and how a booking is shown or refused.
import server/scenarios { run_command }
import ../main { refusal, with_tool }
import ../model { Booking, Small, SmallCall }
import ./bank { bank_plan_from, plan_without_fraud }
import ./generated { ShortWait, filled, small_bank, stop_option }

// Each indented line that begins with `start`, trimmed, with the heading that it's under.
fn lines_under_headings(printed: Str, start: Str) -> List<(Text, Text)> {
  var found = List<(Text, Text)>(), heading = ""
  for line in printed.lines() {
    if not line.starts_with(" ") { heading = line }
    if line.trim().starts_with(start) { found.push((heading, line.trim())) }
  }

  found
}

test "a booked service moves in its wave, and an empty wave has no heading" with scenarios {
  with_tool(() => {
    result = run_command("bank --book web 6")
    expect result.exit_code == 0
      and result.stdout == bank_plan_from(wave: 4, """
        Wave 4
          Group 8: mobile
        Wave 6
          Group 9: web
            booked: web for wave 6
        Complete: 12 services in 9 groups and 6 waves.

        """)
  })
}

test "a booking is shown once, even if it's repeated or changes nothing" with scenarios {
  with_tool(() => {
    result = run_command("bank --book mobile 5 --book web 4 --book mobile 5")
    expect result.exit_code == 0
      and result.stdout == bank_plan_from(wave: 4, """
        Wave 4
          Group 8: web
            booked: web for wave 4
        Wave 5
          Group 9: mobile
            booked: mobile for wave 5
        Complete: 12 services in 9 groups and 5 waves.

        """)
  })
}

test "the last line counts the empty waves too" with scenarios {
  with_tool(() => {
    result = run_command("--book archive 3 --book wiki 100000", input: "archive -> archive\nwiki\n")
    expect result.exit_code == 0 and result.stdout == """
      Wave 3
        Group 1: archive
          booked: archive for wave 3
          cycle: archive -> archive
      Wave 100000
        Group 2: wiki
          booked: wiki for wave 100000
      Complete: 2 services in 2 groups and 100,000 waves.

      """
  })
}

test "a booking delays its group and their callers, but not through a bridge" with scenarios {
  with_tool(() => {
    input = "a -> b\nb -> \u{e9}\n\u{e9} -> a, db\nweb -> a\nwiki -> a\nwiki ~> a\n"
    result = run_command("--book e\u{301} 100000 --book b 100000 --book wiki 2", input: input)
    expect result.exit_code == 0 and result.stdout == """
      Wave 1
        Group 1: db
      Wave 2
        Group 2: wiki
          booked: wiki for wave 2
      Wave 100000
        Group 3: a, b, é
          booked: b for wave 100000
          booked: é for wave 100000
          cycle: a -> b -> é -> a
      Wave 100001
        Group 4: web
      Bridges
        wiki ~> a: needed from wave 2 to wave 100000
      Complete: 6 services in 4 groups and 100,001 waves.

      """
  })
}

test "a booking is kept in an incomplete plan" with scenarios {
  with_tool(() => {
    input = "web -> login\nstatements -> archive\n"
    result = run_command("--book web 4 --silent archive", input: input)
    expect result.exit_code == 1 and result.stdout == """
      Wave 1
        Group 1: login
      Wave 4
        Group 2: web
          booked: web for wave 4
      Incomplete: no wave yet
        Group 3: statements
          members: finished
          waiting for: archive
      Unanswered: archive
      Incomplete: 2 of 4 services placed in a wave.

      """
  })
}

test "a booking gives no wave to what's unanswered, or waits for an answer" with scenarios {
  with_tool(() => {
    result = run_command("--book web 4 --book login 2 --silent login", input: "web -> login\n")
    expect result.exit_code == 1 and result.stdout == """
      Incomplete: no wave yet
        Group 1: web
          booked: web for wave 4 (not confirmed)
          members: finished
          waiting for: login
      Unanswered: login
        booked: login for wave 2 (not confirmed)
      Incomplete: 0 of 2 services placed in a wave.

      """
  })
}

test "bookings that no answer could keep aren't shown as confirmed" with scenarios {
  with_tool(() => {
    options = "--silent x --book a 3 --book b 3 --book x 1"
    result = run_command(options, input: "a -> b\nb -> x\nx -> a\n")
    expect result.exit_code == 1 and result.stdout == """
      Incomplete: no wave yet
        Group 1: a
          booked: a for wave 3 (not confirmed)
          members: incomplete, there may be more
          waiting for: x
        Group 2: b
          booked: b for wave 3 (not confirmed)
          members: incomplete, there may be more
          waiting for: x
      Unanswered: x
        booked: x for wave 1 (not confirmed)
      Incomplete: 0 of 3 services placed in a wave.

      """
  })
}

test "a clash that only an unanswered agent's calls show is left unconfirmed" with scenarios {
  with_tool(() => {
    bookings = "bank --book cards 5 --book payments 3"
    result = run_command("{bookings} --silent fraud")
    expected = plan_without_fraud
      .replace(": cards\n", ": cards\n    booked: cards for wave 5 (not confirmed)\n")
      .replace(": payments\n", ": payments\n    booked: payments for wave 3 (not confirmed)\n")
    expect result.exit_code == 1 and result.stdout == expected
    expect run_command(bookings).exit_code == 2
  })
}

test "the bookings of unanswered services are listed by name" with scenarios {
  with_tool(() => {
    silent = "--silent web --silent old --silent archive"
    bookings = "--book web 1 --book login 2 --book statements 5 --book archive 4"
    result = run_command("{silent} {bookings}", input: "web -> old\nlogin\nstatements -> archive\n")
    expect result.exit_code == 1 and result.stdout == """
      Wave 2
        Group 1: login
          booked: login for wave 2
      Incomplete: no wave yet
        Group 2: statements
          booked: statements for wave 5 (not confirmed)
          members: finished
          waiting for: archive
      Unanswered: archive, old, web
        booked: archive for wave 4 (not confirmed)
        booked: web for wave 1 (not confirmed)
      Incomplete: 1 of 5 services placed in a wave.

      """
  })
}

test "a booking needs a known service and just one wave" with scenarios {
  with_tool(() => {
    (options, message) = each(
      ("--book wbe 6", "there's no service named wbe"),
      ("--book web 5 --book web 6", "web is booked for both wave 5 and wave 6"),
      ("--book \u{e9} 6 --book e\u{301} 5", "é is booked for both wave 6 and wave 5"),
    )

    expect run_command(options, input: "web -> login\né\n") == refusal(message)
  })
}

test "a booked wave has to be a whole number from 1 to 100,000" with scenarios {
  with_tool(() => {
    wave = each("0", "100001", "-1", "1.5", "1,000", "six", "99999999999999999999", "")
    result = run_command("--book web {wave}", input: "web -> login\n")
    expect result.exit_code == 2 and result.stdout == ""
    expect result.stderr.lines()[0].contains("--book")
  })
}

test "a booking that would split a group, or come too soon, is refused" with scenarios {
  with_tool(() => {
    (options, earliest, reason) = each(
      ("", 3, "the groups that it depends on have to move first"),
      ("--book fraud 5", 5, "it depends on fraud, which is booked for wave 5"),
      ("--book audit 5", 7, "it depends on audit, which is booked for wave 5"),
      ("--book audit 5 --silent customers", 7, "it depends on audit, which is booked for wave 5"),
    )

    expect run_command("bank --book cards 2 {options}") == refusal(
      "cards is booked for wave 2, but can't move before wave {earliest}, since {reason}"
    )
  })
}

test "whatever the faults, a plan shows each booking once: in its wave, or as not confirmed" (
  calls: [SmallCall?; 8],
  first: Booking,
  others: [Booking?; 2],
  death: (Small, ShortWait)?,
  quiet: Small?,
  patience: ShortWait,
  seed: u16,
) with scenarios {
  small = small_bank(filled(calls), silent: filled([quiet]), bookings: filled(others) + [first])
  faults = "--seed {seed} --loss 30 --patience {patience} {stop_option(death)}"
  with_tool(() => {
    result = run_command("{faults} {small.options().join(" ")}", input: small.text())
    if result.exit_code == 2 {
      expect result.stdout == "" and result.stderr.contains("but can't move before wave")
      return
    }

    for service, wave in small.bookings {
      booking = "booked: {small.names[service]} for wave "
      shown = lines_under_headings(result.stdout, booking)
      expect shown.size == 1

      (heading, line) = shown[0]
      if heading.starts_with("Wave ") {
        expect heading == "Wave {wave}" and line == "{booking}{wave}"
      } else {
        expect line == "{booking}{wave} (not confirmed)"
      }
    }
  })
}

test "a bridge to a booked group is needed until its booked wave" with scenarios {
  with_tool(() => {
    input = "pay -> fraud, db\nfraud -> pay\nweb -> pay\nwiki -> pay\nwiki ~> pay\n"
    result = run_command("--book fraud 4", input: input)
    expect result.exit_code == 0 and result.stdout == """
      Wave 1
        Group 1: db
        Group 2: wiki
      Wave 4
        Group 3: fraud, pay
          booked: fraud for wave 4
          cycle: fraud -> pay -> fraud
      Wave 5
        Group 4: web
      Bridges
        wiki ~> pay: needed from wave 1 to wave 4
      Complete: 5 services in 4 groups and 5 waves.

      """
  })
}

test "a refusal names the booking at the end of a chain of calls" with scenarios {
  with_tool(() => {
    reason = "it depends on db, which is booked for wave 5"
    expect run_command("--book web 6 --book db 5", input: "web -> login\nlogin -> db\n")
      == refusal("web is booked for wave 6, but can't move before wave 7, since {reason}")
  })
}

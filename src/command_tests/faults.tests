// Lost messages, crashes, dead agents and too little patience.
import server/scenarios { run_command, write_file }
import ../main { refusal, with_tool }
import ../model { Small, SmallCall }
import ../network { Faults }
import ../printout
import ../reader
import ../simulation { Scenario }
import ./bank { bank_file, bank_plan, bank_plan_from, plan_without_fraud }
import ./generated { ShortWait, small_bank, stop_option }

const hint = "An unanswered agent may only be slow. If it's running, try a greater --patience."

const plan_without_web = bank_plan_from(wave: 4, """
  Wave 4
    Group 8: mobile
  Unanswered: web
  Incomplete: 11 of 12 services placed in a wave.

  """)

test "faults don't change what's printed" (seed: u16) with scenarios {
  with_tool(() => {
    result = run_command("bank --seed {seed} --loss 50 --repeats 30 --delay 9 --crashes 5")
    expect result.exit_code == 0 and result.stdout == bank_plan
  })
}

test "faults are on unless they're turned off" with scenarios {
  with_tool(() => {
    usual = run_command("bank").stderr
    expect not usual.contains("(0 lost)") and not usual.contains(" 0 crashes")
    expect run_command("bank --loss 0 --crashes 0").stderr.ends_with("(0 lost) and 0 crashes.\n")
  })
}

test "what depends on an unanswered agent is marked incomplete" with scenarios {
  with_tool(() => {
    option = each("--silent fraud", "--stop fraud 0", "--stop fraud 0 --stop fraud 900")
    result = run_command("bank {option}")
    expect result.exit_code == 1 and result.stdout == plan_without_fraud
  })
}

test "an agent that dies after the plan is made changes nothing" with scenarios {
  with_tool(() => {
    expect run_command("bank --stop fraud 900").stdout == bank_plan
  })
}

test "a wave that was reported is kept when its agent dies during the wait" with scenarios {
  with_tool(() => {
    (options, expected) = each(
      ("--silent web", plan_without_web),
      ("--silent web --stop customers 50", plan_without_web),
      ("--silent fraud --stop customers 50 --loss 0 --crashes 0", plan_without_fraud),
    )

    result = run_command("bank {options}")
    expect result.exit_code == 1 and result.stdout == expected
  })
}

test "an agent that dies with no wave is unanswered, and needs nothing more" with scenarios {
  with_tool(() => {
    options = "--silent b --stop a 50 --stop c 50 --loss 0 --crashes 0"
    result = run_command(options, input: "a -> b, c\n")
    expect result.exit_code == 1 and result.stdout == """
      Wave 1
        Group 1: c
      Unanswered: a, b
      Incomplete: 1 of 3 services placed in a wave.

      """
  })
}

// With no faults, b hears from c at tick 1, and sends its wave in that same tick.
test "an agent works until its earliest stop, and no longer" with scenarios {
  with_tool(() => {
    write_file("chain", "a -> b\nb -> c")
    calm = "chain --loss 0 --repeats 0 --crashes 0 --delay 1"
    expect run_command("{calm} --stop b 2").exit_code == 0

    stops = each("--stop b 1", "--stop b 1 --stop b 2", "--stop b 2 --stop b 1")
    result = run_command("{calm} {stops}")
    expect result.exit_code == 1 and result.stdout == """
      Wave 1
        Group 1: c
      Incomplete: no wave yet
        Group 2: a
          members: finished
          waiting for: b
      Unanswered: b
      Incomplete: 1 of 3 services placed in a wave.

      """
  })
}

test "when live agents are called unanswered, it says that they may only be slow" with scenarios {
  with_tool(() => {
    result = run_command("bank --silent web --patience 7")
    expect result.exit_code == 1 and result.stdout.contains("Unanswered: accounts, cards, web\n")
    expect result.stderr.ends_with("\n{hint}\n")
  })
}

test "the hint is on standard error just when the plan has an unanswered agent" (
  calls: List<SmallCall>,
  death: (Small, ShortWait)?,
  patience: ShortWait,
  seed: u16,
) with scenarios {
  input = small_bank(calls)
  faults = "--seed {seed} --loss 50 --patience {patience} {stop_option(death)}"
  with_tool(() => {
    result = run_command(faults, input: input.text())
    expected: List<Str> = if result.stdout.contains("Unanswered: ") { [hint] } else { [] }
    expect result.stderr.starts_with("These names differ only in case: S2, s2\nSimulated ")
    expect result.stderr.lines()[2..] == expected and not result.stdout.contains(hint)
  })
}

test "an incomplete plan that blames nobody has no hint" with scenarios {
  with_tool(() => {
    result = run_command("--seed 36 --loss 50 --patience 10", input: "a -> b")
    expect result.exit_code == 1 and not result.stdout.contains("Unanswered: ")
    expect not result.stderr.contains(hint)
  })
}

// The plan is the same whatever the faults, so only the traffic shows an option that's ignored.
test "each option reaches the simulation" with scenarios {
  truth = reader.parse(bank_file.utf8_lossy())
  outcome = simulation.run(truth, Scenario {
    seed: 7,
    faults: Faults { loss: 20.0, repeats: 40.0, max_delay: 6 },
    crashes: 3.0,
    stops: Map.of_pairs([(truth.find("fraud") else panic("it's in the bank"), Int(4))]),
    patience: 90,
  })

  with_tool(() => {
    faults = "--loss 20 --repeats 40 --delay 6 --crashes 3"
    result = run_command("bank --seed 7 {faults} --stop fraud 4 --patience 90")
    expect result.stderr == "{printout.traffic_line(outcome)}\n{hint}\n"
  })
}

test "bad options are refused" with scenarios {
  with_tool(() => {
    expect run_command("bank --silent nobody") == refusal("there's no service named nobody")
    option = each("--loss 101", "--loss NaN", "--crashes -1", "--delay 0", "--patience 0")
    result = run_command("bank {option}")
    expect result.exit_code == 2 and result.stdout == ""
  })
}

test "a seed always gives the same plan and the same traffic" with scenarios {
  with_tool(() => {
    options = "--seed 9 --loss 60 --repeats 30 --delay 9 --crashes 10 --patience 2000"
    result = run_command(options, input: "a -> a, b\nb -> c\nc -> b, d\nd -> a, e\n")
    expect result.exit_code == 0 and result.stdout == """
      Wave 1
        Group 1: e
      Wave 2
        Group 2: a, b, c, d
          cycle: b -> c -> b
      Complete: 5 services in 2 groups and 2 waves.

      """
    expect result.stderr == "Simulated 120 ticks, 356 messages (221 lost) and 40 crashes.\n"
  })
}

test "a service between two silent agents waits for both" with scenarios {
  with_tool(() => {
    result = run_command("--silent a --silent c", input: "a -> b\nb -> c\nc -> d\n")
    expect result.exit_code == 1 and result.stdout == """
      Wave 1
        Group 1: d
      Incomplete: no wave yet
        Group 2: b
          members: incomplete, there may be more
          waiting for: a, c
      Unanswered: a, c
      Incomplete: 1 of 4 services placed in a wave.

      """
    expect result.stderr == "Simulated 202 ticks, 194 messages (17 lost) and 5 crashes.\n{hint}\n"
  })
}

test "a bridge is listed even if every message is lost" with scenarios {
  with_tool(() => {
    result = run_command("--loss 100", input: "a -> b\nb -> a\nb ~> a\n")
    expect result.exit_code == 1 and result.stdout == """
      Bridges
        b ~> a: incomplete
      Unanswered: a, b
      Incomplete: 0 of 2 services placed in a wave.

      """
    expect result.stderr == "Simulated 200 ticks, 152 messages (152 lost) and 5 crashes.\n{hint}\n"
  })
}

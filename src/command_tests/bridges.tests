// The bridges that a diagram gives.
import server/scenarios { run_command }
import ../main { refusal, with_tool }

test "a bridge for anything but a call between two services is refused" with scenarios {
  with_tool(() => {
    (input, message) = each(
      ("a -> b\nb -> c\nb ~> a\nc -> a\n", "line 3: there's no call b -> a to bridge"),
      ("a -> b\na ~> b, c, a\n", "line 2: there's no call a -> c to bridge"),
      ("c ~> b\na -> b\na ~>\n", "line 1: there's no call c -> b to bridge"),
      ("a -> a\n\na ~> a\n", "line 3: a call from a to itself can't be bridged"),
      ("a -> b\na ~> # b\n", "line 2: a bridge has to name a callee after ~>"),
      ("# bridges only\na ~> b\n", "line 2: there's no call a -> b to bridge"),
      ("a -> b\na ~>\nb -> c;\n", "line 3: a name can't have \";\" (U+003B)"),
      (
        "a -> b ~> c\n",
        "line 1: a line can't have both arrows, -> and ~>, but found \"~\" (U+007E)",
      ),
    )

    expect run_command("", input: input) == refusal(message)
  })
}

test "each bridge is listed once, with when it's needed" with scenarios {
  with_tool(() => {
    input = """
      x~>y # before its call
      x -> y
      y -> x
      y ~> x
      a -> b, c, d
      b -> c
      c -> a, d
      a ~> d, c
      x ~> y

      """
    result = run_command("", input: input)
    expect result.exit_code == 0 and result.stdout == """
      Wave 1
        Group 1: d
        Group 2: x
        Group 3: y
      Wave 2
        Group 4: a, b, c
          cycle: a -> b -> c -> a
      Bridges
        a ~> c: not needed
        a ~> d: not needed
        x ~> y: needed in wave 1
        y ~> x: needed in wave 1
      Complete: 6 services in 4 groups and 2 waves.

      """
  })
}

test "an unanswered agent holds nothing up through a bridge" with scenarios {
  with_tool(() => {
    result = run_command("--silent old", input: "a -> b\nb -> a, old\nweb -> a\nb ~> old\n")
    expect result.exit_code == 1 and result.stdout == """
      Wave 1
        Group 1: a, b
          cycle: a -> b -> a
      Wave 2
        Group 2: web
      Bridges
        b ~> old: incomplete
      Unanswered: old
      Incomplete: 3 of 4 services placed in a wave.

      """
  })
}

import ./model { SmallCall, diagram_of }
import ./reader { parse }

test "services are numbered by name, and each call is known at both ends" {
  expect parse("web -> pay, accounts\npay -> accounts\nalone\n") == Diagram {
    names: ["accounts", "alone", "pay", "web"],
    callees: [[], [], [0], [0, 2]],
    callers: [[2, 3], [], [3], []],
  }
}

expect parse("a -> a").callers == [[0]]
expect parse("b -> d").find("d") == 1
expect parse("b -> d").find("c") is none
expect parse("b -> d").find("e") is none

test "a bridge may come anywhere, and a repeat counts once" {
  expect parse("b~>a # b -> a\na -> b, c # a ~> c\n a\t~> b ,b\r\nb -> a\nb ~> a") == Diagram {
    names: ["a", "b", "c"],
    callees: [[2], [], []],
    callers: [[], [], [0]],
    bridges: [Call(0, 1), Call(1, 0)],
  }
}

test "a bridge takes out just its own call, or else the first bad one is refused" (
  calls: List<SmallCall>,
  picks: List<u8>,
  strays: [SmallCall?; 2],
) {
  known = if calls.is_empty() {
    List<SmallCall>()
  } else {
    picks.map(pick => calls[Int(pick) % calls.size])
  }

  bridges = known + strays.filter_map(stray => stray)
  expected = diagram_of(calls.filter(call => not bridges.has(call)))
  lines = bridges.map(call => "s{call.from} ~> s{call.to}")
    + calls.map(call => "s{call.from} -> s{call.to}")
    + expected.names.map(name => "{name}")
  text = lines.join("\n")
  if bridges.find_where(call => call.from == call.to or not calls.has(call)) is some(at) {
    _ = parse(text) catch e {
      expect e is :bad_line(number, fault) and number == at + 1 and fault is not :syntax(_, _)
      return
    }

    panic("it wasn't refused")
  }

  distinct = Set.of(bridges.map(call => call.to_call()))
  expect parse(text) == Diagram { ..expected, bridges: distinct.keys().sorted() }
}

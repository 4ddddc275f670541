// Runs large diagrams of awkward shapes through the built program, with its usual faults, and
// compares all that it prints with the reference.
import error
import random
import ./program { output_for }
import ./reference { Bank }

fn numbered(size: Int, take calls: List<(Int, Int)>) -> Bank {
  Bank {
    names: List.filled_by(size, service => "s{service}"),
    calls: calls.map(((from, to)) => (Size(from), Size(to))),
  }
}

fn ring() -> Bank {
  numbered(2000, List.filled_by(2000, at => (Int(at), (at + 1) % 2000)))
}

fn chain() -> Bank {
  numbered(2000, List.filled_by(1999, at => (at + 1, Int(at))))
}

fn hub() -> Bank {
  var calls = List<(Int, Int)>()
  for spoke in 1..10_000 { calls.extend([(0, spoke), (spoke, 0)]) }
  numbered(10_000, calls)
}

// 50 layers of 20 rings of 5, where each service also calls one in the layer below.
fn layers() -> Bank {
  var calls = List<(Int, Int)>()
  for at in 0..5000 {
    calls.push((at, at - at % 5 + (at + 1) % 5))
    if at >= 100 { calls.push((at, at - at % 100 - 100 + at * 37 % 100)) }
  }

  numbered(5000, calls)
}

// Random calls, which make one large group with many small ones above and below it.
fn tangle() -> Bank {
  var rng = random.new(1)
  numbered(3000, List.filled_by(4500, _ => (Int(rng.below(3000)), Int(rng.below(3000)))))
}

fn bridged_tangle() -> Bank {
  bank = tangle()
  Bank { ..bank, bridges: bank.calls.filter(((from, to)) => from != to and from % 30 == 0) }
}

// Every service is booked, with 2,000 waves from each layer to the next.
fn booked_layers() -> Bank {
  waves = List.filled_by(5000, at => (Size(at), 2000 * (at / 100 + 1)))
  Bank { ..layers(), bookings: Map.of_pairs(waves) }
}

// The top's booking is one wave too soon for that of the silent service at the bottom.
fn overbooked_chain() -> Bank {
  Bank { ..chain(), silent: [0], bookings: Map.of_pairs([(0, 98_002), (1999, 100_000)]) }
}

// `last_line` is worked out by hand, as a check on the reference.
fn check(shape: Str, bank: Bank, last_line: Str? = none) {
  output = output_for(shape, bank)
  if last_line is some(line) and output.lines().last() != line {
    fail error.other("{shape}: expected it to end with {line}")
  }

  expected = bank.expected_output()
  if output != expected {
    fail error.other("{shape}: {first_difference(expected, output)}")
  }
}

fn first_difference(expected: Str, output: Str) -> Text {
  printed = output.lines()
  for index, line in expected.lines() {
    got = printed.get(index) else "nothing"
    if got != line {
      return "line {index + 1}: expected {line.first_bytes(200)}, but got {got.first_bytes(200)}"
    }
  }

  "it printed more than was expected"
}

fn main() {
  check("ring", ring(), "Complete: 2,000 services in 1 group and 1 wave.")
  check("chain", chain(), "Complete: 2,000 services in 2,000 groups and 2,000 waves.")
  check(
    "broken chain",
    Bank { ..chain(), silent: [1500] },
    "Incomplete: 1,500 of 2,000 services placed in a wave.",
  )
  check("hub", hub(), "Complete: 10,000 services in 1 group and 1 wave.")
  check("layers", layers(), "Complete: 5,000 services in 1,000 groups and 50 waves.")
  check("tangle", tangle())
  check("broken tangle", Bank { ..tangle(), silent: List.filled_by(30, at => Size(100 * at)) })
  check("ring that's just too large", Bank { ..ring(), max_group: 1999 })
  check("bridged tangle", Bank { ..bridged_tangle(), max_group: 10 })
  check(
    "booked layers",
    booked_layers(),
    "Complete: 5,000 services in 1,000 groups and 100,000 waves.",
  )
  check("overbooked chain", overbooked_chain())
}

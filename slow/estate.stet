// Times the suggestions for the largest estate that's in scope. The reference is too slow for this
// many calls, so they're judged by pasting them in.
//
// It takes about a minute. After `stet build`, run `PROGRAM=tmp/main stet run slow/estate.stet`.
import error
import random
import /test/program { output_for }
import /test/reference { Bank }

// Four random calls each, which put nearly all the services in one group.
fn estate() -> Bank {
  var rng = random.new(1)
  Bank {
    names: List.filled_by(10_000, service => "s{service}"),
    calls: List.filled_by(40_000, at => (Size(at / 4), Size(rng.below(10_000)))),
  }
}

fn main() {
  started = Clock.monotonic()
  plain = output_for("plain", estate())
  planned = Clock.monotonic()
  limited = Bank { ..estate(), max_group: 100 }
  output = output_for("limited", limited)
  added = (Clock.monotonic() - planned) - (planned - started)
  if added > 30s { fail error.other("suggesting added {added}") }
  if output.lines().last() != plain.lines().last() {
    fail error.other("--max-group changed the last line")
  }

  suggested = output.lines().filter(line => line.contains("~>")).join("\n")
  if output_for("pasted", limited, suggested).contains("too large") {
    fail error.other("a group is still too large with every suggestion pasted in")
  }
}

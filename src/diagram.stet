// The true calls between services, read from text. Only the simulation holds this, and it tells
// each agent just its own part.
import unicode

// A service's number, which is its position in the sorted names. Agents use it as their label.
pub type Service = Size

// A character that nobody can see would make two services of what looks like one.
pub type Name = Text where it.chars.all(char => is_visible(char))

fn is_visible(char: Char) -> Bool {
  unicode.is_printable(char) and not unicode.is_default_ignorable(char)
}

pub type Diagram {
  pub readonly names: List<Name>,
  // Both have a list for each service, in ascending order and without repeats.
  pub readonly callees: List<List<Service>>,
  pub readonly callers: List<List<Service>>,
}
  claim @callees.size == @names.size and @callers.size == @names.size
  claim are_mirrored(@callees, @callers) and are_mirrored(@callers, @callees)

// Whether every call that's listed at one end is listed at the other.
pub spec fn are_mirrored(lists: [List<Service>], others: [List<Service>]) -> Bool {
  every service, list in lists {
    every other in list {
      other < others.size and any back in others[other] { back == service }
    }
  }
}

pub data BadLine { number: Int, problem: Problem }

pub table Problem | message: Str {
  missing_name    | "a service's name is missing"
  several_names   | "expected NAME or NAME -> CALLEE, CALLEE, with no spaces in a name"
  unprintable     | "a name has a character that's invisible or can't be printed"
  line_ending     | "lines have to end with LF or CR LF"
}

// One line of the text.
data Entry { caller: Name, callees: List<Name> }

// Reads lines such as "payments -> ledger, fraud". A # begins a comment. Names are kept in
// NFC, so that an accent is the same whether it was written as one character or two.
pub fn parse(text: Str) -> Diagram {
  var entries = List<Entry>()
  for index, line in unicode.nfc(text).lines() {
    if hides_another_line(line) { fail BadLine { number: index + 1, problem: :line_ending } }
    (content, _) = line.cut('#')
    if content.is_blank() { continue }
    entry = parse_entry(content) catch problem { fail BadLine { number: index + 1, problem } }
    entries.push(entry)
  }

  var names = entries.flat_map(entry => entry.callees + [entry.caller])
  names.sort()
  names.dedup()

  var calls = List<(Service, Service)>()
  for entry in entries {
    caller = position(names, entry.caller) else panic("every caller was named")
    for name in entry.callees {
      calls.push((caller, position(names, name) else panic("every callee was named")))
    }
  }

  Diagram.of(names, calls)
}

// `names` are sorted, and `calls` are pairs of a caller and a callee.
pub fn Diagram.of(take names: List<Name>, take calls: List<(Service, Service)>) -> Diagram {
  claim result.names == old names
  claim every caller, listed in result.callees {
    every callee: Service { listed.has(callee) == (old calls).has((caller, callee)) }
  }

  calls.sort()
  calls.dedup()
  var callees = List.filled(names.size, List<Service>())
  var callers = List.filled(names.size, List<Service>())
  for at, (caller, callee) in calls {
    invariant every from, listed in callees {
      every to: Service { listed.has(to) == calls[..at].has((from, to)) }
    }

    callees[caller].push(callee)
    callers[callee].push(caller)
  }

  Diagram { names, callees, callers }
}

pub fn Diagram.find(self, name: Str) -> Service? { position(@names, unicode.nfc(name)) }

fn position(sorted_names: [Name], name: Str) -> Service? {
  at = sorted_names.partition_point(other => other < name)
  if sorted_names.get(at) is some(found) and found == name { at } else { none }
}

// An editor may start a new line at any of these, where a comment would run on over its calls.
fn hides_another_line(line: Str) -> Bool {
  unicode.trim(line).chars
    .any(char => char is '\r' | '\u{b}' | '\u{c}' | '\u{85}' | '\u{2028}' | '\u{2029}')
}

fn parse_entry(content: Str) -> Entry {
  (before, after) = content.cut_text("->")
  caller = parse_name(before)
  if after is some(list) and not list.is_blank() {
    return Entry { caller, callees: list.split(',').map(part => parse_name(part)) }
  }

  Entry { caller, callees: [] }
}

fn parse_name(part: Str) -> Name {
  name = part.trim()
  if name.is_empty() { fail Problem.missing_name }
  if name.contains("->") or name.has(',') or name.chars.any(char => char.is_space()) {
    fail Problem.several_names
  }

  Name.of(name) else fail Problem.unprintable
}

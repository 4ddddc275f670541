// The true calls between services, read from text, and their bookings. Only the simulation holds
// this, and it tells each agent just its own part.
import unicode

// A service's number, which is its position in the sorted names. Agents use it as their label.
pub type Service = Size

// A stray sign, or a character that nobody can see, would make two services of what's meant as one.
pub type Name = Text where fault_in_name(it) is none

pub type BookedWave = Int where 1 <= it <= 100_000, "expected a wave from 1 to 100,000"
pub type Bookings = Map<Service, BookedWave>

pub type Diagram {
  pub readonly names: List<Name>,
  // Both have a list for each service, in ascending order and without repeats. They leave out the
  // bridged calls, so those join no groups and hold up no waves.
  pub readonly callees: List<List<Service>>,
  pub readonly callers: List<List<Service>>,
  pub readonly bridges: List<(Service, Service)> = [],  // In order of caller, and then of callee.
  pub readonly bookings: Bookings = Map(),
}
  claim @callees.size == @names.size and @callers.size == @names.size
  claim are_mirrored(@callees, @callers) and are_mirrored(@callers, @callees)

// Whether every call that's listed at one end is listed at the other.
pub spec fn are_mirrored(lists: [List<Service>], others: [List<Service>]) -> Bool {
  every service, list in lists {
    every other in list {
      other < others.size and any back in others[other] { back == service }
    }
  }
}

pub data NoServices {}
pub data BadLine { number: Int, fault: Fault }

// If a problem has a character at fault, its message leads up to that.
pub data Fault { problem: Problem, char: Char? }

pub table Problem | message: Str {
  missing_name    | "a service's name is missing"
  bare_arrow      | "-> needs a callee, and a service with no calls is written as its name alone"
  several_names   | "expected NAME or NAME -> CALLEE, CALLEE, with no spaces in a name, but found"
  unprintable     | "a name has a character that's invisible or can't be printed:"
  bad_character   | "a name can't have"
  bare_accent     | "a letter or a digit has to come before the accent"
  bad_start       | "a name can't begin with"
  slash_comment   | "a name can't begin with //, and a comment begins with #"
  bad_end         | "a name can't end with"
  stray_hash      | "only a comment, after a space or a tab, can have"
  line_ending     | "lines have to end with LF or CR LF, not"
  both_arrows     | "a line can't have both arrows, -> and ~>, but found"
}

pub fn Fault.message(self) -> Text {
  char = @char else return @problem.message
  code = "U+{Int(char).hex(4).upper_ascii()}"
  shown = if is_visible(char) { "\"{char}\" ({code})" } else { code }
  "{@problem.message} {shown}"
}

// A ~> line that reads well, but doesn't name calls that can be bridged.
pub data BadBridge { number: Int, fault: BridgeFault }
pub type BridgeFault = no_callee | to_itself(Text) | no_such_call(caller: Text, callee: Text)

pub fn BridgeFault.message(self) -> Text {
  match self {
    :no_callee => "a bridge has to name a callee after ~>"
    :to_itself(name) => "a call from {name} to itself can't be bridged"
    :no_such_call(caller, callee) => "there's no call {caller} -> {callee} to bridge"
  }
}

// One line of the text.
data Entry { caller: Name, callees: List<Name>, is_bridge: Bool }

// Reads lines such as "payments -> ledger, fraud # a comment" and "payments ~> fraud". Names are
// kept in NFC, so that an accent is the same whether it was written as one character or two.
pub fn parse(text: Str) -> Diagram {
  claim if succeeds { result.names.size > 0 }

  var entries = List<Entry>(), bridge_lines = List<(Int, Entry)>()
  for index, line in unicode.nfc(text).lines() {
    found = parse_line(line) catch fault { fail BadLine { number: index + 1, fault } }
    entry = found else continue
    if entry.is_bridge { bridge_lines.push((index + 1, entry)) } else { entries.push(entry) }
  }

  var names = entries.flat_map(entry => entry.callees + [entry.caller])
  names.sort()
  names.dedup()

  var calls = List<(Service, Service)>()
  for entry in entries {
    caller = position(names, entry.caller) else panic("every caller was named")
    for name in entry.callees {
      calls.push((caller, position(names, name) else panic("every callee was named")))
    }
  }

  calls.sort()
  var bridges = List<(Service, Service)>()
  for (number, entry) in bridge_lines {
    bridges.append(bridged_calls(entry, names, calls) catch fault {
      fail BadBridge { number, fault }
    })
  }

  if names.is_empty() { fail NoServices {} }
  Diagram.of(names, calls, bridges)
}

fn bridged_calls(
  entry: Entry,
  sorted_names: [Name],
  sorted_calls: [(Service, Service)],
) -> List<(Service, Service)> {
  if entry.callees.is_empty() { fail BridgeFault.no_callee }
  entry.callees.map(name => {
    if name == entry.caller { fail BridgeFault.to_itself(name) }
    if position(sorted_names, entry.caller) is some(caller)
        and position(sorted_names, name) is some(callee)
        and has_call(sorted_calls, (caller, callee)) {
      return (caller, callee)
    }

    fail BridgeFault.no_such_call(entry.caller, name)
  })
}

fn has_call(sorted_calls: [(Service, Service)], call: (Service, Service)) -> Bool {
  sorted_calls.get(sorted_calls.partition_point(other => other < call)) == call
}

// `names` are sorted, `calls` are pairs of a caller and a callee, and `bridges` are some of those.
pub fn Diagram.of(
  take names: List<Name>,
  take calls: List<(Service, Service)>,
  take bridges: List<(Service, Service)> = [],
) -> Diagram {
  claim result.names == old names
  claim every call: (Service, Service) { result.bridges.has(call) == (old bridges).has(call) }
  claim every caller, listed in result.callees {
    every callee: Service {
      listed.has(callee)
        == ((old calls).has((caller, callee)) and not (old bridges).has((caller, callee)))
    }
  }

  bridges.sort()
  bridges.dedup()
  bridged = Set.of(bridges)
  calls.retain(call => not bridged.has(call))
  prove every call in calls { (old calls).has(call) and not (old bridges).has(call) }
  prove every call in old calls { calls.has(call) or (old bridges).has(call) }
  calls.sort()
  calls.dedup()
  prove every call in calls { (old calls).has(call) and not (old bridges).has(call) }
  prove every call in old calls { calls.has(call) or (old bridges).has(call) }
  var callees = List.filled(names.size, List<Service>())
  var callers = List.filled(names.size, List<Service>())
  for at, (caller, callee) in calls {
    invariant every from, listed in callees {
      every to: Service { listed.has(to) == calls[..at].has((from, to)) }
    }

    callees[caller].push(callee)
    callers[callee].push(caller)
  }

  Diagram { names, callees, callers, bridges }
}

pub fn Diagram.book(edit self, service: Service, wave: BookedWave) {
  require service < @names.size

  @bookings[service] = wave
}

pub fn Diagram.find(self, name: Str) -> Service? { position(@names, unicode.nfc(name)) }

// Each set of names that differ only in case, in order of its first name.
pub fn Diagram.case_variants(self) -> List<List<Name>> {
  // Folding can leave NFC, since some accented letters are one character only in lower case.
  @names
    .group_by(name => unicode.nfc(unicode.fold_simple(name)))
    .values()
    .filter(alike => alike.size > 1)
}

fn position(sorted_names: [Name], name: Str) -> Service? {
  at = sorted_names.partition_point(other => other < name)
  if sorted_names.get(at) is some(found) and found == name { at } else { none }
}

// Returns none if the line is blank, or just a comment.
fn parse_line(line: Str) -> Entry? {
  if inner_line_break(line) is some(char) { fail Fault { problem: :line_ending, char } }
  (content, comment) = line.cut('#')
  if comment is not none and content.bytes.last() is some(before) and before is not ' ' | '\t' {
    fail Fault { problem: :stray_hash, char: '#' }
  }

  if content.is_blank() { none } else { parse_entry(content) }
}

// An editor may start a new line at any of these, where a comment would run on over its calls.
fn inner_line_break(line: Str) -> Char? {
  unicode.trim(line).chars
    .first_where(char => char is '\r' | '\u{b}' | '\u{c}' | '\u{85}' | '\u{2028}' | '\u{2029}')
}

fn parse_entry(content: Str) -> Entry {
  is_bridge = content.contains("~>")
  if is_bridge and content.contains("->") { fail Fault { problem: :both_arrows, char: '~' } }

  (before, after) = content.cut_text(if is_bridge { "~>" } else { "->" })
  caller = parse_name(before)
  if after is some(list) and not list.is_blank() {
    return Entry { caller, callees: list.split(',').map(part => parse_name(part)), is_bridge }
  }

  // A bridge with no callee is refused later, with the other bridges that can't be used.
  if after is not none and not is_bridge { fail Fault { problem: :bare_arrow, char: none } }
  Entry { caller, callees: [], is_bridge }
}

fn parse_name(part: Str) -> Name {
  name = part.trim()
  if fault_in_name(name) is some(fault) { fail fault }
  name
}

fn fault_in_name(name: Str) -> Fault? {
  chars = name.char_list()
  last = chars.last() else return Fault { problem: :missing_name, char: none }
  if name.starts_with("//") { return Fault { problem: :slash_comment, char: none } }
  if name.has(',') { return Fault { problem: :several_names, char: ',' } }
  if name.contains("->") { return Fault { problem: :several_names, char: '>' } }

  var takes_accent = false
  for char in chars {
    if char is '_' | '-' | '.' | '/' | ':' | '@' | '$' | '+' or char.is_space() {
      takes_accent = false
    } else if not is_visible(char) {
      return Fault { problem: :unprintable, char }
    } else if unicode.is_letter(char) or unicode.is_digit(char) {
      takes_accent = true
    } else if unicode.category(char) is not :nonspacing_mark | :spacing_mark {
      return Fault { problem: :bad_character, char }
    } else if not takes_accent {
      return Fault { problem: :bare_accent, char }
    }
  }

  if chars[0] == '-' { return Fault { problem: :bad_start, char: '-' } }
  if last is '-' | '.' | ':' { return Fault { problem: :bad_end, char: last } }

  // A space is blamed last, since in "a --> b" or "a => b" it's the arrow that's wrong.
  Fault { problem: :several_names, char: try chars.first_where(char => char.is_space()) }
}

fn is_visible(char: Char) -> Bool {
  unicode.is_printable(char) and not unicode.is_default_ignorable(char)
}

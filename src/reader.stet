// Reads a diagram from text, or refuses it.
import unicode
import ./diagram { Diagram, Service }
import ./names { Name, parse_name, position }
import ./refusal { Fault, Refusal }

// One line of the text.
data Entry { caller: Name, callees: List<Name>, is_bridge: Bool }

// Reads lines such as "payments -> ledger, fraud # a comment" and "payments ~> fraud". Names are
// kept in NFC, so that an accent is the same whether it was written as one character or two.
pub fn parse(text: Str) -> Diagram {
  claim if succeeds { result.names.size > 0 }

  var entries = List<Entry>(), bridge_lines = List<(Int, Entry)>()
  for index, line in unicode.nfc(text).lines() {
    found = parse_line(line) catch fault { fail Refusal.bad_line(index + 1, fault) }
    entry = found else continue
    if entry.is_bridge { bridge_lines.push((index + 1, entry)) } else { entries.push(entry) }
  }

  var names = entries.flat_map(entry => entry.callees + [entry.caller])
  names.sort()
  names.dedup()

  var calls = List<(Service, Service)>()
  for entry in entries {
    caller = position(names, entry.caller) else panic("every caller was named")
    for name in entry.callees {
      calls.push((caller, position(names, name) else panic("every callee was named")))
    }
  }

  calls.sort()
  var bridges = List<(Service, Service)>()
  for (number, entry) in bridge_lines {
    bridges.append(bridged_calls(entry, names, calls) catch fault {
      fail Refusal.bad_line(number, fault)
    })
  }

  if names.is_empty() { fail Refusal.no_services }
  Diagram.of(names, calls, bridges)
}

fn bridged_calls(
  entry: Entry,
  sorted_names: [Name],
  sorted_calls: [(Service, Service)],
) -> List<(Service, Service)> {
  if entry.callees.is_empty() { fail Fault.bridge_without_callee }
  entry.callees.map(name => {
    if name == entry.caller { fail Fault.bridge_to_itself(name) }
    if position(sorted_names, entry.caller) is some(caller)
        and position(sorted_names, name) is some(callee)
        and has_call(sorted_calls, (caller, callee)) {
      return (caller, callee)
    }

    fail Fault.bridge_without_call(entry.caller, name)
  })
}

fn has_call(sorted_calls: [(Service, Service)], call: (Service, Service)) -> Bool {
  sorted_calls.get(sorted_calls.partition_point(other => other < call)) == call
}

// Returns none if the line is blank, or just a comment.
fn parse_line(line: Str) -> Entry? {
  if inner_line_break(line) is some(char) { fail Fault.syntax(:line_ending, char) }
  (content, comment) = line.cut('#')
  if comment is not none and content.bytes.last() is some(before) and before is not ' ' | '\t' {
    fail Fault.syntax(:stray_hash, '#')
  }

  if content.is_blank() { none } else { parse_entry(content) }
}

// An editor may start a new line at any of these, where a comment would run on over its calls.
fn inner_line_break(line: Str) -> Char? {
  unicode.trim(line).chars
    .first_where(char => char is '\r' | '\u{b}' | '\u{c}' | '\u{85}' | '\u{2028}' | '\u{2029}')
}

fn parse_entry(content: Str) -> Entry {
  is_bridge = content.contains("~>")
  if is_bridge and content.contains("->") { fail Fault.syntax(:both_arrows, '~') }

  (before, after) = content.cut_text(if is_bridge { "~>" } else { "->" })
  caller = parse_name(before)
  if after is some(list) and not list.is_blank() {
    return Entry { caller, callees: list.split(',').map(part => parse_name(part)), is_bridge }
  }

  // A bridge with no callee is refused later, with the other bridges that can't be used.
  if after is not none and not is_bridge { fail Fault.syntax(:bare_arrow, none) }
  Entry { caller, callees: [], is_bridge }
}

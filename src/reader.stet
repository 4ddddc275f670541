// Reads a diagram from text, or refuses it.
import unicode
import ./diagram { Call, Diagram }
import ./names { Name, parse_name, position }
import ./refusal { Fault, Refusal }

// A line that says something. Blank lines and comments are left out.
data Line { number: Int, entry: Entry }

type Entry =
  | lone_service(Name)
  | calls(caller: Name, callees: List<Name>)
  | bridges(caller: Name, callees: List<Name>)
  | bridge_without_callee  // Like any bad bridge, it's refused only once every line has been read.

// Reads lines such as "payments -> ledger, fraud # a comment" and "payments ~> fraud". Names are
// kept in NFC, so that an accent is the same whether it was written as one character or two.
pub fn parse(text: Str) -> Diagram {
  claim if succeeds { result.names.size > 0 }

  lines = parse_lines(unicode.nfc(text))
  names = names_in(lines)
  calls = calls_in(lines, names)
  bridges = bridges_in(lines, names, calls)

  // This comes last, so that a text with only ~> lines is refused for the first of them.
  if names.is_empty() { fail Refusal.no_services }
  Diagram.of(names, calls, bridges)
}

fn parse_lines(text: Str) -> List<Line> {
  var lines = List<Line>()
  for index, line in text.lines() {
    number = index + 1
    found = parse_line(line) catch fault { fail Refusal.bad_line(number, fault) }
    if found is some(entry) { lines.push(Line { number, entry }) }
  }

  lines
}

// The services' names, sorted and without repeats. A bridge never adds one.
fn names_in(lines: [Line]) -> List<Name> {
  var names = List<Name>()
  for line in lines {
    match line.entry {
      :lone_service(name) => names.push(name)
      :calls(caller, callees) => names.append(callees + [caller])
      :bridges(_, _) | :bridge_without_callee => {}
    }
  }

  names.sort()
  names.dedup()
  names
}

// The calls that the -> lines give, sorted.
fn calls_in(lines: [Line], sorted_names: [Name]) -> List<Call> {
  var calls = List<Call>()
  for line in lines {
    :calls(caller, callees) = line.entry else continue
    from = position(sorted_names, caller) else panic("every caller was named")
    for callee in callees {
      to = position(sorted_names, callee) else panic("every callee was named")
      calls.push(Call(from, to))
    }
  }

  calls.sort()
  calls
}

// The calls that the ~> lines name. It refuses the first line that names anything else.
fn bridges_in(lines: [Line], sorted_names: [Name], sorted_calls: [Call]) -> List<Call> {
  var bridges = List<Call>()
  for line in lines {
    match line.entry {
      :lone_service(_) | :calls(_, _) => {}
      :bridge_without_callee => fail Refusal.bad_line(line.number, :bridge_without_callee)
      :bridges(caller, callees) => for callee in callees {
        call = bridged_call(caller, callee, sorted_names, sorted_calls) catch fault {
          fail Refusal.bad_line(line.number, fault)
        }

        bridges.push(call)
      }
    }
  }

  bridges
}

fn bridged_call(caller: Name, callee: Name, sorted_names: [Name], sorted_calls: [Call]) -> Call {
  if callee == caller { fail Fault.bridge_to_itself(caller) }
  if position(sorted_names, caller) is some(from)
      and position(sorted_names, callee) is some(to)
      and has_call(sorted_calls, Call(from, to)) {
    return Call(from, to)
  }

  fail Fault.bridge_without_call(caller, callee)
}

fn has_call(sorted_calls: [Call], call: Call) -> Bool {
  sorted_calls.get(sorted_calls.partition_point(other => other < call)) == call
}

// Returns none if the line is blank, or just a comment.
fn parse_line(line: Str) -> Entry? {
  if inner_line_break(line) is some(char) { fail Fault.syntax(:line_ending, char) }
  (content, comment) = line.cut('#')
  if comment is not none and content.bytes.last() is some(before) and before is not ' ' | '\t' {
    fail Fault.syntax(:stray_hash, '#')
  }

  if content.is_blank() { none } else { parse_entry(content) }
}

// An editor may start a new line at any of these, where a comment would run on over its calls.
fn inner_line_break(line: Str) -> Char? {
  unicode.trim(line).chars
    .first_where(char => char is '\r' | '\u{b}' | '\u{c}' | '\u{85}' | '\u{2028}' | '\u{2029}')
}

fn parse_entry(content: Str) -> Entry {
  is_bridge = content.contains("~>")
  if is_bridge and content.contains("->") { fail Fault.syntax(:both_arrows, '~') }

  (before, after) = content.cut_text(if is_bridge { "~>" } else { "->" })
  caller = parse_name(before)
  list = after else return :lone_service(caller)
  if list.is_blank() {
    if is_bridge { return :bridge_without_callee }
    fail Fault.syntax(:bare_arrow, none)
  }

  callees = list.split(',').map(part => parse_name(part))
  if is_bridge { :bridges(caller, callees) } else { :calls(caller, callees) }
}

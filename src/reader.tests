import ./model { Small, SmallCall, diagram_of }
import ./refusal { Problem }

test "order, repeats, spacing and comments don't matter" {
  expect parse("# the bank\r\n\r\nb\r\n a\t-> c ,b,c # twice\na -> b") == parse("a -> b, c")
}

expect parse("a -> b # a stray CR\r\r\n\u{c}\n") == parse("a -> b")
expect parse("") fails :no_services

fn is_refused(text: Str, number: Int, problem: Problem, char: Char?) -> Bool {
  _ = parse(text) catch e { return e == :bad_line(number, :syntax(problem, char)) }

  false
}

expect is_refused("a\n\n-> b", 3, :missing_name, none)
expect is_refused("a -> b,", 1, :missing_name, none)
expect is_refused("->", 1, :missing_name, none)
expect is_refused("a ~>\nb->\r\nc;", 2, :bare_arrow, none)
expect is_refused("c;\nb ->", 1, :bad_character, ';')
expect is_refused("a -> b c", 1, :several_names, ' ')
expect is_refused("a, b -> c", 1, :several_names, ',')
expect is_refused("a->b->c", 1, :several_names, '>')
expect is_refused("a\nb # c\rb -> a", 2, :line_ending, '\r')
expect is_refused("a -> \u{1b}[2J", 1, :unprintable, '\u{1b}')
expect is_refused("a => b", 1, :bad_character, '=')
expect is_refused("a <-> b", 1, :bad_character, '<')
expect is_refused("a -> \u{301}b", 1, :bare_accent, '\u{301}')
expect is_refused("- a -> b", 1, :bad_start, '-')
expect is_refused("a --> b", 1, :bad_end, '-')
expect is_refused("a -> b.", 1, :bad_end, '.')
expect is_refused("a:", 1, :bad_end, ':')

test "a # that doesn't follow a space or a tab is refused" {
  text = each("c#", "a ->#b", "a -> b,#c", "a -> b#c # d", "a -> b\u{a0}# c")
  expect is_refused(text, 1, :stray_hash, '#')
}

// A soft hyphen, a variation selector and a filler, which Unicode counts as a letter.
test "a name can't have a character that doesn't show" {
  hidden = each('\u{ad}', '\u{fe0f}', '\u{3164}')
  expect is_refused("a -> b{hidden}c", 1, :unprintable, hidden)
}

expect parse("pay.v2 -> 支払い, भुगतान").names == ["pay.v2", "भुगतान", "支払い"]

// What someone might type or paste as part of a name, and where in it that's allowed.
table Piece  | text: Str  | may_begin: Bool | may_end: Bool | is_allowed: Bool {
  letter     | "a"        | true            | true          | true
  digit      | "7"        | true            | true          | true
  with_vowel | "भु"        | true            | true          | true
  signs      | "_/@$+"    | true            | true          | true
  hyphen     | "-"        | false           | false         | true
  dot        | "."        | true            | false         | true
  colon      | ":"        | true            | false         | true
  path       | "/srv/"    | true            | true          | true
  slashes    | "//"       | false           | true          | true
  sharp      | "c#"       | false           | false         | false
  semicolon  | ";"        | false           | false         | false
  arrow_head | ">"        | false           | false         | false
  label      | "[x]"      | false           | false         | false
  bare_mark  | "+\u{301}" | false           | false         | false
}

data Typed { first: Piece, rest: [Piece?; 2] }

fn Typed.pieces(self) -> List<Piece> { [@first] + @rest.filter_map(piece => piece) }
fn Typed.text(self) -> Text { @pieces().map(piece => piece.text).join("") }

fn Typed.is_name(self) -> Bool {
  pieces = @pieces()
  @first.may_begin and pieces[pieces.size - 1].may_end and pieces.all(piece => piece.is_allowed)
}

test "a line is read as just the calls that it shows, or else is refused" (typed: Typed) {
  gap = each("", " ", "\t")
  comment = each("", " # x --> y;", "\t#c#")
  at = each(0..3)
  var names: List<Text> = ["p", "q", "r"]
  names[at] = typed.text()
  text = "# first\n{gap}{names[0]}{gap}->{gap}{names[1]},{gap}{names[2]}{comment}\n"
  if typed.is_name() {
    found = parse(text)
    caller = found.find(names[0]) else panic("the caller is missing")
    expect found.names == names.sorted() and found.callees.sum(callees => callees.size) == 2
    expect found.callees[caller].map(callee => found.names[callee]) == names[1..].sorted()
  } else {
    expect parse(text) fails :bad_line(2, :syntax(_, _))
  }
}

test "what's commented out in a common notation never adds a service or a call" (call: SmallCall) {
  marker = each("#", "//", "///", "/*", "--", ";", "%%", "'", "!", "<!--")
  kept = each("", "s{call.from} -> s{call.to}, ")
  rest = each("", "s{call.to}", "s{call.to} -> s{call.from}")
  found = parse("web -> db\n{kept}{marker}{each("", " ")}{rest}") catch e {
    expect e is :bad_line(2, :syntax(_, _))
    return
  }

  expect found == parse("web -> db")
}

// All that Unicode counts as the end of a line.
table Ending          | text: Str {
  lf                  | "\n"
  cr_lf               | "\r\n"
  cr                  | "\r"
  vertical_tab        | "\u{b}"
  form_feed           | "\u{c}"
  next_line           | "\u{85}"
  line_separator      | "\u{2028}"
  paragraph_separator | "\u{2029}"
}

data WrittenLine { call: SmallCall?, has_comment: Bool, ending: Ending }

test "the calls that are read are just those written, or else the text is refused" (
  lines: List<WrittenLine>,
) {
  expected = diagram_of(lines.filter_map(line => line.call))
  var text = expected.names.map(name => "{name}\n").join("")
  for line in lines {
    if line.call is some(call) { text.add("s{call.from} -> s{call.to}") }
    if line.has_comment { text.add(" # s0 -> s1") }
    text.add(line.ending.text)
  }

  found = parse(text) catch _ {
    expect lines.any(line => line.ending is not :lf | :cr_lf)
    return
  }

  expect found == expected
}

// What may come between an arrow or a comma and the callee after it.
table Gap      | text: Str {
  nothing      | ""
  space        | " \t"
  line_break   | "\n  "
  with_comment | " # see below\r\n  "
}

data Callee { gap: Gap, service: Small }
data Row { caller: Small, callees: [Callee?; 3] }

// Each name is one letter, since a name that's cut short can't be told from a shorter one.
fn letter(service: Small) -> Name { "{Char(u8(service) + 'a')}" }

test "a diagram that's cut or wrapped is read only if each line ends with a name" (rows: [Row; 3]) {
  var text = "# exported today\n", names = List<Name>(), calls = Set<(Name, Name)>()
  for index, row in rows {
    line_number = index + 2
    text.add(letter(row.caller))
    names.push_unique(letter(row.caller))
    expect_read_as(text, names, calls)
    for at, callee in row.callees.filter_map(slot => slot) {
      for char in "{if at == 0 { "->" } else { "," }}{callee.gap.text}".chars {
        text.push_char(char)
        expect is_refused_at(text, line_number)
      }

      text.add(letter(callee.service))
      if callee.gap.text.has('\n') {
        expect is_refused_at(text, line_number)
        return
      }

      names.push_unique(letter(callee.service))
      calls.add((letter(row.caller), letter(callee.service)))
      expect_read_as(text, names, calls)
    }

    text.add("\n")
  }
}

fn is_refused_at(text: Str, number: Int) -> Bool {
  _ = parse(text) catch e { return e is :bad_line(at, :syntax(_, _)) and at == number }
  false
}

fn expect_read_as(text: Str, names: [Name], calls: Set<(Name, Name)>) {
  found = parse(text)
  var found_calls = Set<(Name, Name)>()
  for caller, callees in found.callees {
    for callee in callees { found_calls.add((found.names[caller], found.names[callee])) }
  }

  expect found.names == names.sorted() and found_calls == calls
}

test "any text is read or refused, and never panics" (text: Text) {
  _ = parse(text) catch _ { return }
}

expect parse("a -> \u{e9}\na ~> e\u{301}").bridges == [Call(0, 1)]

test "a line with both arrows is refused" {
  line = each("a -> b ~> c", "a ~> b -> c", "a ~>-> b", "a -> b, c~>")
  expect is_refused("a -> b, c\n{line}", 2, :both_arrows, '~')
}

expect parse("a ~> b") fails :bad_line(1, :bridge_without_call("a", "b"))
expect is_refused("a -> b\n~> b", 2, :missing_name, none)
expect is_refused("a -> b\na ~> b,", 2, :missing_name, none)
expect is_refused("a -> b\na ~> b#c", 2, :stray_hash, '#')
expect is_refused("a -> b\na ~~> b", 2, :bad_character, '~')
expect is_refused("a -> b\na ~> b ~> c", 2, :bad_character, '~')

test "a line that doesn't read well is refused before an earlier bridge is" {
  bridge = each("a ~>", "a ~> a", "a ~> b")
  expect is_refused("{bridge}\nb;", 2, :bad_character, ';')
}

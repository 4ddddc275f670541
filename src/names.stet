// The rules for a service's name.
import unicode
import ./refusal { Fault }

// A stray sign, or a character that nobody can see, would make two services of what's meant as one.
pub type Name = Text where fault_in_name(it) is none

pub fn position(sorted_names: [Name], name: Str) -> Size? {
  at = sorted_names.partition_point(other => other < name)
  if sorted_names.get(at) is some(found) and found == name { at } else { none }
}

pub fn parse_name(part: Str) -> Name {
  name = part.trim()
  if fault_in_name(name) is some(fault) { fail fault }
  name
}

// Returns none if the name is a good one.
fn fault_in_name(name: Str) -> Fault? {
  chars = name.char_list()
  last = chars.last() else return :syntax(:missing_name, none)
  if name.starts_with("//") { return :syntax(:slash_comment, none) }
  if name.has(',') { return :syntax(:several_names, ',') }
  if name.contains("->") { return :syntax(:several_names, '>') }

  var takes_accent = false
  for char in chars {
    if char is '_' | '-' | '.' | '/' | ':' | '@' | '$' | '+' or char.is_space() {
      takes_accent = false
    } else if not is_visible(char) {
      return :syntax(:unprintable, char)
    } else if unicode.is_letter(char) or unicode.is_digit(char) {
      takes_accent = true
    } else if unicode.category(char) is not :nonspacing_mark | :spacing_mark {
      return :syntax(:bad_character, char)
    } else if not takes_accent {
      return :syntax(:bare_accent, char)
    }
  }

  if chars[0] == '-' { return :syntax(:bad_start, '-') }
  if last is '-' | '.' | ':' { return :syntax(:bad_end, last) }

  // A space is blamed last, since in "a --> b" or "a => b" it's the arrow that's wrong.
  if chars.first_where(char => char.is_space()) is some(space) {
    return :syntax(:several_names, space)
  }

  none
}

pub fn is_visible(char: Char) -> Bool {
  unicode.is_printable(char) and not unicode.is_default_ignorable(char)
}

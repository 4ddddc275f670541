// Why a diagram's text is refused, and how that's worded.
import ./names { is_visible }

pub type Refusal = bad_line(number: Int, fault: Fault) | no_services

pub type Fault =
  | syntax(problem: Problem, char: Char?)
  // The rest are for a ~> line that reads well, but doesn't name calls that can be bridged.
  | bridge_without_callee
  | bridge_to_itself(Text)
  | bridge_without_call(caller: Text, callee: Text)

// If a problem has a character at fault, its message leads up to that.
pub table Problem | message: Str {
  missing_name    | "a service's name is missing"
  bare_arrow      | "-> needs a callee, and a service with no calls is written as its name alone"
  several_names   | "expected NAME or NAME -> CALLEE, CALLEE, with no spaces in a name, but found"
  unprintable     | "a name has a character that's invisible or can't be printed:"
  bad_character   | "a name can't have"
  bare_accent     | "a letter or a digit has to come before the accent"
  bad_start       | "a name can't begin with"
  slash_comment   | "a name can't begin with //, and a comment begins with #"
  bad_end         | "a name can't end with"
  stray_hash      | "only a comment, after a space or a tab, can have"
  line_ending     | "lines have to end with LF or CR LF, not"
  both_arrows     | "a line can't have both arrows, -> and ~>, but found"
}

pub fn Refusal.message(self) -> Text {
  match self {
    :bad_line(number, fault) => "line {number}: {fault.message()}"
    :no_services => "the diagram has no services"
  }
}

fn Fault.message(self) -> Text {
  match self {
    :syntax(problem, none) => problem.message
    :syntax(problem, some(char)) => "{problem.message} {char_text(char)}"
    :bridge_without_callee => "a bridge has to name a callee after ~>"
    :bridge_to_itself(name) => "a call from {name} to itself can't be bridged"
    :bridge_without_call(caller, callee) => "there's no call {caller} -> {callee} to bridge"
  }
}

fn char_text(char: Char) -> Text {
  code = "U+{Int(char).hex(4).upper_ascii()}"
  if is_visible(char) { "\"{char}\" ({code})" } else { code }
}

// Why a diagram's text is refused, and how that's worded.
import ./names { is_visible }

pub data NoServices {}
pub data BadLine { number: Int, fault: Fault }

// If a problem has a character at fault, its message leads up to that.
pub data Fault { problem: Problem, char: Char? }

pub table Problem | message: Str {
  missing_name    | "a service's name is missing"
  bare_arrow      | "-> needs a callee, and a service with no calls is written as its name alone"
  several_names   | "expected NAME or NAME -> CALLEE, CALLEE, with no spaces in a name, but found"
  unprintable     | "a name has a character that's invisible or can't be printed:"
  bad_character   | "a name can't have"
  bare_accent     | "a letter or a digit has to come before the accent"
  bad_start       | "a name can't begin with"
  slash_comment   | "a name can't begin with //, and a comment begins with #"
  bad_end         | "a name can't end with"
  stray_hash      | "only a comment, after a space or a tab, can have"
  line_ending     | "lines have to end with LF or CR LF, not"
  both_arrows     | "a line can't have both arrows, -> and ~>, but found"
}

pub fn Fault.message(self) -> Text {
  char = @char else return @problem.message
  code = "U+{Int(char).hex(4).upper_ascii()}"
  shown = if is_visible(char) { "\"{char}\" ({code})" } else { code }
  "{@problem.message} {shown}"
}

// A ~> line that reads well, but doesn't name calls that can be bridged.
pub data BadBridge { number: Int, fault: BridgeFault }
pub type BridgeFault = no_callee | to_itself(Text) | no_such_call(caller: Text, callee: Text)

pub fn BridgeFault.message(self) -> Text {
  match self {
    :no_callee => "a bridge has to name a callee after ~>"
    :to_itself(name) => "a call from {name} to itself can't be bridged"
    :no_such_call(caller, callee) => "there's no call {caller} -> {callee} to bridge"
  }
}

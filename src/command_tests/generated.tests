// Helpers for the tests that run the command on generated diagrams.

pub type Few = Int where 0 <= it <= 3

pub type ShortWait = Int where 1 <= it <= 30

// They're out of order, and their byte order isn't that of a dictionary or of their numbers.
pub const awkward_names: List<Text> = ["s2", "é", "s10", "S2", "s", "a-b+", "Wave"]

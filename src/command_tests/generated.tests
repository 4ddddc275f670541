// Helpers for the tests that run the command on generated diagrams.
import /test/reference { Bank }
import ../model { Booking, Small, SmallCall }

pub type Few = Int where 0 <= it <= 3
pub type ShortWait = Int where 1 <= it <= 30

// They're out of order, and their byte order isn't that of a dictionary or of their numbers.
const awkward_names: List<Text> = ["s2", "é", "s10", "S2", "s", "a-b+", "Wave"]

// The reference shares no types with the program.
fn pair(call: SmallCall) -> (Size, Size) { (call.from, call.to) }

// Each of `bridged` is one more call, which is bridged unless it's from a service to itself.
pub fn small_bank(
  calls: [SmallCall],
  bridged: [SmallCall] = [],
  silent: [Small] = [],
  bookings: [Booking] = [],
  max_group: Int? = none,
) -> Bank {
  Bank {
    names: awkward_names,
    calls: (calls + bridged).map(pair),
    bridges: bridged.filter(call => call.from != call.to).map(pair),
    silent: silent.map(service => Size(service)),
    max_group,
    bookings: Map.of(bookings, booking => (Size(booking.service), Int(booking.wave))),
  }
}

// A test draws a short list as an array of slots, any of which may be empty.
pub fn filled<T: Copy>(slots: [T?]) -> List<T> { slots.filter_map(slot => slot) }

pub fn stop_option(death: (Small, ShortWait)?) -> Text {
  if death is some((service, at)) { "--stop {awkward_names[service]} {at}" } else { "" }
}

// Finds a booking that can't be kept. An agent only takes its booking as the earliest that it may
// move, so a plan can't be shown until it has passed this check.
import ./diagram { BookedWave, Bookings, Service }
import ./plan { Plan }

pub data Clash { service: Service, booked: BookedWave, earliest: Earliest }

// A wave that a service can't move before, and the service whose booking makes that so, if any.
pub data Earliest { wave: Int, set_by: Service? }

// A call, and the fewest waves that its caller moves after its callee.
data Wait { caller: Service, callee: Service, gap: Int }

// The first service, by name, that's booked for a wave that the agents' reports rule out.
pub fn first_clash(found: Plan, bookings: Bookings, service_count: Size) -> Clash? {
  for service, earliest in earliest_waves(found, bookings, service_count) {
    if bookings.get(service) is some(booked) and booked < earliest.wave {
      return Clash { service, booked, earliest }
    }
  }

  none
}

// Following the calls shows which booking sets a wave. It also covers the groups that have no wave,
// whose bookings may clash whatever the unanswered agents would say.
fn earliest_waves(found: Plan, bookings: Bookings, service_count: Size) -> List<Earliest> {
  var earliest = List.filled_by(service_count, service => match bookings.get(service) {
    some(wave) => Earliest { wave, set_by: service }
    none => Earliest { wave: 1, set_by: none }
  })

  all_waits = waits(found)
  while delay_callers(edit earliest, all_waits) {}

  earliest
}

// Returns whether any had to be delayed.
fn delay_callers(edit earliest: List<Earliest>, all_waits: [Wait]) -> Bool {
  var has_delayed = false
  for wait in all_waits {
    callee = earliest[wait.callee]
    if earliest[wait.caller].wave < callee.wave + wait.gap {
      earliest[wait.caller] = Earliest { ..callee, wave: callee.wave + wait.gap }
      has_delayed = true
    }
  }

  has_delayed
}

fn waits(found: Plan) -> List<Wait> {
  places = found.group_positions()
  found.reported_calls.map(((caller, callee)) => {
    gap = if are_apart(found, places.get(caller), places.get(callee)) { 1 } else { 0 }
    Wait { caller, callee, gap }
  })
}

// Unfinished groups and unanswered services may yet turn out to be one group.
fn are_apart(found: Plan, place: Size?, other_place: Size?) -> Bool {
  place != other_place and (is_finished(found, place) or is_finished(found, other_place))
}

fn is_finished(found: Plan, place: Size?) -> Bool {
  place is some(at) and found.groups[at].is_finished
}

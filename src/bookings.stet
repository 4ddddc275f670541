// Finds a booking that can't be kept. An agent only takes its booking as the earliest that it may
// move, so a plan can't be shown until it has passed this check.
import ./diagram { BookedWave, Bookings, Call, Diagram, Service }
import ./plan { Plan }
import ./truth {
  are_together, calls, can_move_by, is_workable, reaches, workable_wave_is_late_enough,
}

part proofs/bookings

pub data Clash { service: Service, booked_wave: BookedWave, earliest: Earliest }

// A wave that a service can't move before, and the service whose booking makes that so, if any.
pub data Earliest { wave: Int, set_by: Service? }

// A call, and the fewest waves that its caller moves after its callee.
data Wait { call: Call, gap: Int }

// Whether the plan lists no booked service in any wave but its booked one.
pub spec fn are_kept(found: Plan, bookings: Bookings) -> Bool {
  every group in found.groups {
    every member in group.members {
      if group.wave is some(wave) and bookings.get(member) is some(booked_wave) {
        wave == booked_wave
      }
    }
  }
}

// Whether the booking is a real one, and its service can't move before the later wave that's given.
pub spec fn Clash.is_true(self, truth: Diagram) -> Bool {
  truth.bookings.get(@service) == @booked_wave
    and @booked_wave < @earliest.wave
    and not can_move_by(truth, @service, @earliest.wave - 1)
}

// Whether the plan is as `simulation.run` claims.
pub spec fn is_plan_for(truth: Diagram, found: Plan) -> Bool {
  found.is_true(truth)
    and found.has_true_calls(truth)
    and found.lists_each_once(truth.names.size)
    and found.lists_callees_first(truth)
}

// Nobody is told to give up a date that some other choice of waves would have kept.
pub proof fn no_waves_mend_a_clash(truth: Diagram, clash: Clash, waves: [Int?]) {
  require clash.is_true(truth), is_workable(truth, waves), clash.service < waves.size
  claim waves[clash.service] != clash.booked_wave

  if waves[clash.service] is some(wave) {
    workable_wave_is_late_enough(truth, waves, clash.service, wave)
  }
}

// The first service, by name, that's booked for a wave that the agents' reports rule out.
pub fn first_clash(found: Plan, bookings: Bookings, service_count: Size) -> Clash? {
  claim every truth: Diagram {
    if is_plan_for(truth, found)
        and identical(bookings, truth.bookings)
        and service_count == truth.names.size {
      if result is some(clash) { clash.is_true(truth) } else { are_kept(found, bookings) }
    }
  }

  for service, earliest in earliest_waves(found, bookings, service_count) {
    if bookings.get(service) is some(booked_wave) and booked_wave < earliest.wave {
      return Clash { service, booked_wave, earliest }
    }
  }

  none
}

// Following the calls shows which booking sets a wave. It also covers the groups that have no wave,
// whose bookings may clash whatever the unanswered agents would say.
fn earliest_waves(found: Plan, bookings: Bookings, service_count: Size) -> List<Earliest> {
  claim result.size == service_count
  claim every truth: Diagram {
    if is_plan_for(truth, found)
        and identical(bookings, truth.bookings)
        and service_count == truth.names.size {
      are_lower_bounds(truth, result) and every service in 0..service_count {
        if is_placed(found, service) { can_move_by(truth, service, result[service].wave) }
      }
    }
  }

  var earliest = List.filled_by(service_count, service => match bookings.get(service) {
    some(wave) => Earliest { wave, set_by: service }
    none => Earliest { wave: 1, set_by: none }
  })

  all_waits = waits(found)
  while delay_callers(edit earliest, all_waits) {
    invariant earliest.size == service_count and allow_for_bookings(earliest, bookings)
    invariant every truth: Diagram {
      if are_true(all_waits, truth) and identical(bookings, truth.bookings) {
        are_lower_bounds(truth, earliest)
      }
    }
  }

  prove every truth: Diagram, service: Service {
    if is_plan_for(truth, found)
        and identical(bookings, truth.bookings)
        and service < service_count
        and service_count == truth.names.size
        and is_placed(found, service) {
      can_move_by(truth, service, earliest[service].wave)
    }
  } by {
    placed_service_can_move(truth, found, all_waits, earliest, service)
  }

  earliest
}

// Returns whether any had to be delayed.
fn delay_callers(edit earliest: List<Earliest>, all_waits: [Wait]) -> Bool {
  claim earliest.size == (old earliest).size
  claim every service, bound in earliest { bound.wave >= (old earliest)[service].wave }
  claim result or every wait in all_waits { wait.is_met(earliest) }
  claim every truth: Diagram {
    if are_true(all_waits, truth) and are_lower_bounds(truth, old earliest) {
      are_lower_bounds(truth, earliest)
    }
  }

  var has_delayed = false
  for wait in all_waits {
    callee = earliest[wait.call.callee]
    if earliest[wait.call.caller].wave < callee.wave + wait.gap {
      earliest[wait.call.caller] = Earliest { ..callee, wave: callee.wave + wait.gap }
      has_delayed = true
    }
  }

  has_delayed
}

fn waits(found: Plan) -> List<Wait> {
  claim every truth: Diagram {
    if is_plan_for(truth, found) {
      are_true(result, truth) and cover_placed_callers(result, truth, found)
    }
  }

  places = found.group_positions()
  prove every truth: Diagram, service: Service, other: Service {
    if is_plan_for(truth, found)
        and is_finished(found, places.get(service))
        and are_together(truth, service, other) {
      places.get(other) == places.get(service)
    }
  }

  prove every truth: Diagram, caller: Service, callee: Service {
    if is_plan_for(truth, found) and calls(truth, caller, callee) {
      if are_apart(found, places.get(caller), places.get(callee)) {
        not reaches(truth, callee, caller)
      } else {
        reaches(truth, callee, caller) or not is_placed(found, caller)
      }
    }
  }

  // If several bookings set the same wave, this order decides which one a refusal names.
  found.reported_calls().map(call => {
    gap = if are_apart(found, places.get(call.caller), places.get(call.callee)) { 1 } else { 0 }
    Wait { call, gap }
  })
}

// Unfinished groups and unanswered services may yet turn out to be one group.
fn are_apart(found: Plan, place: Size?, other_place: Size?) -> Bool {
  place != other_place and (is_finished(found, place) or is_finished(found, other_place))
}

fn is_finished(found: Plan, place: Size?) -> Bool {
  place is some(at) and found.groups[at].is_finished
}

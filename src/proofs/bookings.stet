// Why following the reported calls gives no wave that's too late, and a placed service's own wave.
part of bookings

spec fn is_placed(found: Plan, service: Int) -> Bool {
  any group in found.groups { group.has(service) and group.wave is not none }
}

spec fn are_lower_bounds(truth: Diagram, earliest: [Earliest]) -> Bool {
  every service, bound in earliest { not can_move_by(truth, service, bound.wave - 1) }
}

spec fn allow_for_bookings(earliest: [Earliest], bookings: Bookings) -> Bool {
  every service: Service {
    if service < earliest.size { earliest[service].wave >= (bookings.get(service) else 1) }
  }
}

spec fn Wait.is_met(self, earliest: [Earliest]) -> Bool {
  @call.caller < earliest.size
    and @call.callee < earliest.size
    and earliest[@call.caller].wave >= earliest[@call.callee].wave + @gap
}

// Whether each is a real call, and has a gap only if it leaves its group.
spec fn are_true(all_waits: [Wait], truth: Diagram) -> Bool {
  every wait in all_waits {
    calls(truth, wait.call.caller, wait.call.callee)
      and (wait.gap == 0
        or (wait.gap == 1 and not reaches(truth, wait.call.callee, wait.call.caller)))
  }
}

// Whether each call from a placed service is there, and has a gap if it leaves its group.
spec fn cover_placed_callers(all_waits: [Wait], truth: Diagram, found: Plan) -> Bool {
  every caller: Service, callee: Service {
    if is_placed(found, caller) and calls(truth, caller, callee) {
      any wait in all_waits {
        wait.call == Call(caller, callee) and (wait.gap == 1 or reaches(truth, callee, caller))
      }
    }
  }
}

proof fn placed_service_can_move(
  truth: Diagram,
  found: Plan,
  all_waits: [Wait],
  earliest: [Earliest],
  service: Service,
) {
  require found.lists_callees_first(truth), is_placed(found, service)
  require are_true(all_waits, truth), cover_placed_callers(all_waits, truth, found)
  require service < earliest.size, earliest.size == truth.names.size
  require allow_for_bookings(earliest, truth.bookings),
    every wait in all_waits { wait.is_met(earliest) }
  claim can_move_by(truth, service, earliest[service].wave)

  spec waves = range_list(0, earliest.size)
    .map(other => if is_placed(found, other) { some(earliest[other].wave) } else { none })

  // The placed services call only each other, so their waves are workable by themselves.
  prove every caller: Int, callee: Int {
    if is_placed(found, caller) and calls(truth, caller, callee) { is_placed(found, callee) }
  }

  workable_wave_is_late_enough(truth, waves, service, earliest[service].wave)
}

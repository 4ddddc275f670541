// The spec's words, as definitions for claims. None of this is built into the program.
import bitset { BitSet }
import ./diagram { Diagram }

part proofs/truth

// A bridged call doesn't count, here or in any of the terms that are built on this one.
pub spec fn calls(truth: Diagram, caller: Int, callee: Int) -> Bool {
  0 <= caller < truth.callees.size and any listed in truth.callees[caller] { listed == callee }
}

// Whether one of two different services calls the other.
pub spec fn are_linked(truth: Diagram, a: Int, b: Int) -> Bool {
  a != b and (calls(truth, a, b) or calls(truth, b, a))
}

spec data Steps { count: Int }

spec fn reaches_within(truth: Diagram, from: Int, to: Int, steps: Int) -> Bool {
  decreases steps

  from == to
    or (steps > 0 and any next: Int {
      calls(truth, from, next) and reaches_within(truth, next, to, steps - 1)
    })
}

// Whether a chain of calls, which may be empty, leads from one service to the other.
pub spec fn reaches(truth: Diagram, from: Int, to: Int) -> Bool {
  opaque
  any steps: Steps { reaches_within(truth, from, to, steps.count) }
}

pub spec fn are_together(truth: Diagram, a: Int, b: Int) -> Bool {
  reaches(truth, a, b) and reaches(truth, b, a)
}

pub spec fn joins_no_groups(truth: Diagram, after: Diagram) -> Bool {
  every a: Int, b: Int {
    if are_together(after, a, b) { are_together(truth, a, b) }
  }
}

// Whether the service's group has another service in it.
pub spec fn has_company(truth: Diagram, service: Int) -> Bool {
  any other: Int { other != service and are_together(truth, service, other) }
}

pub spec fn are_in_group(truth: Diagram, service: Int, members: List<Size>) -> Bool {
  opaque
  members.all_distinct(member => member)
    and every member in members { are_together(truth, service, member) }
}

// Whether the service's group has `limit` members at most.
pub spec fn group_fits(truth: Diagram, service: Int, limit: Int) -> Bool {
  opaque
  every members: List<Size> {
    if are_in_group(truth, service, members) { members.size <= limit }
  }
}

pub spec fn is_booked_after(truth: Diagram, service: Int, wave: Int) -> Bool {
  Size.of(service) is some(key)
    and truth.bookings.get(key) is some(booked_wave)
    and booked_wave > wave
}

// Whether a wave leaves enough earlier ones for all the other groups that the service reaches, with
// nothing moved before its booking.
pub spec fn can_move_by(truth: Diagram, service: Int, wave: Int) -> Bool {
  opaque

  decreases wave

  wave >= 1 and every other: Int {
    if reaches(truth, service, other) {
      not is_booked_after(truth, other, wave)
        and (reaches(truth, other, service) or can_move_by(truth, other, wave - 1))
    }
  }
}

// Whether this is the first wave in which the service can move.
pub spec fn is_wave(truth: Diagram, service: Int, wave: Int) -> Bool {
  can_move_by(truth, service, wave) and not can_move_by(truth, service, wave - 1)
}

// Whether `from` already reaches `to`, or has a later wave. A new call between them joins no
// groups.
pub spec fn leads_down(truth: Diagram, from: Int, to: Int) -> Bool {
  opaque
  reaches(truth, from, to) or any wave: Int {
    can_move_by(truth, to, wave) and not can_move_by(truth, from, wave)
  }
}

pub spec fn has_only_downward_calls(truth: Diagram, after: Diagram) -> Bool {
  every caller: Int, callee: Int {
    if calls(after, caller, callee) { leads_down(truth, caller, callee) }
  }
}

// Whether the services that have a wave could move in it, however those waves were chosen. None is
// before its booking, or shares a wave with a callee that's outside its group, or comes before any.
pub spec fn is_workable(truth: Diagram, waves: [Int?]) -> Bool {
  waves.size == truth.names.size
    and (every service, slot in waves {
      if slot is some(wave) { wave >= 1 and not is_booked_after(truth, service, wave) }
    })
    and every caller: Int, callee: Int {
      if calls(truth, caller, callee) and waves[caller] is some(wave) {
        waves[callee] is some(before)
          and (before < wave or (before == wave and reaches(truth, callee, caller)))
      }
    }
}

// Whether `next` carries a cycle on from the service, if there is one: to another member if the
// group has any, and otherwise to the service itself.
pub spec fn continues_cycle(truth: Diagram, service: Int, next: Size?) -> Bool {
  (if has_company(truth, service) { next is some(other) and other != service })
    and if calls(truth, service, service) { next is not none }
}

pub type Direction = downstream | upstream

pub spec fn is_neighbor(truth: Diagram, direction: Direction, service: Int, other: Int) -> Bool {
  match direction {
    :downstream => calls(truth, service, other)
    :upstream => calls(truth, other, service)
  }
}

// Whether the list has just the service's callees, or just its callers.
pub spec fn are_neighbors(
  truth: Diagram,
  direction: Direction,
  service: Int,
  listed: [Size],
) -> Bool {
  every other: Int {
    is_neighbor(truth, direction, service, other) == any item in listed { item == other }
  }
}

pub spec fn lies_toward(truth: Diagram, direction: Direction, service: Int, other: Int) -> Bool {
  match direction {
    :downstream => reaches(truth, service, other)
    :upstream => reaches(truth, other, service)
  }
}

// Facts about paths and waves.
part of truth

pub proof fn reaches_itself(truth: Diagram, service: Int) {
  about reaches(truth, service, service)
  claim reaches(truth, service, service)
}

proof fn has_path(truth: Diagram, from: Int, to: Int, steps: Int) {
  require reaches_within(truth, from, to, steps)
  claim reaches(truth, from, to)
}

proof fn call_then_path(truth: Diagram, from: Int, next: Int, to: Int) {
  require calls(truth, from, next), reaches(truth, next, to)
  claim reaches(truth, from, to)
  prove every steps: Steps {
    if reaches_within(truth, next, to, steps.count) { reaches(truth, from, to) }
  } by {
    if next == to {
      has_path(truth, from, to, 1)
    } else {
      has_path(truth, from, to, steps.count + 1)
    }
  }
}

pub proof fn call_is_a_path(truth: Diagram, caller: Int, callee: Int) {
  about calls(truth, caller, callee)
  claim if calls(truth, caller, callee) { reaches(truth, caller, callee) }
  if calls(truth, caller, callee) { call_then_path(truth, caller, callee, callee) }
}

proof fn paths_join_within(truth: Diagram, a: Int, b: Int, c: Int, steps: Int) {
  require reaches_within(truth, a, b, steps), reaches(truth, b, c)
  decreases steps
  claim reaches(truth, a, c)

  if a != b {
    prove every next: Int {
      if calls(truth, a, next) and reaches_within(truth, next, b, steps - 1) {
        reaches(truth, a, c)
      }
    } by {
      paths_join_within(truth, next, b, c, steps - 1)
      call_then_path(truth, a, next, c)
    }
  }
}

pub proof fn paths_join(truth: Diagram, a: Int, b: Int, c: Int) {
  about reaches(truth, a, b), reaches(truth, b, c)
  claim if reaches(truth, a, b) and reaches(truth, b, c) { reaches(truth, a, c) }
  prove every steps: Steps {
    if reaches_within(truth, a, b, steps.count) and reaches(truth, b, c) { reaches(truth, a, c) }
  } by {
    paths_join_within(truth, a, b, c, steps.count)
  }
}

// Whether no call on any path between two services crosses the set's edge, from `side` of it.
pub spec fn never_crosses(truth: Diagram, set: BitSet, side: Bool, from: Int, to: Int) -> Bool {
  every caller: Int, callee: Int {
    if calls(truth, caller, callee)
        and reaches(truth, from, caller)
        and reaches(truth, callee, to)
        and set.has(caller) == side {
      set.has(callee) == side
    }
  }
}

proof fn stays_within(
  truth: Diagram,
  set: BitSet,
  side: Bool,
  from: Int,
  at: Int,
  to: Int,
  steps: Int,
) {
  require never_crosses(truth, set, side, from, to), set.has(at) == side
  require reaches(truth, from, at), reaches_within(truth, at, to, steps)
  decreases steps
  claim set.has(to) == side

  if at != to {
    prove every next: Int {
      if calls(truth, at, next) and reaches_within(truth, next, to, steps - 1) {
        set.has(to) == side
      }
    } by {
      stays_within(truth, set, side, from, next, to, steps - 1)
    }
  }
}

// A path can only get into or out of a set by some call.
pub proof fn stays_on_its_side(truth: Diagram, set: BitSet, side: Bool, from: Int, to: Int) {
  require reaches(truth, from, to), never_crosses(truth, set, side, from, to)
  claim if set.has(from) == side { set.has(to) == side }

  prove every steps: Steps {
    if reaches_within(truth, from, to, steps.count) and set.has(from) == side {
      set.has(to) == side
    }
  } by {
    stays_within(truth, set, side, from, from, to, steps.count)
  }
}

pub proof fn can_move_later(truth: Diagram, service: Int, wave: Int, later: Int) {
  about can_move_by(truth, service, wave), can_move_by(truth, service, later)

  decreases wave

  claim if can_move_by(truth, service, wave) and wave <= later {
    can_move_by(truth, service, later)
  }

  if can_move_by(truth, service, wave) and wave <= later {
    prove every other: Int {
      if reaches(truth, service, other) and not reaches(truth, other, service) {
        can_move_by(truth, other, later - 1)
      }
    } by {
      can_move_later(truth, other, wave - 1, later - 1)
    }
  }
}

pub proof fn callees_can_move_too(truth: Diagram, service: Int, other: Int, wave: Int) {
  about can_move_by(truth, service, wave), reaches(truth, service, other)
  claim if can_move_by(truth, service, wave) and reaches(truth, service, other) {
    can_move_by(truth, other, wave)
  }
}

// A service's wave is after that of any other group that it calls, however indirectly.
pub proof fn callees_come_first(
  truth: Diagram,
  service: Int,
  wave: Int,
  other: Int,
  other_wave: Int,
) {
  require is_wave(truth, service, wave), is_wave(truth, other, other_wave)
  require reaches(truth, service, other), not reaches(truth, other, service)
  claim other_wave < wave
}

proof fn waves_fall_within(
  truth: Diagram,
  waves: [Int?],
  from: Int,
  wave: Int,
  to: Int,
  steps: Int,
) {
  require is_workable(truth, waves), 0 <= from < waves.size, waves[from] == wave
  require reaches_within(truth, from, to, steps)
  decreases steps
  claim 0 <= to < waves.size
    and waves[to] is some(before)
    and (before < wave or (before == wave and reaches(truth, to, from)))

  if from != to {
    prove every next: Int {
      if calls(truth, from, next) and reaches_within(truth, next, to, steps - 1) {
        0 <= to < waves.size
          and waves[to] is some(before)
          and (before < wave or (before == wave and reaches(truth, to, from)))
      }
    } by {
      if waves[next] is some(next_wave) {
        waves_fall_within(truth, waves, next, next_wave, to, steps - 1)
      }
    }
  }
}

// No choice of waves moves a service sooner than `can_move_by` allows.
pub proof fn workable_wave_is_late_enough(truth: Diagram, waves: [Int?], service: Int, wave: Int) {
  require is_workable(truth, waves), 0 <= service < waves.size, waves[service] == wave
  decreases wave
  claim can_move_by(truth, service, wave)

  prove every other: Int, steps: Steps {
    if reaches_within(truth, service, other, steps.count) {
      not is_booked_after(truth, other, wave)
        and (reaches(truth, other, service) or can_move_by(truth, other, wave - 1))
    }
  } by {
    waves_fall_within(truth, waves, service, wave, other, steps.count)
    if waves[other] is some(before) and before < wave {
      workable_wave_is_late_enough(truth, waves, other, before)
    }
  }
}

proof fn first_call_away(truth: Diagram, from: Int, to: Int, steps: Int) {
  require reaches_within(truth, from, to, steps), from != to
  decreases steps
  claim any next: Int {
    next != from and calls(truth, from, next) and reaches(truth, next, to)
  }

  if reaches_within(truth, from, to, steps - 1) { first_call_away(truth, from, to, steps - 1) }
}

// The way to another member begins with a call to one.
pub proof fn calls_another_member(truth: Diagram, service: Int) {
  require has_company(truth, service)
  claim any next: Int {
    next != service and calls(truth, service, next) and are_together(truth, service, next)
  }

  prove every other: Int, steps: Steps {
    if other != service
        and reaches_within(truth, service, other, steps.count)
        and reaches(truth, other, service) {
      any next: Int {
        next != service and calls(truth, service, next) and are_together(truth, service, next)
      }
    }
  } by {
    first_call_away(truth, service, other, steps.count)
  }
}

proof fn path_leads_down(truth: Diagram, after: Diagram, from: Int, to: Int, steps: Int) {
  require has_only_downward_calls(truth, after), reaches_within(after, from, to, steps)
  decreases steps
  claim leads_down(truth, from, to)

  if from != to {
    prove every next: Int {
      if calls(after, from, next) and reaches_within(after, next, to, steps - 1) {
        leads_down(truth, from, to)
      }
    } by {
      path_leads_down(truth, after, next, to, steps - 1)
    }
  }
}

pub proof fn downward_calls_join_no_groups(truth: Diagram, after: Diagram) {
  require has_only_downward_calls(truth, after)
  claim joins_no_groups(truth, after)

  prove every from: Int, to: Int, steps: Steps {
    if reaches_within(after, from, to, steps.count) { leads_down(truth, from, to) }
  } by {
    path_leads_down(truth, after, from, to, steps.count)
  }

  // Two services can't each have the later wave, so a cycle of such steps was there already.
  prove every a: Int, b: Int {
    if leads_down(truth, a, b) and leads_down(truth, b, a) { reaches(truth, a, b) }
  }
}

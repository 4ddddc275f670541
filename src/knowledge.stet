// What one agent has found out, and what follows from it.
import bitset { BitSet }
import ./diagram { BookedWave, Diagram, Service }
import ./labels { Labels }
import ./truth {
  are_neighbors, are_together, calls, can_move_by, is_booked_after, is_wave, reaches,
  stays_on_its_side,
}

part proofs/knowledge

pub type Knowledge {
  pub readonly service: Service,
  pub readonly downstream: Labels,  // What this service reaches. These labels travel backward.
  pub readonly upstream: Labels,    // What reaches this service. These travel forward.
  // The members that have found a wave for all their calls out of the group, and the first wave
  // that's after every such wave found so far, and isn't before any of their bookings.
  pub readonly counted: BitSet = BitSet.new(),
  pub readonly earliest_wave: Int,
}

// What an agent knows may be only a little, but it's always true in this sense.
pub spec fn Knowledge.is_true(self, truth: Diagram) -> Bool {
  @downstream.is_true(truth, :downstream, @service)
    and @upstream.is_true(truth, :upstream, @service)
    and @earliest_wave >= 1
    and not can_move_by(truth, @service, @earliest_wave - 1)
    and not is_booked_after(truth, @service, @earliest_wave)
    and (every member: Int {
      if @counted.has(member) { not is_booked_after(truth, member, @earliest_wave) }
    })
    and every member: Int, callee: Int {
      if @counted.has(member) and calls(truth, member, callee) { @allows_for(truth, callee) }
    }
}

// Whether a callee is in this group, or can move before `earliest_wave`.
pub spec fn Knowledge.allows_for(self, truth: Diagram, callee: Int) -> Bool {
  reaches(truth, callee, @service) or can_move_by(truth, callee, @earliest_wave - 1)
}

pub fn Knowledge.new(
  service: Service,
  callers: [Service],
  callees: [Service],
  booking: BookedWave? = none,
) -> Knowledge {
  claim result.service == service
  claim every truth: Diagram {
    if are_neighbors(truth, :upstream, service, callers)
        and are_neighbors(truth, :downstream, service, callees)
        and booking == truth.bookings.get(service) {
      result.is_true(truth)
    }
  }

  Knowledge {
    service,
    downstream: Labels(service, callees),
    upstream: Labels(service, callers),
    earliest_wave: booking else 1,
  }
}

pub fn Knowledge.learn_from_caller(edit self, caller: Knowledge) {
  claim @service == old @service and @earliest_wave == old @earliest_wave
  claim every truth: Diagram {
    if (old self).is_true(truth)
        and caller.is_true(truth)
        and calls(truth, caller.service, @service) {
      @is_true(truth)
    }
  }

  @upstream.merge(caller.upstream)
}

// Returns true if the call is settled: the callee is in this group, or has a wave that's now
// allowed for.
pub fn Knowledge.learn_from_callee(edit self, callee: Knowledge) -> Bool {
  claim @service == old @service and @earliest_wave >= old @earliest_wave
  claim every truth: Diagram {
    if (old self).is_true(truth)
        and callee.is_true(truth)
        and calls(truth, @service, callee.service) {
      @is_true(truth) and if result { @allows_for(truth, callee.service) }
    }
  }

  @downstream.merge(callee.downstream)
  if callee.downstream.named.has(@service) {
    @counted.add_all(callee.counted)
    @earliest_wave = max(@earliest_wave, callee.earliest_wave)
    return true
  }

  wave = callee.wave() else return false
  @earliest_wave = max(@earliest_wave, wave + 1)
  true
}

// Records that all of this service's own calls are settled.
pub fn Knowledge.count_self(edit self) {
  claim @service == old @service and @earliest_wave == old @earliest_wave
  claim every truth: Diagram {
    if (old self).is_true(truth)
        and (every callee: Int {
          if calls(truth, @service, callee) { @allows_for(truth, callee) }
        }) {
      @is_true(truth)
    }
  }

  @counted.add(@service)
}

// The services whose labels have come from both directions. They're all in this service's group,
// which may have more until it's finished.
pub fn Knowledge.members(self) -> BitSet {
  claim every other: Int {
    result.has(other) == (@downstream.heard.has(other) and @upstream.heard.has(other))
  }

  intersection(@downstream.heard, @upstream.heard)
}

// One complete direction is enough, since it holds the whole group. The other only has to be
// followed until it leaves that set. So an unanswered caller doesn't hold up all that it calls.
pub fn Knowledge.is_group_finished(self) -> Bool {
  claim every truth: Diagram, other: Int {
    if result and @is_true(truth) {
      @members().has(other) == are_together(truth, @service, other)
    }
  } by {
    if result and @is_true(truth) { finds_every_member(self, truth, other) }
  }

  (@downstream.is_complete() or @upstream.is_complete())
    and @members().has_all(intersection(@downstream.named, @upstream.named))
}

// The group's wave, once every member has been counted.
pub fn Knowledge.wave(self) -> Int? {
  claim every truth: Diagram {
    if result is some(wave) and @is_true(truth) { is_wave(truth, @service, wave) }
  } by {
    if result is not none and @is_true(truth) { wave_is_late_enough(self, truth) }
  }

  claim every truth: Diagram, other: Int {
    if result is not none and @is_true(truth) {
      @downstream.named.has(other) == reaches(truth, @service, other)
    }
  } by {
    if result is not none and @is_true(truth) { names_all_it_reaches(self, truth, other) }
  }

  is_final = @downstream.is_complete() and @is_group_finished() and @counted.has_all(@members())
  if is_final { @earliest_wave } else { none }
}

// A measure that grows whenever anything is learned.
pub fn Knowledge.amount(self) -> Int {
  @downstream.count() + @upstream.count() + @counted.count() + @earliest_wave
}

fn intersection(a: BitSet, b: BitSet) -> BitSet {
  var both = copy a
  both.retain_all(b)
  both
}

// What one agent has found out, and what follows from it. It's all that an agent ever tells others.
import bitset { BitSet }
import ./diagram { Service }
import ./labels { Labels }

pub type Knowledge {
  pub readonly service: Service,
  pub readonly downstream: Labels,  // What this service reaches. These labels travel backward.
  pub readonly upstream: Labels,    // What reaches this service. These travel forward.
  // The members that have found a wave for all their calls out of the group, and the first wave
  // that's after every such wave found so far.
  pub readonly counted: BitSet = BitSet.new(),
  pub readonly earliest_wave: Int = 1,
}

pub fn Knowledge.new(service: Service, callers: [Service], callees: [Service]) -> Knowledge {
  Knowledge { service, downstream: Labels(service, callees), upstream: Labels(service, callers) }
}

pub fn Knowledge.learn_from_caller(edit self, caller: Knowledge) {
  @upstream.merge(caller.upstream)
}

// Returns true if the call is settled: the callee is in this group, or has a wave that's now
// allowed for.
pub fn Knowledge.learn_from_callee(edit self, callee: Knowledge) -> Bool {
  @downstream.merge(callee.downstream)
  if callee.downstream.named.has(@service) {
    @counted.add_all(callee.counted)
    @earliest_wave = max(@earliest_wave, callee.earliest_wave)
    return true
  }

  wave = callee.wave() else return false
  @earliest_wave = max(@earliest_wave, wave + 1)
  true
}

// Records that all of this service's own calls are settled.
pub fn Knowledge.count_self(edit self) { @counted.add(@service) }

// The services whose labels have come from both directions. They're all in this service's group,
// which may have more until it's finished.
pub fn Knowledge.members(self) -> BitSet { intersection(@downstream.heard, @upstream.heard) }

// One complete direction is enough, since it holds the whole group. The other only has to be
// followed until it leaves that set. So an unanswered caller doesn't hold up all that it calls.
pub fn Knowledge.is_group_finished(self) -> Bool {
  (@downstream.is_complete() or @upstream.is_complete())
    and @members().has_all(intersection(@downstream.named, @upstream.named))
}

// The group's wave, once every member has been counted.
pub fn Knowledge.wave(self) -> Int? {
  is_final = @downstream.is_complete() and @is_group_finished() and @counted.has_all(@members())
  if is_final { @earliest_wave } else { none }
}

// A measure that grows whenever anything is learned.
pub fn Knowledge.amount(self) -> Int {
  @downstream.count() + @upstream.count() + @counted.count() + @earliest_wave
}

fn intersection(a: BitSet, b: BitSet) -> BitSet {
  var both = copy a
  both.retain_all(b)
  both
}

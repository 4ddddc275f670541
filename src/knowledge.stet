// What one agent has found out, and what follows from it. It's all that an agent ever tells others.
import bitset { BitSet }
import ./diagram { Service }
import ./labels { Labels }

pub type Knowledge {
  pub readonly service: Service,
  pub readonly downstream: Labels,  // What this service reaches. These labels travel backward.
  pub readonly upstream: Labels,    // What reaches this service. These travel forward.
}

pub fn Knowledge.new(service: Service, callers: [Service], callees: [Service]) -> Knowledge {
  Knowledge { service, downstream: Labels(service, callees), upstream: Labels(service, callers) }
}

pub fn Knowledge.learn_from_caller(edit self, caller: Knowledge) {
  @upstream.merge(caller.upstream)
}

pub fn Knowledge.learn_from_callee(edit self, callee: Knowledge) {
  @downstream.merge(callee.downstream)
}

// The services whose labels have come from both directions. They're all in this service's group,
// which may have more until it's finished.
pub fn Knowledge.members(self) -> BitSet { intersection(@downstream.heard, @upstream.heard) }

// One complete direction is enough, since it holds the whole group. The other only has to be
// followed until it leaves that set. So an unanswered caller doesn't hold up all that it calls.
pub fn Knowledge.is_group_finished(self) -> Bool {
  (@downstream.is_complete() or @upstream.is_complete())
    and @members().has_all(intersection(@downstream.named, @upstream.named))
}

fn intersection(a: BitSet, b: BitSet) -> BitSet {
  var both = copy a
  both.retain_all(b)
  both
}

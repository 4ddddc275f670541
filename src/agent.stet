// The rules that the agent beside each service follows. It's told only its direct callers and
// callees and its own booking, and learns the rest from what they say.
import bitset { BitSet }
import ./diagram { BookedWave, Diagram, Service }
import ./knowledge { Knowledge }
import ./truth {
  are_neighbors, are_together, calls, calls_another_member, continues_cycle, has_company,
}
import ./version { Version }

pub type Agent {
  pub readonly knowledge: Knowledge,
  pub readonly links: Frozen<Links>,
  settled_count: Int = 0,
}

// Whom an agent can learn from. Its reports share this, to show its calls and what it's waiting
// for.
pub type Links {
  callers: BitSet,
  pub readonly callees: BitSet,
  unsettled: BitSet,  // The callees that aren't yet known to be in this group or to have a wave.
}

pub spec fn Agent.is_true(self, truth: Diagram) -> Bool {
  @knowledge.is_true(truth) and every other: Int {
    @links.callers.has(other) == calls(truth, other, @knowledge.service)
      and @links.callees.has(other) == calls(truth, @knowledge.service, other)
      and if @links.callees.has(other) and not @links.unsettled.has(other) {
        @knowledge.allows_for(truth, other)
      }
  }
}

pub spec fn Links.has_true_callees(self, truth: Diagram, service: Int) -> Bool {
  opaque
  every other: Int { @callees.has(other) == calls(truth, service, other) }
}

pub spec fn Agent.talks_to(self, other: Int) -> Bool {
  other != @knowledge.service and (@links.callers.has(other) or @links.callees.has(other))
}

pub fn Agent.new(
  service: Service,
  callers: [Service],
  callees: [Service],
  booking: BookedWave? = none,
) -> Agent {
  claim result.knowledge.service == service
  claim every truth: Diagram {
    if are_neighbors(truth, :upstream, service, callers)
        and are_neighbors(truth, :downstream, service, callees)
        and booking == truth.bookings.get(service) {
      result.is_true(truth)
    }
  }

  var knowledge = Knowledge(service, callers, callees, booking), unsettled = BitSet.of(callees)
  unsettled.remove(service)
  if unsettled.is_empty() { knowledge.count_self() }
  links = Links { callers: BitSet.of(callers), callees: BitSet.of(callees), unsettled }
  Agent { knowledge, links: Frozen.of(links) }
}

pub fn Agent.version(self) -> Version {
  Version { learned: @knowledge.amount(), settled: @settled_count }
}

// The agents that this one talks to.
pub fn Agent.neighbors(self) -> List<Service> {
  claim every other: Int {
    @talks_to(other) == any listed in result { listed == other }
  }

  var both = @links.both_ways()
  both.remove(@knowledge.service)
  both.list()
}

pub fn Agent.learn(edit self, neighbor: Knowledge) {
  claim @knowledge.service == old @knowledge.service
  claim identical(@links.callers, old @links.callers)
    and identical(@links.callees, old @links.callees)

  // A stranger teaches it nothing.
  claim @links.callers.has(neighbor.service)
    or @links.callees.has(neighbor.service)
    or identical(self, old self)
  claim every truth: Diagram {
    if (old self).is_true(truth) and neighbor.is_true(truth) { @is_true(truth) }
  }

  if @links.callers.has(neighbor.service) { @knowledge.learn_from_caller(neighbor) }
  if @links.callees.has(neighbor.service) and @knowledge.learn_from_callee(neighbor) {
    if @links.unsettled.has(neighbor.service) {
      _ = @links.edit_value(links => links.unsettled.remove(neighbor.service))
      @settled_count += 1
    }

    if @links.unsettled.is_empty() { @knowledge.count_self() }
  }
}

// One call that stays inside the group, for the sample cycle. A call to itself is the last resort.
pub fn Agent.next_in_group(self) -> Service? {
  claim every truth: Diagram {
    if @is_true(truth) and result is some(next) {
      calls(truth, @knowledge.service, next) and are_together(truth, @knowledge.service, next)
    }
  }

  claim every truth: Diagram {
    if @is_true(truth) and @knowledge.is_group_finished() {
      continues_cycle(truth, @knowledge.service, result)
    }
  } by {
    if has_company(truth, @knowledge.service) { calls_another_member(truth, @knowledge.service) }
  }

  var inside = @knowledge.members()
  inside.retain_all(@links.callees)
  calls_itself = inside.remove(@knowledge.service)
  if inside.first_from(0) is some(callee) { return callee }
  if calls_itself { @knowledge.service } else { none }
}

pub fn Links.both_ways(self) -> BitSet {
  var both = copy @callers
  both.add_all(@callees)
  both
}

// Whether the agent, which knows `own`, lacks something for its wave that would come from this
// neighbor. The neighbor has its wave, and so has all that the members of its group could need.
pub fn Links.needs(self, own: Knowledge, neighbor: Knowledge) -> Bool {
  members = neighbor.members()
  if not members.has(own.service) { return @unsettled.has(neighbor.service) }

  lacks_downstream = not own.downstream.is_complete() or not own.counted.has_all(members)
  lacks_upstream = not own.upstream.heard.has_all(members)
  (lacks_downstream and @callees.has(neighbor.service))
    or (lacks_upstream and @callers.has(neighbor.service))
}

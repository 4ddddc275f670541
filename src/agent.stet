// The rules that the agent beside each service follows. It's told only its direct callers and
// callees, and learns the rest from what they say.
import bitset { BitSet }
import ./diagram { Service }
import ./knowledge { Knowledge }

pub type Agent {
  pub readonly knowledge: Knowledge,
  callers: BitSet,
  callees: BitSet,
  unsettled: BitSet,  // The callees that aren't yet known to be in this group or to have a wave.
}

pub fn Agent.new(service: Service, callers: [Service], callees: [Service]) -> Agent {
  var knowledge = Knowledge(service, callers, callees), unsettled = BitSet.of(callees)
  unsettled.remove(service)
  if unsettled.is_empty() { knowledge.count_self() }
  Agent { knowledge, callers: BitSet.of(callers), callees: BitSet.of(callees), unsettled }
}

// The agents that this one talks to.
pub fn Agent.neighbors(self) -> List<Service> {
  var both = copy @callers
  both.add_all(@callees)
  both.remove(@knowledge.service)
  both.list()
}

pub fn Agent.learn(edit self, neighbor: Knowledge) {
  if @callers.has(neighbor.service) { @knowledge.learn_from_caller(neighbor) }
  if @callees.has(neighbor.service) and @knowledge.learn_from_callee(neighbor) {
    @unsettled.remove(neighbor.service)
    if @unsettled.is_empty() { @knowledge.count_self() }
  }
}

// One call that stays inside the group, for the sample cycle. A call to itself is the last resort.
pub fn Agent.next_in_group(self) -> Service? {
  var inside = @knowledge.members()
  inside.retain_all(@callees)
  calls_itself = inside.remove(@knowledge.service)
  if inside.first_from(0) is some(callee) { return callee }
  if calls_itself { @knowledge.service } else { none }
}

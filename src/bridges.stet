// Says when each bridge is needed: from when its caller moves until its callee has.
import ./diagram { Call, Diagram }
import ./plan { GroupLimit, Plan }
import ./truth { is_wave, leads_down }

pub data Bridge { call: Call, need: Need }

pub type Need =
  | not_needed
  | incomplete
  | needed(from: Int, to: Int)
  | needed_if_split(group_at: Size)  // Both ends are in this group of the plan, which is too large.

// The waves are the diagram's own, so they don't depend on how a run went.
pub spec fn Bridge.has_true_waves(self, truth: Diagram) -> Bool {
  if @need is :needed(from, to) {
    from <= to and is_wave(truth, @call.caller, from) and is_wave(truth, @call.callee, to)
  }
}

// Whether the plan moves the caller only with its callee, or in a later wave.
pub spec fn Bridge.is_safe_to_skip(self, found: Plan) -> Bool {
  every group in found.groups {
    if group.has(@call.caller) and not group.has(@call.callee) and group.wave is some(wave) {
      any other in found.groups {
        other.has(@call.callee) and other.wave is some(before) and before < wave
      }
    }
  }
}

// Whether making this an ordinary call again would join no groups, and add no call to one that's
// too large.
pub spec fn Bridge.is_safe_to_drop(self, truth: Diagram, found: Plan, limit: GroupLimit) -> Bool {
  leads_down(truth, @call.caller, @call.callee) and every group in found.groups {
    if group.has(@call.caller) and group.has(@call.callee) { group.members.size <= limit }
  }
}

pub proof fn faults_never_change_a_need(truth: Diagram, bridge: Bridge, other: Bridge) {
  require bridge.has_true_waves(truth), other.has_true_waves(truth)
  require bridge.call == other.call
  claim if bridge.need is :needed(_, _) and other.need is :needed(_, _) {
    bridge.need == other.need
  }
}

// `calls` are the bridged calls, which the plan was made without.
pub fn assess(found: Plan, calls: [Call], max_group: GroupLimit?) -> List<Bridge> {
  claim result.size == calls.size and every at, bridge in result { bridge.call == calls[at] }
  claim every truth: Diagram {
    if found.is_true(truth) {
      every bridge in result { bridge.has_true_waves(truth) }
    }
  }

  claim every count: Int {
    if found.lists_each_once(count) {
      every bridge in result {
        if bridge.need is :not_needed { bridge.is_safe_to_skip(found) }
      }
    }
  }

  claim every truth: Diagram {
    if found.is_true(truth)
        and found.lists_each_once(truth.names.size)
        and max_group is some(limit) {
      every bridge in result {
        if bridge.need is :not_needed { bridge.is_safe_to_drop(truth, found, limit) }
      }
    }
  }

  places = found.group_positions()
  calls.map(call => {
    Bridge { call, need: need(found, places.get(call.caller), places.get(call.callee), max_group) }
  })
}

fn need(found: Plan, caller_place: Size?, callee_place: Size?, max_group: GroupLimit?) -> Need {
  caller_at = caller_place else return :incomplete
  callee_at = callee_place else return :incomplete
  if caller_at == callee_at {
    // A group's suggestions suppose that the bridges inside it stay.
    is_too_large = max_group is some(limit) and found.groups[caller_at].is_too_large(limit)
    return if is_too_large { :needed_if_split(caller_at) } else { :not_needed }
  }

  from = found.groups[caller_at].wave else return :incomplete
  to = found.groups[callee_at].wave else return :incomplete
  if to < from { :not_needed } else { :needed(from, to) }
}

// Turns the agents' reports into groups and waves, and marks what the reports don't settle.
import bitset { BitSet }
import ./diagram { Diagram, Service }
import ./knowledge { Knowledge }
import ./node { Snapshot }
import ./truth { are_together, callees_come_first, calls, is_wave, reaches }

part answers

// Each service is in one group, or else is unanswered.
pub data Plan {
  groups: List<Group>,  // In order of their waves, with those that have none last.
  unanswered: List<Service>,
}

pub data Group {
  members: List<Service>,
  is_finished: Bool,  // If it isn't, these belong together, but there may be more.
  wave: Int?,
  cycle: List<Service>?,       // Each calls the next, and the last calls the first.
  waiting_for: List<Service>,  // The unanswered agents that its members or its wave depend on.
}

pub spec fn Plan.is_true(self, truth: Diagram) -> Bool {
  every group in @groups {
    group.is_true(truth) and every silent in @unanswered { not group.relies_on(truth, silent) }
  }
}

// Whether the group is called finished with this service in it, or has a wave that's after it.
pub spec fn Group.relies_on(self, truth: Diagram, service: Int) -> Bool {
  (@is_finished and are_together(truth, @members[0], service))
    or (@wave is not none and reaches(truth, @members[0], service))
}

pub spec fn Group.is_true(self, truth: Diagram) -> Bool {
  @members.size > 0
    and (every member in @members { are_together(truth, @members[0], member) })
    and (if @is_finished {
      every other: Size {
        if are_together(truth, @members[0], other) { @members.has(other) }
      }
    })
    and (if @wave is some(wave) { @is_finished and is_wave(truth, @members[0], wave) })
    and if @cycle is some(cycle) {
      is_cycle(truth, cycle)
        and every service in cycle { are_together(truth, @members[0], service) }
    }
}

// The harm that the waves are there to prevent, with no mention of how they're defined.
pub proof fn nobody_moves_before_a_callee(
  truth: Diagram,
  group: Group,
  other: Group,
  caller: Service,
  callee: Service,
) {
  require group.is_true(truth), other.is_true(truth), calls(truth, caller, callee)
  require group.members.has(caller), other.members.has(callee), not group.members.has(callee)
  claim if group.wave is some(wave) and other.wave is some(other_wave) { other_wave < wave }

  if group.wave is some(wave) and other.wave is some(other_wave) {
    // Each group's wave is that of its first member, and the one reaches the other through the
    // call.
    callees_come_first(truth, group.members[0], wave, other.members[0], other_wave)
  }
}

pub spec fn is_cycle(truth: Diagram, services: [Service]) -> Bool {
  services.size > 0
    and calls(truth, services[services.size - 1], services[0])
    and every at in 1..services.size { calls(truth, services[at - 1], services[at]) }
}

// Whether each service's report, if it has one, is its own and is true.
pub spec fn are_true(reports: [Frozen<Snapshot>?], truth: Diagram) -> Bool {
  every service, report in reports {
    if report is some(snapshot) {
      snapshot.knowledge.service == service and snapshot.is_true(truth)
    }
  }
}

// `reports` has none for each agent that's unanswered.
pub fn Plan.new(take reports: List<Frozen<Snapshot>?>) -> Plan {
  claim every truth: Diagram {
    if are_true(old reports, truth) { result.is_true(truth) }
  }

  answers = Answers(reports)
  var by_first_member = Map<Service, List<Service>>()
  for service, report in answers.reports {
    invariant every truth: Diagram {
      if are_true(answers.reports, truth) {
        every leader, members in by_first_member {
          every member in members { are_together(truth, leader, member) }
        }
      }
    }

    if report is some(snapshot) {
      first = snapshot.knowledge.members().first_from(0) else panic("an agent hears itself")
      by_first_member.get_or_insert(first, []).push(service)
    }
  }

  var groups = by_first_member.map((_, members) => answers.group(members))
  groups.sort_by(group => (group.wave is none, group.wave else 0))
  Plan { groups, unanswered: answers.unanswered.list() }
}

pub fn Plan.is_complete(self) -> Bool {
  @unanswered.is_empty() and @groups.all(group => group.wave is not none)
}

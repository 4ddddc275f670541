// Turns the agents' reports into groups and waves, and marks what the reports don't settle.
import bitset { BitSet }
import ./diagram { Service }
import ./knowledge { Knowledge }
import ./node { Snapshot }

// Each service is in one group, or else is unanswered.
pub data Plan {
  groups: List<Group>,  // In order of their waves, with those that have none last.
  unanswered: List<Service>,
}

pub data Group {
  members: List<Service>,
  is_finished: Bool,  // If it isn't, these belong together, but there may be more.
  wave: Int?,
  cycle: List<Service>?,       // Each calls the next, and the last calls the first.
  waiting_for: List<Service>,  // The unanswered agents that its members or its wave depend on.
}

// The reports, and how far each agent got.
type Answers {
  reports: List<Frozen<Snapshot>?>,
  unanswered: BitSet = BitSet.new(),
  with_group: BitSet = BitSet.new(),
  with_wave: BitSet = BitSet.new(),
}

// `reports` has each service's own report, or none if its agent is unanswered.
pub fn Plan.new(take reports: List<Frozen<Snapshot>?>) -> Plan {
  answers = Answers(reports)
  var by_first_member = Map<Service, List<Service>>()
  for service, report in answers.reports {
    if report is some(snapshot) {
      first = snapshot.knowledge.members().first_from(0) else panic("an agent hears itself")
      by_first_member.get_or_insert(first, []).push(service)
    }
  }

  var groups = by_first_member.map((_, members) => answers.group(members))
  groups.sort_by(group => (group.wave is none, group.wave else 0))
  Plan { groups, unanswered: answers.unanswered.list() }
}

pub fn Plan.is_complete(self) -> Bool {
  @unanswered.is_empty() and @groups.all(group => group.wave is not none)
}

fn Answers.new(take reports: List<Frozen<Snapshot>?>) -> Answers {
  var answers = Answers { reports }
  for service in 0..answers.reports.size {
    some(report) = answers.reports[service] else {
      answers.unanswered.add(service)
      continue
    }

    if report.knowledge.is_group_finished() { answers.with_group.add(service) }
    if report.knowledge.wave() is not none { answers.with_wave.add(service) }
  }

  answers
}

fn Answers.knowledge(self, service: Service) -> read Knowledge {
  some(report) = @reports[service] else panic("only an agent that answered is in a group")
  report.knowledge
}

fn Answers.group(self, members: [Service]) -> Group {
  first = @knowledge(members[0])
  is_finished = members.all(member => @with_group.has(member)) and first.members().list() == members

  // An agent may have told its callers its wave and then died before it reported. They get no
  // wave then, since the plan would have them move while that service has no place in it.
  has_wave = is_finished and @with_wave.has_all(first.downstream.named)
  Group {
    members,
    is_finished,
    wave: if has_wave { first.wave() } else { none },
    cycle: @cycle_from(members[0]),
    waiting_for: @waiting_for(members, is_finished),
  }
}

// Follows one call from each service until it comes to one that it has passed.
fn Answers.cycle_from(self, start: Service) -> List<Service>? {
  var path = List<Service>(), passed = BitSet.new(), service = start
  while passed.add(service) {
    path.push(service)
    service = try @reports[service]?.next_in_group
  }

  path.split_off(path.find(service) else panic("it was passed"))
}

fn Answers.waiting_for(self, members: [Service], is_finished: Bool) -> List<Service> {
  var needed = BitSet.new()
  for member in members {
    knowledge = @knowledge(member)
    needed.add_all(knowledge.downstream.named)
    if not is_finished and not knowledge.downstream.is_complete() {
      needed.add_all(knowledge.upstream.named)
    }
  }

  needed.retain_all(@unanswered)
  needed.list()
}

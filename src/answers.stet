// What the agents' reports settle about each group.
part of plan

// The reports, and how far each agent got.
type Answers {
  reports: List<Frozen<Snapshot>?>,
  unanswered: BitSet,
  with_group: BitSet,
  with_wave: BitSet,
}
  claim every service: Int {
    @unanswered.has(service) == (0 <= service < @reports.size and @reports[service] is none)
  }
  claim every service: Int {
    if @with_group.has(service) {
      0 <= service < @reports.size
        and @reports[service] is some(report)
        and report.knowledge.is_group_finished()
    }
  }
  claim every service: Int {
    if @with_wave.has(service) {
      0 <= service < @reports.size and @reports[service] is not none
    }
  }

fn Answers.new(take reports: List<Frozen<Snapshot>?>) -> Answers {
  claim identical(result.reports, old reports)

  var unanswered = BitSet.new(), with_group = BitSet.new(), with_wave = BitSet.new()
  for service, report in reports {
    invariant every other: Int {
      unanswered.has(other) == (0 <= other < service and reports[other] is none)
    }

    if report is some(snapshot) {
      if snapshot.knowledge.is_group_finished() { with_group.add(service) }
      if snapshot.knowledge.wave() is not none { with_wave.add(service) }
    } else {
      unanswered.add(service)
    }
  }

  Answers { reports, unanswered, with_group, with_wave }
}

fn Answers.knowledge(self, service: Service) -> read Knowledge {
  some(report) = @reports[service] else panic("only an agent that answered is in a group")
  report.knowledge
}

fn Answers.group(self, members: [Service]) -> Group {
  claim every truth: Diagram {
    if are_true(@reports, truth)
        and (every member in members { are_together(truth, members[0], member) }) {
      result.is_true(truth) and every silent: Int {
        if @unanswered.has(silent) { not result.relies_on(truth, silent) }
      }
    }
  }

  first = @knowledge(members[0])
  is_finished = members.all(member => @with_group.has(member)) and first.members().list() == members

  // An agent may have told its callers its wave and then died before it reported. They get no
  // wave then, since the plan would have them move while that service has no place in it.
  has_wave = is_finished and @with_wave.has_all(first.downstream.named)
  Group {
    members,
    is_finished,
    wave: if has_wave { first.wave() } else { none },
    cycle: @cycle_from(members[0]),
    waiting_for: @waiting_for(members, is_finished),
  }
}

// Follows one call from each service until it comes to one that it has passed.
fn Answers.cycle_from(self, start: Service) -> List<Service>? {
  claim every truth: Diagram {
    if are_true(@reports, truth) and result is some(cycle) {
      is_cycle(truth, cycle) and every service in cycle { are_together(truth, start, service) }
    }
  }

  var path = List<Service>(), passed = BitSet.new(), service = start
  while passed.add(service) {
    invariant every truth: Diagram {
      if are_true(@reports, truth) {
        are_together(truth, start, service)
          and (every earlier in path { are_together(truth, start, earlier) })
          and (if path.size > 0 { calls(truth, path[path.size - 1], service) })
          and every at in 1..path.size { calls(truth, path[at - 1], path[at]) }
      }
    }

    path.push(service)
    service = try @reports[service]?.next_in_group
  }

  path.split_off(path.find(service) else panic("it was passed"))
}

fn Answers.waiting_for(self, members: [Service], is_finished: Bool) -> List<Service> {
  var needed = BitSet.new(), upstream = BitSet.new()
  for member in members {
    knowledge = @knowledge(member)
    needed.add_all(knowledge.downstream.named)
    if not is_finished and not knowledge.downstream.is_complete() {
      upstream.add_all(knowledge.upstream.named)
    }
  }

  // An unanswered caller can only be in the group if the group reaches an unanswered agent too.
  if needed.has_any(@unanswered) { needed.add_all(upstream) }
  needed.retain_all(@unanswered)
  needed.list()
}

// What the agents' reports settle about each group.
part of plan

// The reports, and how far each agent got.
type Answers {
  reports: List<Frozen<Snapshot>?>,
  unanswered: BitSet,
  with_group: BitSet,
  with_wave: BitSet,
}
  claim every service: Int {
    @unanswered.has(service) == (0 <= service < @reports.size and @reports[service] is none)
  }
  claim every service: Int {
    @with_group.has(service)
      == (0 <= service < @reports.size
        and @reports[service] is some(report)
        and report.knowledge.is_group_finished())
  }
  claim every service: Int {
    @with_wave.has(service)
      == (0 <= service < @reports.size
        and @reports[service] is some(report)
        and report.knowledge.wave() is not none)
  }

fn Answers.new(take reports: List<Frozen<Snapshot>?>) -> Answers {
  claim identical(result.reports, old reports)

  var unanswered = BitSet.new(), with_group = BitSet.new(), with_wave = BitSet.new()
  for service, report in reports {
    if report is some(snapshot) {
      if snapshot.knowledge.is_group_finished() { with_group.add(service) }
      if snapshot.knowledge.wave() is not none { with_wave.add(service) }
    } else {
      unanswered.add(service)
    }
  }

  Answers { reports, unanswered, with_group, with_wave }
}

fn Answers.report(self, service: Service) -> read Frozen<Snapshot> {
  some(report) = @reports[service] else panic("only an agent that answered is in a group")
  report
}

fn Answers.knowledge(self, service: Service) -> read Knowledge { @report(service).knowledge }

// The first of the services that an agent knows to be in its group.
fn Answers.leader(self, service: Service) -> Service {
  @knowledge(service).members().first_from(0) else panic("an agent hears itself")
}

// Whether the service's agent answered, and named this leader.
spec fn Answers.follows(self, service: Int, leader: Int) -> Bool {
  0 <= service < @reports.size
    and @reports[service] is some(report)
    and report.knowledge.members().first_from(0) is some(first)
    and first == leader
}

// Whether the list has just the services below `limit` that follow the leader, in order.
spec fn Answers.are_followers(self, members: [Service], leader: Int, limit: Int) -> Bool {
  members.size > 0
    and is_ascending_below(members, limit)
    and (every member in members { @follows(member, leader) })
    and every service in 0..limit {
      if @follows(service, leader) {
        any member in members { member == service }
      }
    }
}

// The services whose agents answered, by the leader that each one named.
fn Answers.by_leader(self) -> Map<Service, List<Service>> {
  claim every leader, members in result { @are_followers(members, leader, @reports.size) }
  claim every service, report in @reports {
    if report is not none {
      any leader, _ in result { @follows(service, leader) }
    }
  }

  var followers = Map<Service, List<Service>>()
  for service, report in @reports {
    invariant every leader, members in followers { @are_followers(members, leader, service) }
    invariant every earlier in 0..service {
      if @reports[earlier] is some(snapshot) {
        snapshot.knowledge.members().first_from(0) is some(leader) and followers.has(leader)
      }
    }

    if report is not none { followers.get_or_insert(@leader(service), []).push(service) }
  }

  followers
}

spec fn Answers.are_unanswered(self, services: [Service]) -> Bool {
  every other: Int {
    @unanswered.has(other) == any service in services { service == other }
  }
}

spec fn are_all_together(truth: Diagram, members: [Service]) -> Bool {
  members.size > 0 and every member in members { are_together(truth, members[0], member) }
}

// Whether all the members of this service's group have reported that it's finished.
spec fn Answers.is_finished(self, truth: Diagram, service: Int) -> Bool {
  every other: Int {
    if are_together(truth, service, other) { @with_group.has(other) }
  }
}

// Whether all the services that this one reaches have reported a wave.
spec fn Answers.can_place(self, truth: Diagram, service: Int) -> Bool {
  every other: Int {
    if reaches(truth, service, other) { @with_wave.has(other) }
  }
}

fn Answers.groups(self) -> List<Group> {
  claim every truth: Diagram {
    if are_true(@reports, truth) {
      every group in result {
        (group.wave is not none) == @can_place(truth, group.members[0])
      }
    }
  }

  claim every service in 0..@reports.size {
    (@reports[service] is not none) == any group in result { group.has(service) }
  }

  claim every group in result {
    group.members.size > 0 and is_ascending_below(group.members, @reports.size)
  }

  claim every at, group in result {
    every other_at, other in result { at == other_at or group.is_apart_from(other) }
  }

  claim every truth: Diagram {
    if are_true(@reports, truth) {
      every group in result {
        group.is_true(truth) and every silent: Int {
          if @unanswered.has(silent) { not group.relies_on(truth, silent) }
        }
      }
    }
  }

  claim every truth: Diagram, silent: List<Service> {
    if are_true(@reports, truth) and @are_unanswered(silent) {
      every group in result { group.names_true_causes(truth, silent) }
    }
  }

  lists = @by_leader()
  groups = lists.map((_, members) => @group(members))
  spec entries = lists.entry_list()
  prove groups.size == entries.size
  prove every at, entry in entries {
    groups[at].members == entry.value and @are_followers(entry.value, entry.key, @reports.size)
  }

  prove every at, group in groups {
    every service: Int { group.has(service) == @follows(service, entries[at].key) }
  }

  prove every truth: Diagram, at: Int {
    if are_true(@reports, truth) and 0 <= at < groups.size {
      are_all_together(truth, entries[at].value)
    }
  } by {
    prove every member in entries[at].value { are_together(truth, entries[at].key, member) }
    prove every member in entries[at].value { are_together(truth, entries[at].value[0], member) }
  }

  prove every truth: Diagram, at: Int {
    if are_true(@reports, truth) and 0 <= at < groups.size {
      groups[at].is_true(truth) and every silent: Int {
        if @unanswered.has(silent) { not groups[at].relies_on(truth, silent) }
      }
    }
  }

  groups
}

// Whether each of these agents has finished its group, and that group is just these.
fn Answers.are_whole_group(self, members: [Service]) -> Bool {
  claim every truth: Diagram {
    if are_true(@reports, truth) and result {
      @is_finished(truth, members[0])
        and (every other: Int {
          are_together(truth, members[0], other) == any member in members { member == other }
        })
        and if members.size > 1 { has_company(truth, members[0]) }
    }
  }

  claim every truth: Diagram, leader: Int {
    if are_true(@reports, truth)
        and @are_followers(members, leader, @reports.size)
        and @is_finished(truth, members[0]) {
      result
    }
  }

  first = @knowledge(members[0])
  known = first.members().list()
  prove every truth: Diagram {
    if are_true(@reports, truth) and @with_group.has(members[0]) {
      every other: Int {
        are_together(truth, members[0], other) == any listed in known { listed == other }
      }
    }
  } by {
    prove every other: Int {
      first.members().has(other) == are_together(truth, members[0], other)
    }
  }

  prove every truth: Diagram, leader: Int {
    if are_true(@reports, truth)
        and @are_followers(members, leader, @reports.size)
        and @is_finished(truth, members[0]) {
      known == members
    }
  } by {
    followers_are_the_group(self, truth, members, leader, known)
  }

  members.all(member => @with_group.has(member)) and known == members
}

fn Answers.group(self, members: [Service]) -> Group {
  claim result.members == members
  claim every truth: Diagram, leader: Int {
    if are_true(@reports, truth) and @are_followers(members, leader, @reports.size) {
      (result.wave is not none) == @can_place(truth, members[0])
    }
  }

  claim every truth: Diagram {
    if are_true(@reports, truth) and are_all_together(truth, members) {
      result.is_true(truth) and every silent: Int {
        if @unanswered.has(silent) { not result.relies_on(truth, silent) }
      }
    }
  }

  claim every truth: Diagram, silent: List<Service> {
    if are_true(@reports, truth) and are_all_together(truth, members) and @are_unanswered(silent) {
      result.names_true_causes(truth, silent)
    }
  }

  first = @knowledge(members[0])
  is_finished = @are_whole_group(members)

  // An agent may have told its callers its wave and then died before it reported. They get no
  // wave then, since the plan would have them move while that service has no place in it.
  has_wave = is_finished and @with_wave.has_all(first.downstream.named)
  Group {
    members,
    is_finished,
    wave: if has_wave { first.wave() } else { none },
    cycle: cycle_if_among(@cycle_from(members[0]), members),
    waiting_for: @waiting_for(members, is_finished),
    calls: @calls_from(members),
  }
}

fn Answers.calls_from(self, members: [Service]) -> List<Call> {
  claim every truth: Diagram {
    if are_true(@reports, truth) and is_ascending_below(members, @reports.size) {
      are_calls_from(truth, members, result)
    }
  }

  var found = List<Call>()
  for at, caller in members {
    invariant every call in found { members[..at].has(call.caller) }
    invariant if is_ascending_below(members, @reports.size) {
      every index, call in found {
        every earlier in 0..index { found[earlier] < call }
      }
    }

    invariant every truth: Diagram, call: Call {
      if are_true(@reports, truth) {
        found.has(call)
          == (members[..at].has(call.caller) and calls(truth, call.caller, call.callee))
      }
    }

    found.extend(@report(caller).links.callees.list().map(callee => Call(caller, callee)))
  }

  found
}

// An unfinished group may be listed in several parts, and the walk from one can end in another.
fn cycle_if_among(take found: List<Service>?, members: [Service]) -> List<Service>? {
  claim result
    == if old found is some(cycle)
        and (every service in cycle {
          any member in members { member == service }
        }) {
          old found
        } else {
          none
        }

  cycle = try found
  if BitSet.of(members).has_all(BitSet.of(cycle)) { cycle } else { none }
}

// Follows one call from each service until it comes to one that it has passed.
fn Answers.cycle_from(self, start: Service) -> List<Service>? {
  claim every truth: Diagram {
    if are_true(@reports, truth) and result is some(cycle) {
      is_cycle(truth, cycle) and every service in cycle { are_together(truth, start, service) }
    }
  }

  claim if result is some(cycle) {
    every service in cycle { not @unanswered.has(service) }
  }

  claim every truth: Diagram {
    if are_true(@reports, truth) and @is_finished(truth, start) {
      (if has_company(truth, start) { result is some(cycle) and cycle.size > 1 })
        and if calls(truth, start, start) { result is not none }
    }
  }

  var path = List<Service>(), passed = BitSet.new(), service = start
  while passed.add(service) {
    invariant every other: Int {
      passed.has(other) == any earlier in path { earlier == other }
    }

    invariant every at, step in path {
      not @unanswered.has(step) and every earlier in 0..at { path[earlier] != step }
    }

    invariant every truth: Diagram {
      if are_true(@reports, truth) {
        are_together(truth, start, service)
          and (every earlier in path { are_together(truth, start, earlier) })
          and (if path.size > 0 { calls(truth, path[path.size - 1], service) })
          and every at in 1..path.size { calls(truth, path[at - 1], path[at]) }
      }
    }

    prove every truth: Diagram {
      if are_true(@reports, truth) {
        has_company(truth, service) == has_company(truth, start)
          and (service == start or has_company(truth, start))
      }
    }

    path.push(service)
    service = try @reports[service]?.next_in_group
  }

  path.split_off(path.find(service) else panic("it was passed"))
}

fn Answers.waiting_for(self, members: [Service], is_finished: Bool) -> List<Service> {
  claim every cause in result { @unanswered.has(cause) }
  claim every truth: Diagram {
    if are_true(@reports, truth) and are_all_together(truth, members) {
      every cause in result {
        reaches(truth, members[0], cause)
          or (not is_finished and reaches(truth, cause, members[0]) and any silent: Int {
            @unanswered.has(silent) and reaches(truth, members[0], silent)
          })
      }
    }
  }

  claim every truth: Diagram, callee: Int {
    if are_true(@reports, truth)
        and @unanswered.has(callee)
        and (any member in members { calls(truth, member, callee) }) {
      any cause in result { cause == callee }
    }
  }

  var needed = BitSet.new(), upstream = BitSet.new()
  for at, member in members {
    invariant every other: Int {
      if upstream.has(other) { not is_finished }
    }

    invariant every truth: Diagram, other: Int {
      if are_true(@reports, truth) and are_all_together(truth, members) {
        (if needed.has(other) { reaches(truth, members[0], other) })
          and if upstream.has(other) { reaches(truth, other, members[0]) }
      }
    }

    invariant every truth: Diagram, callee: Int {
      if are_true(@reports, truth)
          and (any earlier in 0..at { calls(truth, members[earlier], callee) }) {
        needed.has(callee)
      }
    }

    knowledge = @knowledge(member)
    needed.add_all(knowledge.downstream.named)
    if not is_finished and not knowledge.downstream.is_complete() {
      upstream.add_all(knowledge.upstream.named)
    }
  }

  // An unanswered caller can only be in the group if the group reaches an unanswered agent too.
  if needed.has_any(@unanswered) { needed.add_all(upstream) }
  needed.retain_all(@unanswered)
  needed.list()
}

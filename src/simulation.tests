import graph
import ./diagram { Call }
import ./gossip { fresh, settled }
import ./model { Booking, Early, Model, Small, SmallCall, diagram_of, nearest_causes }
import ./reader

fn stormy(seed: Int) -> Scenario {
  Scenario {
    seed,
    faults: Faults { loss: 40.0, repeats: 20.0, max_delay: 12 },
    crashes: 2.0,
    patience: 500,
  }
}

// What has to hold of any plan, however little of it could be finished.
fn expect_safe(truth: Diagram, found: Plan) {
  model = Model(truth)
  listed = found.groups.flat_map(group => group.members) + found.unanswered
  expect listed.sorted() == model.services()

  var waves = Map<Service, Int>()
  for group in found.groups {
    whole = model.group(group.members[0])
    expect group.members.all(member => whole.has(member))
    if group.is_finished { expect group.members == whole }
    if group.cycle is some(cycle) {
      expect cycle.size > 0 and Set.of(cycle).size == cycle.size
      for at, service in cycle {
        expect group.members.has(service)
        expect truth.callees[service].has(cycle[(at + 1) % cycle.size])
      }
    } else if group.is_finished {
      expect whole.size == 1 and not truth.callees[whole[0]].has(whole[0])
    }

    for cause in group.waiting_for {
      expect found.unanswered.has(cause) and model.depends_on(whole[0], cause, found.unanswered)
      expect model.reaches(whole[0], cause) or not group.is_finished
    }

    if group.wave is some(wave) {
      expect group.is_finished and wave == model.wave(whole[0])
      for member in group.members { waves[member] = wave }
    }
  }

  // Whoever follows the plan from the top never moves a service without all that it calls.
  var moved = Set<Service>()
  for group in found.groups.filter(each_group => each_group.wave is not none) {
    moved.extend(group.members)
    for member in group.members {
      for callee in truth.callees[member] {
        expect moved.has(callee)
        expect group.members.has(callee) or waves[callee] < waves[member]
      }
    }
  }
}

test "losses, delays, repeats and crashes don't change the plan" (
  calls: List<SmallCall>,
  bookings: [Booking?; 3],
  seed: Int,
) {
  truth = diagram_of(calls, bookings)
  found = run(truth, stormy(seed)).plan
  expect_safe(truth, found)
  expect found.is_complete()
  expect found == run(truth, Scenario {}).plan
}

test "exactly what depends on a silent agent is incomplete" (
  calls: List<SmallCall>,
  quiet: Small,
  also_quiet: [Small?; 3],
  seed: Int,
) {
  truth = diagram_of(calls)
  model = Model(truth)
  silent = model.services()
    .filter(service => service == quiet or also_quiet.any(other => other == service))
  found =
    run(truth, Scenario { ..stormy(seed), stops: Map.of(silent, service => (service, 0)) }).plan
  expect_safe(truth, found)
  expect found.unanswered == silent
  for group in found.groups {
    first = group.members[0]
    expect group.is_finished == not model.group_depends_on(first, silent)
    expect (group.wave is none) == model.wave_depends_on(first, silent)
    expect group.waiting_for.is_empty() == (group.wave is not none)
    expect group.waiting_for == nearest_causes(truth, first, silent, group.is_finished)
  }
}

test "an agent that dies partway is named as the cause of all that's incomplete" (
  calls: List<SmallCall>,
  victim: Small,
  stop_at: Early,
  seed: Int,
) {
  truth = diagram_of(calls)
  stops = Map.of_pairs([(Service(victim), Int(stop_at))])
  found = run(truth, Scenario { ..stormy(seed), stops }).plan
  expect_safe(truth, found)
  expect found.is_complete() or found.unanswered == [victim]
  for group in found.groups {
    expect (group.wave is not none) == group.waiting_for.is_empty()
  }
}

test "when several die partway, a group names the nearest, and only their dependents wait" (
  calls: List<SmallCall>,
  deaths: [(Small, Early); 3],
  seed: Int,
) {
  truth = diagram_of(calls)
  model = Model(truth)
  stops = Map.of(deaths, ((service, at)) => (Service(service), Int(at)))
  found = run(truth, Scenario { ..stormy(seed), stops }).plan
  expect_safe(truth, found)
  expect found.unanswered.all(service => stops.has(service))
  for group in found.groups {
    first = group.members[0]
    expect group.is_finished or model.group_depends_on(first, found.unanswered)
    expect (group.wave is none) == model.wave_depends_on(first, found.unanswered)

    // An agent may have passed on enough before it died to rule out those that call the group.
    called = nearest_causes(truth, first, found.unanswered, is_finished: true)
    expect called.all(cause => group.waiting_for.has(cause))
  }
}

// Ticks that are picked blindly seldom fall just after an agent's report.
type Death = silent | at(Early) | after_reporting_wave(Soon)
type Soon = Int where 0 <= it <= 3

// What someone who could see inside every machine would know at the end of a run.
data Watched {
  scenario: Scenario,              // With a stop for each death that happened.
  agents: List<Agent>,             // Each as it last was.
  reported: Set<Service> = Set(),  // Those whose waves reached the collector.
}

fn watch(truth: Diagram, scenario: Scenario, deaths: [Death?]) -> Watched {
  agents = List.filled_by(truth.names.size, service => fresh(truth, service))
  var seen = Watched { scenario, agents }
  var simulation = Simulation {
    machines: agents.map(agent => Machine.running(Node(agent))),
    network: Network(scenario.faults, random.stream(scenario.seed, 0)),
    collector: Collector(agents.size, scenario.patience),
    crash_rng: random.stream(scenario.seed, 1),
  }

  for service, death in deaths {
    if death is some(:silent) { seen.scenario.stops[service] = 0 }
    if death is some(:at(tick)) { seen.scenario.stops[service] = tick }
  }

  while not simulation.collector.is_done(simulation.now) {
    simulation.crash_and_restart(seen.scenario)
    simulation.send()
    simulation.now += 1
    simulation.deliver()
    for service, report in simulation.collector.answers(simulation.now) {
      if simulation.machines[service] is :running(node) { seen.agents[service] = node.saved() }
      if report?.knowledge.wave() is none or not seen.reported.add(service) { continue }
      if deaths[service] is some(:after_reporting_wave(ticks)) {
        seen.scenario.stops[service] = simulation.now + ticks
      }
    }
  }

  seen
}

// Whether one more message from the dead agent would bring the live one closer to its wave, or
// nothing that the others could say would settle all of its own calls.
fn still_needs(truth: Diagram, live: Agent, dead: Agent) -> Bool {
  service = live.knowledge.service
  var told = copy live, told_by_others = copy live
  told.learn(dead.knowledge)
  for other in settled(truth, silent: [service]) {
    if other.knowledge.service != dead.knowledge.service { told_by_others.learn(other.knowledge) }
  }

  group = Model(truth).group(service)
  progress(told, group) > progress(live, group) or not told_by_others.knowledge.counted.has(service)
}

// Of the labels that come from its callers, an agent needs only those of its own group.
fn progress(agent: Agent, group: [Service]) -> Int {
  known = agent.knowledge
  known.downstream.count()
    + known.counted.count()
    + group.count(member => known.upstream.heard.has(member))
}

test "a dead agent is unanswered just if it reported no wave, or a live one still needs it" (
  calls: List<SmallCall>,
  bookings: [Booking?; 3],
  deaths: [Death?; 7],
  seed: Int,
) {
  truth = diagram_of(calls, bookings)
  services = Model(truth).services()
  seen = watch(truth, stormy(seed), deaths)
  dead = services.filter(service => seen.scenario.stops.has(service))
  waiting = services.filter(service => not dead.has(service) and not seen.reported.has(service))

  found = run(truth, seen.scenario).plan
  expect_safe(truth, found)
  expect found.unanswered == dead.filter(service => {
    not seen.reported.has(service)
      or waiting.any(live => still_needs(truth, seen.agents[live], seen.agents[service]))
  })

  for group in found.groups {
    expect (group.wave is none) == not group.waiting_for.is_empty()
    expect (group.wave is none) == Model(truth).wave_depends_on(group.members[0], found.unanswered)
  }
}

// With no faults, an agent's neighbors get its wave in the same tick as the collector does.
test "agents that die once they've reported and passed on their waves change nothing" (
  calls: List<SmallCall>,
  bookings: [Booking?; 3],
  deaths: [Death?; 7],
) {
  truth = diagram_of(calls, bookings)
  others = deaths.map(death => if death is some(:after_reporting_wave(_)) { none } else { death })
  expect run(truth, watch(truth, Scenario {}, deaths).scenario).plan
    == run(truth, watch(truth, Scenario {}, others).scenario).plan
}

type Tenths = Int where 0 <= it <= 10

test "a plan is safe whatever the faults, and however soon the collector gives up" (
  calls: List<SmallCall>,
  seed: Int,
  loss: Tenths,
  crashes: Tenths,
  patience: Early,
  stops: List<(Small, Early)>,
  bookings: [Booking?; 3],
) {
  truth = diagram_of(calls, bookings)
  scenario = Scenario {
    seed,
    faults: Faults { loss: F64(10 * loss), repeats: 30.0, max_delay: 4 },
    crashes: F64(crashes * crashes),
    stops: Map.of(stops, ((service, at)) => (Service(service), Int(at))),
    patience: u32(patience + 1),
  }

  expect_safe(truth, run(truth, scenario).plan)
}

// Labels for more than 64 services take several words, and long paths take many ticks.
test "a larger bank gets the same plan through a storm" {
  var rng = random.new(each(0..3)), calls = List<Call>()
  for service in 0..150 {
    for _ in 0..2 {
      calls.push(Call(service, Service(rng.between(max(service - 20, 0), min(service + 4, 149)))))
    }
  }

  truth = Diagram.of(List.filled_by(150, service => service.zero_pad(3)), calls)
  pairs = calls.map(call => (call.caller, call.callee))
  outcome = run(truth, stormy(7))
  expect outcome.lost > 0 and outcome.crashes > 0
  expect outcome.plan.is_complete() and outcome.plan == run(truth, Scenario {}).plan
  expect outcome.plan.groups.map(group => group.members).sorted()
    == graph.strongly_connected_components(List.filled_by(150, at => Service(at)), pairs)
      .map(members => members.sorted())
      .sorted()
}

test "a run that's cut short blames only the agents that a group depends on" {
  truth = diagram_of([
    SmallCall { from: 5, to: 2 },
    SmallCall { from: 3, to: 0 },
    SmallCall { from: 2, to: 0 },
  ])
  faults = Faults { repeats: 30.0, max_delay: 4 }
  expect_safe(truth, run(truth, Scenario { seed: 1, faults, crashes: 100.0, patience: 11 }).plan)
}

test "a death that splits a group leaves each part with no cycle but its own" {
  truth = reader.parse("a -> b\nb -> a, c\nc -> a, d\nd -> b")
  expect_safe(
    truth,
    run(truth, Scenario { ..stormy(0), stops: Map.of_pairs([(Service(2), Int(2))]) }).plan,
  )
}

test "nothing is claimed if every message is lost" {
  found = run(reader.parse("a -> b"), Scenario { faults: Faults { loss: 100.0 } }).plan
  expect found == Plan { groups: [], unanswered: [0, 1] }
}

test "a seed repeats its run" {
  truth = reader.parse("a -> b\nb -> a")
  expect run(truth, stormy(1)) == run(truth, stormy(1))
  expect run(truth, stormy(1)) != run(truth, stormy(2))
}

test "a crash lasts from 1 to 10 ticks" {
  var simulation = Simulation {
    machines: [:running(Node(Agent(0, callers: [], callees: [])))],
    network: Network(Faults {}, random.new(1)),
    collector: Collector(1, patience: 1),
    crash_rng: random.new(1),
  }

  var downtimes = Set<Int>(), downtime = 0
  for now in 0..2000 {
    simulation.now = now
    simulation.crash_and_restart(Scenario { crashes: 100.0 })
    if simulation.machines[0] is :running(_) {
      downtimes.add(replace(edit downtime, 0))
    } else {
      downtime += 1
    }
  }

  expect downtimes.keys().sorted() == [1, 2, 3, 4, 5, 6, 7, 8, 9, 10]
}

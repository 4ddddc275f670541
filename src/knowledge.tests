import ./gossip { fresh, settled }
import ./model { Model, Small, SmallCall, diagram_of }
import ./reader

// Passes labels both ways along one call.
fn exchange(edit agents: List<Knowledge>, caller: Service, callee: Service) {
  from_caller = copy agents[caller]
  from_callee = copy agents[callee]
  agents[callee].learn_from_caller(from_caller)
  _ = agents[caller].learn_from_callee(from_callee)
}

// Finding the groups takes fewer rounds than finding their waves.
const rounds_per_agent = 2

test "a group is finished exactly when no silent agent could add to it" (
  calls: List<SmallCall>,
  quiet: Small?,
  also_quiet: Small?,
) {
  truth = diagram_of(calls)
  model = Model(truth)
  silent = model.services().filter(service => quiet == service or also_quiet == service)
  for service, agent in settled(truth, silent, rounds_per_agent) {
    if silent.has(service) { continue }
    known = agent.knowledge
    expect known.is_group_finished() == not model.group_depends_on(service, silent)
    if known.is_group_finished() { expect known.members().list() == model.group(service) }
  }
}

type Step = cross(call: u8) | forget(Small)

test "no order of labels and crashes finishes a wrong group" (
  calls: List<SmallCall>,
  steps: List<Step>,
) {
  truth = diagram_of(calls)
  model = Model(truth)
  var agents = model.services().map(service => fresh(truth, service).knowledge)
  for step in steps {
    match step {
      :cross(at) => if calls.size > 0 {
        call = calls[Int(at) % calls.size]
        exchange(edit agents, call.from, call.to)
      }
      :forget(service) => agents[service] = fresh(truth, service).knowledge
    }

    for service, agent in agents {
      expect agent.members().list().all(member => model.group(service).has(member))
      if agent.is_group_finished() { expect agent.members().list() == model.group(service) }
    }
  }
}

test "two silent agents may close a cycle that nobody else can see" {
  agents = settled(reader.parse("a -> b\nb -> c"), silent: [0, 2], rounds_per_agent)
  expect not agents[1].knowledge.is_group_finished()
}

test "a silent caller doesn't hold up the group that it calls" {
  agents = settled(reader.parse("a -> b\nb -> c\nc -> b"), silent: [0], rounds_per_agent)
  expect agents[1].knowledge.is_group_finished() and agents[1].knowledge.members().list() == [1, 2]
}

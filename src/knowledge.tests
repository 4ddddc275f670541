import ./diagram { Diagram }
import ./model { Call, Model, Small, diagram_of }

fn fresh(truth: Diagram, service: Service) -> Knowledge {
  Knowledge(service, truth.callers[service], truth.callees[service])
}

// Passes labels both ways along one call.
fn exchange(edit agents: List<Knowledge>, caller: Service, callee: Service) {
  from_caller = copy agents[caller]
  from_callee = copy agents[callee]
  agents[callee].learn_from_caller(from_caller)
  _ = agents[caller].learn_from_callee(from_callee)
}

// What each agent knows once labels have had time to cross every call between answering agents.
fn settled(truth: Diagram, silent: [Service]) -> List<Knowledge> {
  var agents = List.filled_by(truth.names.size, service => fresh(truth, service))
  for _ in 0..2 * agents.size {
    for caller, callees in truth.callees {
      for callee in callees {
        if not silent.has(caller) and not silent.has(callee) {
          exchange(edit agents, caller, callee)
        }
      }
    }
  }

  agents
}

test "a group is finished exactly when no silent agent could add to it" (
  calls: List<Call>,
  quiet: Small?,
  also_quiet: Small?,
) {
  truth = diagram_of(calls)
  model = Model(truth)
  silent = model.services().filter(service => quiet == service or also_quiet == service)
  for service, agent in settled(truth, silent) {
    if silent.has(service) { continue }
    expect agent.is_group_finished() == not model.group_depends_on(service, silent)
    if agent.is_group_finished() { expect agent.members().list() == model.group(service) }
  }
}

type Step = cross(call: u8) | forget(Small)

test "no order of labels and crashes finishes a wrong group" (
  calls: List<Call>,
  steps: List<Step>,
) {
  truth = diagram_of(calls)
  model = Model(truth)
  var agents = model.services().map(service => fresh(truth, service))
  for step in steps {
    match step {
      :cross(at) => if calls.size > 0 {
        call = calls[Int(at) % calls.size]
        exchange(edit agents, call.from, call.to)
      }
      :forget(service) => agents[service] = fresh(truth, service)
    }

    for service, agent in agents {
      expect agent.members().list().all(member => model.group(service).has(member))
      if agent.is_group_finished() { expect agent.members().list() == model.group(service) }
    }
  }
}

test "two silent agents may close a cycle that nobody else can see" {
  agents = settled(diagram.parse("a -> b\nb -> c"), silent: [0, 2])
  expect not agents[1].is_group_finished()
}

test "a silent caller doesn't hold up the group that it calls" {
  agents = settled(diagram.parse("a -> b\nb -> c\nc -> b"), silent: [0])
  expect agents[1].is_group_finished() and agents[1].members().list() == [1, 2]
}

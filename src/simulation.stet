// Runs an agent for each service on the simulated network, and crashes some of them as it goes.
import random
import ./agent { Agent }
import ./collector { Collector }
import ./diagram { Diagram, Service }
import ./network { Faults, Network, Percent, Ticks }
import ./node { Node, Tick }
import ./plan { Plan }
import ./truth { are_linked, are_neighbors }

const max_downtime = 10

pub data Scenario {
  seed: Int = 0,
  faults: Faults = Faults {},
  crashes: Percent = 0.0,             // Each agent's chance of a crash in each tick.
  stops: Map<Service, Tick> = Map(),  // The agents that die for good, and when.
  patience: Ticks = 200,
}

pub data Outcome { plan: Plan, ticks: Int, sent: Int, lost: Int, crashes: Int }

type Machine = running(Node) | down(saved: Agent, until: Tick) | dead

type Simulation {
  machines: List<Machine>,
  network: Network,
  collector: Collector,
  crash_rng: random.Rng,
  crashes: Int = 0,
  now: Tick = 0,
}

spec fn Machine.is_true(self, truth: Diagram, service: Int) -> Bool {
  match self {
    :running(node) => node.is_true(truth) and node.service() == service
    :down(saved, _) => saved.is_true(truth) and saved.knowledge.service == service
    :dead => true
  }
}

// Nothing false is ever known, saved or sent.
spec fn Simulation.is_true(self, truth: Diagram) -> Bool {
  @network.is_true(truth)
    and @collector.is_true(truth)
    and every service, machine in @machines { machine.is_true(truth, service) }
}

// The same diagram and scenario always give the same outcome.
pub fn run(truth: Diagram, scenario: Scenario) -> Outcome {
  claim result.plan.is_true(truth)
  claim result.plan.has_true_calls(truth)
  claim result.plan.lists_each_once(truth.names.size)
  claim result.plan.lists_waves_in_order() and result.plan.lists_callees_first(truth)
  claim result.plan.names_true_causes(truth)
  claim result.plan.is_complete() == result.plan.places_all(truth.names.size)

  // An agent is told only its own calls and booking, and talks only to its callers and callees.
  claim before Agent.new(service, callers, callees, booking) {
    are_neighbors(truth, :upstream, service, callers)
      and are_neighbors(truth, :downstream, service, callees)
      and booking == truth.bookings.get(service)
  }

  claim before Network.send(_, packet, _) { packet.is_local(truth) }
  claim before Node.receive(node, message) { are_linked(truth, message.sender(), node.service()) }

  // This is the only use of the true calls: each agent is told its own service's unbridged ones.
  machines = List.filled_by(truth.names.size, service => {
    booking = truth.bookings.get(service)
    Machine.running(Node(Agent(service, truth.callers[service], truth.callees[service], booking)))
  })

  prove every service, machine in machines { machine.is_true(truth, service) }
  var simulation = Simulation {
    machines,
    network: Network(scenario.faults, random.stream(scenario.seed, 0)),
    collector: Collector(truth.names.size, scenario.patience),
    crash_rng: random.stream(scenario.seed, 1),
  }

  while not simulation.collector.is_done(simulation.now) {
    invariant simulation.is_true(truth)

    simulation.crash_and_restart(scenario)
    prove simulation.is_true(truth)
    simulation.send()
    prove simulation.is_true(truth)
    simulation.now += 1
    prove simulation.is_true(truth)
    simulation.deliver()
  }

  Outcome {
    plan: Plan(simulation.collector.answers(simulation.now)),
    ticks: simulation.now,
    sent: simulation.network.sent,
    lost: simulation.network.lost,
    crashes: simulation.crashes,
  }
}

fn Simulation.crash_and_restart(edit self, scenario: Scenario) {
  claim every truth: Diagram {
    if (old self).is_true(truth) { @is_true(truth) }
  }

  for service, stop_at in scenario.stops {
    if stop_at == @now { @machines[service] = :dead }
  }

  for edit machine in @machines {
    match machine {
      :down(saved, until) => if until == @now { machine = :running(Node(saved)) }
      :running(node) => if @crash_rng.chance(scenario.crashes / 100.0) {
        machine = :down(node.saved(), until: @now + @crash_rng.between(1, max_downtime))
        @crashes += 1
      }
      :dead => {}
    }
  }
}

fn Simulation.send(edit self) {
  claim before Network.send(_, packet, _) {
    every truth: Diagram {
      if (old self).is_true(truth) { packet.is_local(truth) }
    }
  }

  claim every truth: Diagram {
    if (old self).is_true(truth) { @is_true(truth) }
  }

  for edit machine in @machines {
    invariant every truth: Diagram {
      if (old self).is_true(truth) { @is_true(truth) }
    }

    if edit machine is :running(node) {
      for packet in take node.tick(@now) { @network.send(packet, @now) }
    }
  }
}

fn Simulation.deliver(edit self) {
  claim before Network.send(_, packet, _) {
    every truth: Diagram {
      if (old self).is_true(truth) { packet.is_local(truth) }
    }
  }

  claim before Node.receive(node, message) {
    every truth: Diagram {
      if (old self).is_true(truth) { are_linked(truth, message.sender(), node.service()) }
    }
  }

  claim every truth: Diagram {
    if (old self).is_true(truth) { @is_true(truth) }
  }

  for packet in take @network.take_arrivals(@now) {
    invariant every truth: Diagram {
      if (old self).is_true(truth) { @is_true(truth) }
    }

    match packet {
      :to_collector(report) => @collector.receive(report, @now)
      :to_agent(to, message) => if edit @machines[to] is :running(node) {
        if node.receive(message) is some(reply) { @network.send(reply, @now) }
      }
    }
  }
}

// Runs agents with no network between them.
import ./agent { Agent }
import ./diagram { Diagram, Service }

pub fn fresh(truth: Diagram, service: Service) -> Agent {
  Agent(service, truth.callers[service], truth.callees[service], truth.bookings.get(service))
}

// The agents, once they've had time to tell their neighbors everything.
pub fn settled(truth: Diagram, silent: [Service] = [], rounds_per_agent: Int = 4) -> List<Agent> {
  var agents = List.filled_by(truth.names.size, service => fresh(truth, service))
  for _ in 0..rounds_per_agent * agents.size {
    for from in 0..agents.size {
      said = copy agents[from].knowledge
      for to in agents[from].neighbors() {
        if not silent.has(from) and not silent.has(to) { agents[to].learn(said) }
      }
    }
  }

  agents
}

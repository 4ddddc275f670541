import ./gossip { fresh, settled }
import ./model { Booking, Model, Small, SmallCall, diagram_of }
import ./reader

fn waves(text: Str) -> List<Int?> {
  settled(reader.parse(text)).map(agent => agent.knowledge.wave())
}

expect waves("a") == [1]
expect waves("a -> a") == [1]
expect waves("a -> b, c\nb -> c") == [3, 2, 1]

// One member's calls hold back the whole group.
expect waves("a -> b\nb -> c\nc -> a, d\nd -> e") == [3, 3, 3, 2, 1]

test "a service gets its wave exactly when it doesn't reach a silent agent" (
  calls: List<SmallCall>,
  bookings: [Booking?; 3],
  quiet: Small?,
) {
  truth = diagram_of(calls, bookings)
  model = Model(truth)
  silent = model.services().filter(service => quiet == service)
  for service, agent in settled(truth, silent) {
    if silent.has(service) { continue }
    expected: Int? = if model.wave_depends_on(service, silent) { none } else { model.wave(service) }
    expect agent.knowledge.wave() == expected
  }
}

// `hear` delivers anything that was ever said, however stale, to anyone, even a stranger.
type Step = hear(to: Small, message: u8) | round | crash(Small)

test "no order of messages and crashes gives a wrong wave" (
  calls: List<SmallCall>,
  bookings: [Booking?; 3],
  steps: List<Step>,
) {
  truth = diagram_of(calls, bookings)
  model = Model(truth)
  expected = model.services().map(service => model.wave(service))
  var agents = model.services().map(service => fresh(truth, service))
  var said = agents.map(agent => agent.knowledge)
  for step in steps {
    match step {
      :hear(to, message) => agents[to].learn(said[Int(message) % said.size])
      :crash(service) => agents[service] = fresh(truth, service)
      :round => {
        latest = agents.map(agent => agent.knowledge)
        for edit agent in agents {
          for message in latest { agent.learn(message) }
        }

        said.extend(latest)
      }
    }

    for service, agent in agents {
      if agent.knowledge.wave() is some(wave) { expect wave == expected[service] }
    }
  }
}

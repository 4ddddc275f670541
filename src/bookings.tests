import ./model { Booking, Early, Model, Small, SmallCall, diagram_of }
import ./network { Faults }
import ./reader
import ./simulation { Scenario }

// The services are named a, b, c and so on, and numbered from 0.
fn clash_in(text: Str, bookings: [(Service, BookedWave)], silent: [Service] = []) -> Clash? {
  var truth = reader.parse(text)
  for (service, wave) in bookings { truth.book(service, wave) }
  found = simulation.run(truth, Scenario { stops: Map.of(silent, service => (service, 0)) }).plan
  first_clash(found, truth.bookings, truth.names.size)
}

fn clash(
  service: Service,
  booked_wave: BookedWave,
  earliest: Int,
  set_by: Service? = none,
) -> Clash {
  Clash { service, booked_wave, earliest: Earliest { wave: earliest, set_by } }
}

test "a booking has to leave a wave for each group below it" {
  chain = "a -> b\nb -> c"
  expect clash_in(chain, [(0, 2)]) == clash(0, booked_wave: 2, earliest: 3)
  expect clash_in(chain, [(0, 3)]) is none
  expect clash_in(chain, [(0, 6), (2, 5)]) == clash(0, booked_wave: 6, earliest: 7, set_by: 2)
  expect clash_in(chain, [(0, 7), (2, 5)]) is none
}

test "of two bookings that set the same wave, a clash names the one that's found first" {
  // The calls are followed in order of caller, so a hears of c before b has heard of d.
  expect clash_in("a -> b, c\nb -> d", [(0, 2), (2, 5), (3, 4)])
    == clash(0, booked_wave: 2, earliest: 6, set_by: 2)
}

test "a group's bookings have to agree, even if it has no wave or isn't finished" {
  text = "a -> b\nb -> a\n{each("c", "b -> c", "b -> c\nc -> a")}"
  expect clash_in(text, [(0, 5), (1, 4)], silent: [2])
    == clash(1, booked_wave: 4, earliest: 5, set_by: 0)
  expect clash_in(text, [(0, 5), (1, 5)], silent: [2]) is none
}

test "a clash that no answer could mend doesn't wait for an unanswered agent" {
  expect clash_in("a -> b\nb -> c", [(0, 5), (1, 5)], silent: [Service(each(1, 2))])
    == clash(0, booked_wave: 5, earliest: 6, set_by: 1)
}

test "there's no clash if only an unanswered agent's calls would show it" {
  expect clash_in("a -> b\nb -> c", [(0, 2)], silent: [Service(each(0, 1))]) is none

  // For all that b can tell, c calls a, and the three move together.
  expect clash_in("a -> b\nb -> c", [(1, 1)], silent: [0, 2]) is none
}

test "whatever the faults, a clash is real, and a plan with none keeps its bookings" (
  calls: List<SmallCall>,
  bookings: [Booking?; 3],
  stops: [(Small, Early)?; 2],
  patience: Early,
  seed: Int,
) {
  truth = diagram_of(calls, bookings)
  scenario = Scenario {
    seed,
    faults: Faults { loss: 30.0, max_delay: 4 },
    stops: Map.of(stops.filter_map(stop => stop), ((service, at)) => (Service(service), Int(at))),
    patience: u32(patience + 1),
  }

  found = simulation.run(truth, scenario).plan
  if first_clash(found, truth.bookings, truth.names.size) is some(first) {
    expect first.booked_wave < first.earliest.wave <= Model(truth).wave(first.service)
    return
  }

  for service, wave in truth.bookings {
    listed = found.groups.first_where(group => group.members.has(service))?.wave
    expect listed is none or listed == wave
  }
}

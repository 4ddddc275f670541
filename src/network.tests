// Sends 1,000 numbered packets at tick 0, and returns the numbers that arrive at ticks 0 to 5.
fn arrivals(faults: Faults) -> List<List<Int>> {
  var network = Network(faults, random.new(1))
  for number in 0..1000 { network.send(:to_agent(0, :receipt(1, number)), 0) }

  List.filled_by(6, now => network.take_arrivals(now).map(packet => number_of(packet)))
}

fn number_of(packet: Packet) -> Int {
  :to_agent(_, :receipt(_, number)) = packet else panic("it was altered")
  number
}

fn counts(faults: Faults) -> List<Int> { arrivals(faults).map(numbers => Int(numbers.size)) }

expect arrivals(Faults {})[1] == List.filled_by(1000, number => Int(number))
expect counts(Faults { loss: 100.0 }).sum() == 0
expect 650 < counts(Faults { loss: 30.0 }).sum() < 750
expect counts(Faults { repeats: 100.0 }).sum() == 2000

test "a delay is from one tick to the longest allowed" {
  by_tick = counts(Faults { max_delay: 3 })
  expect by_tick.map(count => count > 0) == [false, true, true, true, false, false]
  expect by_tick.sum() == 1000
}

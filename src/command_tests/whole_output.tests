// Compares all that the command prints with test/reference.stet.
import random
import server/scenarios { run_command }
import /test/reference { Bank }
import ../main { with_tool }
import ../model { Booking, Small, SmallCall }
import ./generated { Few, filled, small_bank }

// Past 64 services, a set of labels takes several words.
type ServiceCount = Int where 8 <= it <= 140

fn expect_reference_output(tried: Bank, seed: u16) {
  with_tool(() => {
    faults = "--seed {seed} --loss 30 --repeats 20 --delay 5 --crashes 3 --patience 400"
    result = run_command("{faults} {tried.options().join(" ")}", input: tried.text())
    expect result.stdout == tried.expected_output()
    expect result.exit_code == tried.exit_code()
    if tried.refusal() is some(start) { expect result.stderr.starts_with(start) }
  })
}

test "all that's printed for a small diagram matches the reference" (
  calls: List<SmallCall>,
  bridged: [SmallCall?; 5],
  quiet: [Small?; 3],
  max_others: Few?,
  seed: u16,
) with scenarios {
  max_group = max_others.map(count => count + 1)
  small = small_bank(calls, filled(bridged), filled(quiet), max_group: max_group)
  expect_reference_output(small, seed)
}

test "all that's printed for a larger diagram matches the reference" (
  size: ServiceCount,
  silent_count: Few,
  bridged_tenths: Few,
  max_others: Small?,
  seed: u16,
) with scenarios {
  // Most calls go a little way down, which gives many waves and groups of all sizes.
  var rng = random.new(seed), calls = List<(Size, Size)>()
  for _ in 0..2 * size {
    from = rng.below(size)
    calls.push((Size(from), Size(rng.between(max(from - 12, 0), min(from + 5, size - 1)))))
  }

  names = List.filled_by(size, service => "s{service}")
  silent = List.filled_by(silent_count, _ => Size(rng.below(size)))
  bridged = calls.filter(((from, to)) => from != to and rng.below(10) < bridged_tenths)
  max_group = max_others.map(count => count + 1)
  expect_reference_output(Bank { names, calls, bridges: bridged, silent, max_group }, seed)
}

test "a plan or a refusal with bookings matches the reference" (
  calls: List<SmallCall>,
  bridged: SmallCall?,
  first: Booking,
  others: [Booking?; 2],
  quiet: [Small?; 2],
  seed: u16,
) with scenarios {
  bookings = filled(others) + [first]
  small = small_bank(calls, filled([bridged]), filled(quiet), bookings, max_group: 2)
  expect_reference_output(small, seed)
}

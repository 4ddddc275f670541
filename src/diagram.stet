// The true calls between services, with their bridges and bookings. Only the simulation looks at
// the calls, and it tells each agent just its own. The command also uses the names, the bridges and
// the bookings, to check and print the plan.
import unicode
import ./names { Name, position }

// A service's number, which is its position in the sorted names. Agents use it as their label.
pub type Service = Size

pub data Call { caller: Service, callee: Service }

Call is Ordered  // By caller, and then by callee.

pub fn Call.new(caller: Service, callee: Service) -> Call { Call { caller, callee } }

pub type BookedWave = Int where 1 <= it <= 100_000, "expected a wave from 1 to 100,000"
pub type Bookings = Map<Service, BookedWave>

pub type Diagram {
  pub readonly names: List<Name>,
  // Both have a list for each service, in ascending order and without repeats. They leave out the
  // bridged calls, so those join no groups and hold up no waves.
  pub readonly callees: List<List<Service>>,
  pub readonly callers: List<List<Service>>,
  pub readonly bridges: List<Call> = [],  // In order of caller, and then of callee.
  pub readonly bookings: Bookings = Map(),
}
  claim @callees.size == @names.size and @callers.size == @names.size
  claim are_mirrored(@callees, @callers) and are_mirrored(@callers, @callees)

// Whether every call that's listed at one end is listed at the other.
pub spec fn are_mirrored(lists: [List<Service>], others: [List<Service>]) -> Bool {
  every service, list in lists {
    every other in list {
      other < others.size and any back in others[other] { back == service }
    }
  }
}

// `names` are sorted, and `bridges` are some of the calls.
pub fn Diagram.of(
  take names: List<Name>,
  take calls: List<Call>,
  take bridges: List<Call> = [],
) -> Diagram {
  claim result.names == old names
  claim every call: Call { result.bridges.has(call) == (old bridges).has(call) }
  claim every caller, listed in result.callees {
    every callee: Service {
      listed.has(callee)
        == ((old calls).has(Call(caller, callee)) and not (old bridges).has(Call(caller, callee)))
    }
  }

  bridges.sort()
  bridges.dedup()
  bridged = Set.of(bridges)
  calls.retain(call => not bridged.has(call))
  prove every call in calls { (old calls).has(call) and not (old bridges).has(call) }
  prove every call in old calls { calls.has(call) or (old bridges).has(call) }
  calls.sort()
  calls.dedup()
  prove every call in calls { (old calls).has(call) and not (old bridges).has(call) }
  prove every call in old calls { calls.has(call) or (old bridges).has(call) }
  var callees = List.filled(names.size, List<Service>())
  var callers = List.filled(names.size, List<Service>())
  for at, call in calls {
    invariant every from, listed in callees {
      every to: Service { listed.has(to) == calls[..at].has(Call(from, to)) }
    }

    callees[call.caller].push(call.callee)
    callers[call.callee].push(call.caller)
  }

  Diagram { names, callees, callers, bridges }
}

pub fn Diagram.book(edit self, service: Service, wave: BookedWave) {
  require service < @names.size

  @bookings[service] = wave
}

pub fn Diagram.find(self, name: Str) -> Service? { position(@names, unicode.nfc(name)) }

// Each set of names that differ only in case, in order of its first name.
pub fn Diagram.case_variants(self) -> List<List<Name>> {
  // Folding can leave NFC, since some accented letters are one character only in lower case.
  @names
    .group_by(name => unicode.nfc(unicode.fold_simple(name)))
    .values()
    .filter(alike => alike.size > 1)
}

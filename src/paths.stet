// Which services reach which, as calls are added one at a time. Keeping this for every pair saves
// searching all the calls again before each is added.
import bitset { BitSet }
import ./diagram { Diagram, Service }
import ./truth { are_in_group, are_together, calls, group_fits, reaches, stays_on_its_side }

part proofs/paths

pub type Paths {
  downstream: List<BitSet>,  // What each service reaches, including itself.
  upstream: List<BitSet>,    // What reaches each service, including itself.
}
  claim @upstream.size == @downstream.size
  claim every a: Int, b: Int { holds(@downstream, a, b) == holds(@upstream, b, a) }
  claim every a in 0..@downstream.size { holds(@downstream, a, a) }
  claim every a: Int, b: Int, c: Int {
    if holds(@downstream, a, b) and holds(@downstream, b, c) { holds(@downstream, a, c) }
  }

spec fn holds(sets: [BitSet], service: Int, other: Int) -> Bool {
  opaque
  0 <= service < sets.size and sets[service].has(other)
}

pub spec fn Paths.leads(self, from: Int, to: Int) -> Bool { holds(@downstream, from, to) }

// Whether each of these paths is in the diagram.
pub spec fn Paths.is_true(self, truth: Diagram) -> Bool {
  every from: Int, to: Int {
    if @leads(from, to) { reaches(truth, from, to) }
  }
}

// Whether there's a path here for every call inside the service's group in the diagram.
pub spec fn Paths.covers_group(self, truth: Diagram, service: Int) -> Bool {
  @leads(service, service) and every from: Int, to: Int {
    if from != to
        and calls(truth, from, to)
        and are_together(truth, service, from)
        and are_together(truth, service, to) {
      @leads(from, to)
    }
  }
}

// Whether these are the earlier paths, and those that go through one more call.
pub spec fn Paths.extends(self, before: Paths, caller: Int, callee: Int) -> Bool {
  every from: Int, to: Int {
    @leads(from, to)
      == (before.leads(from, to) or (before.leads(from, caller) and before.leads(callee, to)))
  }
}

pub spec fn Paths.is_group_with(self, caller: Int, callee: Int, members: [Service]) -> Bool {
  members.all_distinct(member => member) and every other: Service {
    members.has(other) == (@leads(callee, other) and @leads(other, caller))
  }
}

spec fn Paths.are_with(self, service: Int, members: List<Service>) -> Bool {
  opaque
  members.all_distinct(member => member)
    and every member in members { @leads(service, member) and @leads(member, service) }
}

// Whether no more than `limit` services all lead to each other.
pub spec fn Paths.fits(self, limit: Int) -> Bool {
  opaque
  every service: Int, members: List<Service> {
    if @are_with(service, members) { members.size <= limit }
  }
}

pub fn Paths.new(service_count: Size) -> Paths {
  claim every from: Int, to: Int {
    result.leads(from, to) == (0 <= from < service_count and to == from)
  }

  claim every limit: Int {
    if limit >= 1 { result.fits(limit) }
  }

  alone = List.filled_by(service_count, service => BitSet.of([service]))
  Paths { downstream: alone, upstream: alone }
}

// The group that this call would be inside, which is empty if it would close no cycle.
pub fn Paths.group_with(self, caller: Service, callee: Service) -> List<Service> {
  claim @is_group_with(caller, callee, result)

  var members = copy @downstream[callee]
  members.retain_all(@upstream[caller])
  members.list()
}

pub fn Paths.add(edit self, caller: Service, callee: Service) {
  claim @extends(old self, caller, callee)

  // Nothing changes for a service that already reaches the callee, or that the caller reaches.
  sources = difference(@upstream[caller], @upstream[callee])
  targets = difference(@downstream[callee], @downstream[caller])
  prove every other: Int {
    sources.has(other) == (@leads(other, caller) and not @leads(other, callee))
  }

  prove every other: Int {
    targets.has(other) == (@leads(callee, other) and not @leads(caller, other))
  }

  add_to_each(edit @downstream, sources, targets)
  add_to_each(edit @upstream, targets, sources)
}

fn add_to_each(edit sets: List<BitSet>, services: BitSet, added: BitSet) {
  claim sets.size == (old sets).size
  claim every service: Int, other: Int {
    holds(sets, service, other)
      == (holds(old sets, service, other) or (services.has(service) and added.has(other)))
  }

  listed = services.list()
  for at, service in listed {
    invariant every owner: Int, other: Int {
      holds(sets, owner, other)
        == (holds(old sets, owner, other)
          or (added.has(other) and any done in 0..at { listed[done] == owner }))
    }

    sets[service].add_all(added)
  }
}

fn difference(a: BitSet, b: BitSet) -> BitSet {
  var rest = copy a
  rest.remove_all(b)
  rest
}

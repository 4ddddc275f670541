// Which services reach which, as calls are added one at a time. Keeping this for every pair saves
// searching all the calls again before each is added.
import bitset { BitSet }
import ./diagram { Service }

pub type Paths {
  downstream: List<BitSet>,  // What each service reaches, including itself.
  upstream: List<BitSet>,    // What reaches each service, including itself.
}

pub fn Paths.new(service_count: Size) -> Paths {
  alone = List.filled_by(service_count, service => BitSet.of([service]))
  Paths { downstream: alone, upstream: alone }
}

// The group that this call would be inside, which is empty if it would close no cycle.
pub fn Paths.group_with(self, caller: Service, callee: Service) -> List<Service> {
  var members = copy @downstream[callee]
  members.retain_all(@upstream[caller])
  members.list()
}

pub fn Paths.add(edit self, caller: Service, callee: Service) {
  // Nothing changes for a service that already reaches the callee, or that the caller reaches.
  sources = difference(@upstream[caller], @upstream[callee])
  targets = difference(@downstream[callee], @downstream[caller])
  add_to_each(edit @downstream, sources, targets)
  add_to_each(edit @upstream, targets, sources)
}

fn add_to_each(edit sets: List<BitSet>, services: BitSet, added: BitSet) {
  for service in services.list() { sets[service].add_all(added) }
}

fn difference(a: BitSet, b: BitSet) -> BitSet {
  var rest = copy a
  rest.remove_all(b)
  rest
}

// The labels that have reached one agent from one direction.
//
// An agent starts with its own label as heard and its neighbors' as named. The two sets always
// travel together, so wherever an agent's label is heard, its neighbors are named. Once every name
// has been heard, there can't be any more, and so an agent knows by itself when it's done. Merging
// is a union, so it doesn't matter how late, how often or in what order labels arrive.
import bitset { BitSet }
import ./diagram { Diagram, Service }
import ./truth { Direction, are_neighbors, is_neighbor, lies_toward }

pub type Labels {
  pub readonly named: BitSet,  // The services that are known to lie in this direction.
  pub readonly heard: BitSet,  // Those of them whose own agents have answered.
}

pub spec fn Labels.is_true(self, truth: Diagram, direction: Direction, service: Int) -> Bool {
  @heard.has(service)
    and (every other: Int {
      if @heard.has(other) { @named.has(other) }
    })
    and (every other: Int {
      if @named.has(other) { lies_toward(truth, direction, service, other) }
    })
    and every other: Int, next: Int {
      if @heard.has(other) and is_neighbor(truth, direction, other, next) { @named.has(next) }
    }
}

pub fn Labels.new(service: Service, neighbors: [Service]) -> Labels {
  claim every truth: Diagram, direction: Direction {
    if are_neighbors(truth, direction, service, neighbors) {
      result.is_true(truth, direction, service)
    }
  }

  var named = BitSet.of(neighbors)
  named.add(service)
  Labels { named, heard: BitSet.of([service]) }
}

pub fn Labels.merge(edit self, other: Labels) {
  claim every truth: Diagram, direction: Direction, service: Int, neighbor: Int {
    if (old self).is_true(truth, direction, service)
        and other.is_true(truth, direction, neighbor)
        and is_neighbor(truth, direction, service, neighbor) {
      @is_true(truth, direction, service)
    }
  }

  @named.add_all(other.named)
  @heard.add_all(other.heard)
}

pub fn Labels.is_complete(self) -> Bool { @heard.has_all(@named) }

pub fn Labels.count(self) -> Int { @named.count() + @heard.count() }

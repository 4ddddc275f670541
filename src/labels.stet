// The labels that have reached one agent from one direction.
//
// An agent starts with its own label as heard and its neighbors' as named. The two sets always
// travel together, so wherever an agent's label is heard, its neighbors are named. Once every name
// has been heard, there can't be any more, and so an agent knows by itself when it's done. Merging
// is a union, so it doesn't matter how late, how often or in what order labels arrive.
import bitset { BitSet }
import ./diagram { Service }

pub type Labels {
  pub readonly named: BitSet,  // The services that are known to lie in this direction.
  pub readonly heard: BitSet,  // Those of them whose own agents have answered.
}

pub fn Labels.new(service: Service, neighbors: [Service]) -> Labels {
  var named = BitSet.of(neighbors)
  named.add(service)
  Labels { named, heard: BitSet.of([service]) }
}

pub fn Labels.merge(edit self, other: Labels) {
  @named.add_all(other.named)
  @heard.add_all(other.heard)
}

pub fn Labels.is_complete(self) -> Bool { @heard.has_all(@named) }

pub fn Labels.count(self) -> Int { @named.count() + @heard.count() }

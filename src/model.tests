// A slow and obvious reading of the spec, which sees every call and shares no logic with the
// agents.
import ./diagram { Diagram }

// Few enough services that generated calls often form cycles.
pub const service_count = 7
pub type Small = Int where 0 <= it < service_count
pub data Call { from: Small, to: Small }

pub fn diagram_of(calls: [Call]) -> Diagram {
  names = List.filled_by(service_count, service => "s{service}")
  Diagram.of(names, calls.map(call => (Size(call.from), Size(call.to))))
}

pub type Model { size: Size, paths: Set<(Int, Int)> }

pub fn Model.new(truth: Diagram) -> Model {
  size = truth.names.size
  var paths = Set<(Int, Int)>()
  for from, callees in truth.callees {
    paths.add((from, from))
    for to in callees { paths.add((from, to)) }
  }

  for via in 0..size {
    for from in 0..size {
      for to in 0..size {
        if paths.has((from, via)) and paths.has((via, to)) { paths.add((from, to)) }
      }
    }
  }

  Model { size, paths }
}

pub fn Model.services(self) -> List<Size> { List.filled_by(@size, service => Size(service)) }

pub fn Model.reaches(self, from: Int, to: Int) -> Bool { @paths.has((from, to)) }

pub fn Model.group(self, service: Int) -> List<Size> {
  @services().filter(other => @reaches(service, other) and @reaches(other, service))
}

// Whether calls among these agents, which nobody else can see, could add to the service's group.
pub fn Model.group_depends_on(self, service: Int, silent: [Size]) -> Bool {
  silent.any(other => @reaches(service, other)) and silent.any(other => @reaches(other, service))
}

// The first wave that's after those of all the groups that the service's group reaches.
pub fn Model.wave(self, service: Int) -> Int {
  below = @services().filter(other => @reaches(service, other) and not @reaches(other, service))
  1 + (below.map(other => @wave(other)).max() else 0)
}

pub fn Model.wave_depends_on(self, service: Int, silent: [Size]) -> Bool {
  silent.any(other => @reaches(service, other))
}

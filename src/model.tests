// A slow and obvious reading of the spec, which sees every call and shares no logic with the
// agents.
import ./diagram { Bookings, Call, Diagram }
import ./names { Name }

// Few enough services that generated calls often form cycles.
pub const service_count = 7
pub type Small = Int where 0 <= it < service_count
pub data SmallCall { from: Small, to: Small }

pub fn SmallCall.to_call(self) -> Call { Call(@from, @to) }

// Waves that are near enough to each other that bookings often tie or clash.
pub type NearWave = Int where 1 <= it <= 9
pub data Booking { service: Small, wave: NearWave }

// A tick that's soon enough for the agents still to be at work.
pub type Early = Int where 0 <= it <= 60

pub fn diagram_of(calls: [SmallCall], bookings: [Booking?] = []) -> Diagram {
  names: List<Name> = List.filled_by(service_count, service => "s{service}")
  var truth = Diagram.of(names, calls.map(call => call.to_call()))
  for slot in bookings {
    if slot is some(booking) { truth.book(booking.service, booking.wave) }
  }

  truth
}

pub type Model { size: Size, paths: Set<(Int, Int)>, bookings: Bookings }

pub fn Model.new(truth: Diagram) -> Model {
  size = truth.names.size
  var paths = Set<(Int, Int)>()
  for from, callees in truth.callees {
    paths.add((from, from))
    for to in callees { paths.add((from, to)) }
  }

  for via in 0..size {
    for from in 0..size {
      for to in 0..size {
        if paths.has((from, via)) and paths.has((via, to)) { paths.add((from, to)) }
      }
    }
  }

  Model { size, paths, bookings: truth.bookings }
}

pub fn Model.services(self) -> List<Size> { List.filled_by(@size, service => Size(service)) }

pub fn Model.reaches(self, from: Int, to: Int) -> Bool { @paths.has((from, to)) }

pub fn Model.group(self, service: Int) -> List<Size> {
  @services().filter(other => @reaches(service, other) and @reaches(other, service))
}

// Whether calls among these agents, which nobody else can see, could add to the service's group.
pub fn Model.group_depends_on(self, service: Int, silent: [Size]) -> Bool {
  silent.any(other => @reaches(service, other)) and silent.any(other => @reaches(other, service))
}

// The first wave that's after those of all the groups that the service's group reaches, and isn't
// before any member's booking.
pub fn Model.wave(self, service: Int) -> Int {
  below = @services().filter(other => @reaches(service, other) and not @reaches(other, service))
  booked_waves = @group(service).filter_map(member => @bookings.get(member))
  max(1 + (below.map(other => @wave(other)).max() else 0), booked_waves.max() else 1)
}

pub fn Model.wave_depends_on(self, service: Int, silent: [Size]) -> Bool {
  silent.any(other => @reaches(service, other))
}

// Whether the service's wave, or else who is in its group, depends on this one of the silent
// agents.
pub fn Model.depends_on(self, service: Int, cause: Size, silent: [Size]) -> Bool {
  @reaches(service, cause) or (@reaches(cause, service) and @group_depends_on(service, silent))
}

// The silent agents that a group has to name. It can't learn of those that lie behind another.
pub fn nearest_causes(
  truth: Diagram,
  service: Size,
  silent: [Size],
  is_finished: Bool,
) -> List<Size> {
  var downward = List<Call>(), upward = List<Call>()
  for from, callees in truth.callees {
    for to in callees {
      if not silent.has(from) { downward.push(Call(from, to)) }
      if not silent.has(to) { upward.push(Call(from, to)) }
    }
  }

  below = Model(Diagram.of(truth.names, downward))
  above = Model(Diagram.of(truth.names, upward))
  silent.filter(
    cause => below.reaches(service, cause) or (not is_finished and above.reaches(cause, service))
  )
}

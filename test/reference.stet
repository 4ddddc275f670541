// What convoy has to print, worked out by plain searches that see every call. It shares no code
// with the program, and unlike src/model.tests it's quick enough for thousands of services.

// Services are numbered by their place in `names`, which needn't be sorted.
pub data Bank {
  names: List<Text>,
  calls: List<(Size, Size)>,
  bridges: List<(Size, Size)> = [],  // Each is one of the calls, between different services.
  silent: List<Size> = [],
  max_group: Int? = none,
  bookings: Map<Size, Int> = Map(),
}

// The input for the program, with a line for each bridge, each call and each service.
pub fn Bank.text(self) -> Text {
  lines = @bridges.map(((from, to)) => "{@names[from]} ~> {@names[to]}")
    + @calls.map(((from, to)) => "{@names[from]} -> {@names[to]}")
    + @names
  lines.join("\n")
}

pub fn Bank.options(self) -> List<Text> {
  limit: List<Text> = if @max_group is some(most) { ["--max-group", "{most}"] } else { [] }
  var options = limit + @silent.flat_map(service => ["--silent", @names[service]])
  for service, wave in @bookings { options.append(["--book", @names[service], "{wave}"]) }
  options
}

pub fn Bank.exit_code(self) -> Int {
  if @refusal() is not none { 2 } else if @silent.is_empty() { 0 } else { 1 }
}

// How standard error begins, if a booking can't be kept.
pub fn Bank.refusal(self) -> Text? {
  if @bookings.is_empty() { return none }

  var earliest = Map<Size, Int>()
  for group in @groups() {
    for member in group.members { earliest[member] = group.earliest }
  }

  for service in @by_name(@bookings.keys()) {
    if earliest.get(service) is some(wave) and wave != @bookings[service] {
      booking = "{@names[service]} is booked for wave {@bookings[service]}"
      return "convoy: {booking}, but can't move before wave {wave},"
    }
  }

  none
}

// The whole of standard output, given enough patience.
pub fn Bank.expected_output(self) -> Text {
  if @refusal() is not none { return "" }

  groups = @groups()
  var lines = List<Text>(), suggested = List<Text>()
  for index, group in groups {
    if index == 0 or groups[index - 1].wave != group.wave {
      lines.push(if group.wave is some(wave) { "Wave {wave}" } else { "Incomplete: no wave yet" })
    }

    lines.push("  Group {index + 1}: {@listed(group.members)}")
    for member in @by_name(group.members.filter(service => @bookings.has(service))) {
      ending = if group.wave is none { " (not confirmed)" } else { "" }
      lines.push("    booked: {@names[member]} for wave {@bookings[member]}{ending}")
    }

    if not group.cycle.is_empty() {
      lines.push("    cycle: {group.cycle.map(service => @names[service]).join(" -> ")}")
    }

    if group.wave is none {
      state = if group.is_in_doubt { "incomplete, there may be more" } else { "finished" }
      lines.push("    members: {state}")
      lines.push("    waiting for: {@listed(group.causes)}")
    }

    if @max_group is some(most) and group.members.size > most {
      lines.push("    too large: {group.members.size.with_noun("service", "services")}")
      if group.is_in_doubt { continue }
      for (from, to) in @suggestions(Set.of(group.members), most) {
        if suggested.is_empty() { suggested.push("Suggested bridges") }
        suggested.push("  {@names[from]} ~> {@names[to]} # group {index + 1}")
      }
    }
  }

  (lines + @bridge_lines(groups) + suggested + @last_lines(groups)).join("\n") + "\n"
}

data Group {
  members: List<Size>,
  cycle: List<Size>,
  is_in_doubt: Bool,
  causes: List<Size>,
  reached: Int,       // How many services it reaches. A group reaches more than any that it calls.
  earliest: Int = 1,  // It can't move before this wave, whatever the silent agents would say.
  wave: Int? = none,
}

fn Bank.unbridged(self) -> List<(Size, Size)> { Set.of(@calls).difference(Set.of(@bridges)).keys() }

fn Bank.groups(self) -> List<Group> {
  var callees = List.filled(@names.size, List<Size>()), callers = copy callees
  for (from, to) in @unbridged() {
    callees[from].push(to)
    callers[to].push(from)
  }

  var groups = List<Group>(), grouped = Set.of(@silent)
  for first in @by_name(List.filled_by(@names.size, service => Size(service))) {
    if grouped.has(first) { continue }
    below = @search(first, callees)
    above = @search(first, callers)
    members = below.intersection(above).difference(Set.of(@silent))
    called = @silent.filter(service => below.has(service))
    calling = @silent.filter(service => above.has(service))
    grouped.add_all(members)
    groups.push(Group {
      members: members.keys(),
      cycle: @cycle(first, members, callees),
      is_in_doubt: called.size > 0 and calling.size > 0,
      causes: if called.size > 0 { called + calling } else { [] },
      reached: below.size,
    })
  }

  finished = Set.of(groups.filter(group => not group.is_in_doubt).flat_map(group => group.members))
  var earliest = List.filled_by(@names.size, service => @bookings.get(service) else 1)
  groups.sort_by(group => group.reached)
  for edit group in groups {
    inside = Set.of(group.members)
    for other in group.members + group.members.flat_map(member => callees[member]) {
      moves_first = not inside.has(other) and (finished.has(other) or not group.is_in_doubt)
      group.earliest = max(group.earliest, earliest[other] + if moves_first { 1 } else { 0 })
    }

    if group.causes.is_empty() { group.wave = group.earliest }
    for member in group.members { earliest[member] = group.earliest }
  }

  groups.sorted_by(group => (group.wave is none, group.wave else 0, @sorted_names(group.members)))
}

// The services that a chain of links leads to, with no silent agent along the way.
fn Bank.search(self, start: Size, links: [List<Size>]) -> Set<Size> {
  var found = Set.of([start]), todo: List<Size> = [start]
  while todo.pop() is some(service) {
    for next in links[service] {
      if found.add(next) and not @silent.has(next) { todo.push(next) }
    }
  }

  found
}

// The sample that NOTES.md describes, with its first service again at the end.
fn Bank.cycle(self, first: Size, members: Set<Size>, callees: [List<Size>]) -> List<Size> {
  var path: List<Size> = [first]
  loop {
    service = path[path.size - 1]
    inside = callees[service].filter(callee => members.has(callee))
    next = inside.min_by(callee => (callee == service, @names[callee][..])) else return []
    if path.find(next) is some(at) { return path[at..] + [next] }
    path.push(next)
  }
}

fn Bank.bridge_lines(self, groups: [Group]) -> List<Text> {
  var lines = List<Text>()
  for (from, to) in @calls_by_name(Set.of(@bridges).keys()) {
    if lines.is_empty() { lines.push("Bridges") }
    lines.push("  {@names[from]} ~> {@names[to]}: {@bridge_words(groups, from, to)}")
  }

  lines
}

fn Bank.bridge_words(self, groups: [Group], from: Size, to: Size) -> Text {
  if groups.find_where(group => group.members.has(from) and group.members.has(to)) is some(at) {
    if @max_group is some(most) and groups[at].members.size > most {
      return "keep it if group {at + 1} is split"
    }

    return "not needed"
  }

  match (wave_of(groups, from), wave_of(groups, to)) {
    (some(first), some(last)) if last < first => "not needed"
    (some(first), some(last)) if last == first => "needed in wave {first}"
    (some(first), some(last)) => "needed from wave {first} to wave {last}"
    else => "incomplete"
  }
}

fn wave_of(groups: [Group], service: Size) -> Int? {
  groups.first_where(group => group.members.has(service))?.wave
}

// Tries each call, and takes it back if a search then finds too large a group.
fn Bank.suggestions(self, members: Set<Size>, most: Int) -> List<(Size, Size)> {
  inside = @unbridged().filter(((from, to)) => from != to and members.has(from) and members.has(to))
  loads = List.filled_by(@names.size, service => inside.count(((_, to)) => to == service))
  var callees = List.filled(@names.size, List<Size>()), callers = copy callees
  var taken_back = List<(Size, Size)>()
  for (from, to) in @calls_by_name(inside).sorted_by(call => loads[call.0] - loads[call.1]) {
    callees[from].push(to)
    callers[to].push(from)
    if @search(from, callees).intersection(@search(from, callers)).size > most {
      _ = callees[from].pop()
      _ = callers[to].pop()
      taken_back.push((from, to))
    }
  }

  @calls_by_name(taken_back)
}

fn Bank.last_lines(self, groups: [Group]) -> List<Text> {
  services = @names.size.with_noun("service", "services")
  if @silent.is_empty() {
    waves = (groups.last()?.wave else 0).with_noun("wave", "waves")
    return ["Complete: {services} in {groups.size.with_noun("group", "groups")} and {waves}."]
  }

  placed = groups.filter(group => group.wave is not none).flat_map(group => group.members)
  unconfirmed = @by_name(@bookings.keys().filter(service => @silent.has(service)))
    .map(service => "  booked: {@names[service]} for wave {@bookings[service]} (not confirmed)")
  ["Unanswered: {@listed(@silent)}"]
    + unconfirmed
    + ["Incomplete: {placed.size.with_commas()} of {services} placed in a wave."]
}

fn Bank.by_name(self, services: [Size]) -> List<Size> {
  services.sorted_by(service => @names[service][..])
}

fn Bank.calls_by_name(self, calls: [(Size, Size)]) -> List<(Size, Size)> {
  calls.sorted_by(((from, to)) => (@names[from][..], @names[to][..]))
}

fn Bank.sorted_names(self, services: [Size]) -> List<Text> {
  Set.of(services).map(service => @names[service]).sorted()
}

fn Bank.listed(self, services: [Size]) -> Text { @sorted_names(services).join(", ") }

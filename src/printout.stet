// Words a run's outcome for people.
import ./bookings { Clash }
import ./bridges { Bridge, Need }
import ./diagram { Bookings, Service }
import ./plan { Group, GroupLimit, Plan }
import ./simulation { Outcome }
import ./suggestions

pub const patience_hint =
  "An unanswered agent may only be slow. If it's running, try a greater --patience."

pub fn plan_text(
  found: Plan,
  names: [Text],
  booked: Bookings,
  bridged: [Bridge],
  max_group: GroupLimit?,
) -> Text {
  var text = "", last_heading = ""
  for index, group in found.groups {
    heading = if group.wave is some(wave) { "Wave {wave}" } else { "Incomplete: no wave yet" }
    if heading != last_heading { text.add("{heading}\n") }
    last_heading = heading
    text.add("  Group {index + 1}: {join(group.members, names, ", ")}\n")
    for line in details(group, names, booked) { text.add("    {line}\n") }
    if max_group is some(limit) and group.is_too_large(limit) {
      text.add("    too large: {group.members.size.with_commas()} services\n")
    }
  }

  text.add(section("Bridges", bridged.map(bridge => bridge_line(bridge, names))))
  if max_group is some(limit) {
    text.add(section("Suggested bridges", suggestion_lines(found, names, limit)))
  }

  if not found.unanswered.is_empty() {
    text.add("Unanswered: {join(found.unanswered, names, ", ")}\n")
    for line in booked_lines(found.unanswered, names, booked, has_wave: false) {
      text.add("  {line}\n")
    }
  }

  text.add("{verdict(found, names.size)}\n")
  text
}

pub fn clash_text(clash: Clash, names: [Text], booked: Bookings) -> Text {
  reason = match clash.earliest.set_by {
    some(other) => "it depends on {names[other]}, which is booked for wave {booked[other]}"
    none => "the groups that it depends on have to move first"
  }

  booking = "{names[clash.service]} is booked for wave {clash.booked}"
  "{booking}, but can't move before wave {clash.earliest.wave}, since {reason}"
}

pub fn case_warning(names: [Text]) -> Text { "These names differ only in case: {names.join(", ")}" }

pub fn traffic_line(outcome: Outcome) -> Text {
  ticks = outcome.ticks.with_noun("tick", "ticks")
  messages = outcome.sent.with_noun("message", "messages")
  crashes = outcome.crashes.with_noun("crash", "crashes")
  "Simulated {ticks}, {messages} ({outcome.lost.with_commas()} lost) and {crashes}."
}

fn details(group: Group, names: [Text], booked: Bookings) -> List<Text> {
  var lines = booked_lines(group.members, names, booked, has_wave: group.wave is not none)
  if group.cycle is some(cycle) {
    lines.push("cycle: {join(cycle + [cycle[0]], names, " -> ")}")
  }

  if group.wave is not none { return lines }

  lines.push(
    if group.is_finished { "members: finished" } else { "members: incomplete, there may be more" }
  )
  lines.push(
    if group.waiting_for.is_empty() {
      "waiting for: more time (see --patience)"
    } else {
      "waiting for: {join(group.waiting_for, names, ", ")}"
    }
  )

  lines
}

// Until a service has a wave, its booking may turn out to be one that can't be kept.
fn booked_lines(
  services: [Service],
  names: [Text],
  booked: Bookings,
  has_wave: Bool,
) -> List<Text> {
  doubt = if has_wave { "" } else { " (not confirmed)" }
  services.filter_map(service => {
    booked.get(service).map(wave => "booked: {names[service]} for wave {wave}{doubt}")
  })
}

fn section(heading: Str, lines: [Text]) -> Text {
  if lines.is_empty() { "" } else { "{heading}\n  {lines.join("\n  ")}\n" }
}

fn bridge_line(bridge: Bridge, names: [Text]) -> Text {
  "{names[bridge.caller]} ~> {names[bridge.callee]}: {need_text(bridge.need)}"
}

fn need_text(need: Need) -> Text {
  match need {
    :not_needed => "not needed"
    :incomplete => "incomplete"
    :needed(from, to) if from == to => "needed in wave {from}"
    :needed(from, to) => "needed from wave {from} to wave {to}"
    :kept_if_split(group_at) => "keep it if group {group_at + 1} is split"
  }
}

// Each can be pasted into the diagram.
fn suggestion_lines(found: Plan, names: [Text], limit: GroupLimit) -> List<Text> {
  var lines = List<Text>()
  for index, group in found.groups {
    for (caller, callee) in suggestions.for_group(group, limit) {
      lines.push("{names[caller]} ~> {names[callee]} # group {index + 1}")
    }
  }

  lines
}

fn verdict(found: Plan, service_count: Int) -> Text {
  services = service_count.with_noun("service", "services")
  if found.is_complete() {
    groups = found.groups.size.with_noun("group", "groups")
    waves = (found.groups.filter_map(group => group.wave).max() else 0).with_noun("wave", "waves")
    return "Complete: {services} in {groups} and {waves}."
  }

  placed = found.groups.sum(group => if group.wave is none { 0 } else { group.members.size })
  "Incomplete: {placed.with_commas()} of {services} placed in a wave."
}

fn join(services: [Service], names: [Text], separator: Str) -> Text {
  services.map(service => names[service]).join(separator)
}

// Words a run's outcome, and the advice about it, for people.
import ./advice { Advice, Suggestion }
import ./bookings { Clash }
import ./bridges { Bridge, Need }
import ./diagram { Bookings, Call, Service }
import ./plan { Group, Plan }
import ./simulation { Outcome }

pub const patience_hint =
  "An unanswered agent may only be slow. If it's running, try a greater --patience."

pub fn plan_text(found: Plan, advice: Advice, names: [Text], bookings: Bookings) -> Text {
  var text = "", last_heading = ""
  for index, group in found.groups {
    heading = if group.wave is some(wave) { "Wave {wave}" } else { "Incomplete: no wave yet" }
    if heading != last_heading { text.add("{heading}\n") }
    last_heading = heading
    text.add("  Group {index + 1}: {join(group.members, names, ", ")}\n")
    is_too_large = advice.too_large.has(index)
    for line in details(group, is_too_large, names, bookings) { text.add("    {line}\n") }
  }

  text.add(section("Bridges", advice.bridges.map(bridge => bridge_line(bridge, names))))
  suggested = advice.suggestions.map(suggestion => suggestion_line(suggestion, names))
  text.add(section("Suggested bridges", suggested))
  if not found.unanswered.is_empty() {
    text.add("Unanswered: {join(found.unanswered, names, ", ")}\n")
    for line in booked_lines(found.unanswered, names, bookings, has_wave: false) {
      text.add("  {line}\n")
    }
  }

  text.add("{verdict(found, names.size)}\n")
  text
}

pub fn clash_text(clash: Clash, names: [Text], bookings: Bookings) -> Text {
  reason = match clash.earliest.set_by {
    some(other) => "it depends on {names[other]}, which is booked for wave {bookings[other]}"
    none => "the groups that it depends on have to move first"
  }

  booking = "{names[clash.service]} is booked for wave {clash.booked_wave}"
  "{booking}, but can't move before wave {clash.earliest.wave}, since {reason}"
}

pub fn case_warning(names: [Text]) -> Text { "These names differ only in case: {names.join(", ")}" }

pub fn traffic_line(outcome: Outcome) -> Text {
  ticks = outcome.ticks.with_noun("tick", "ticks")
  messages = outcome.sent.with_noun("message", "messages")
  crashes = outcome.crashes.with_noun("crash", "crashes")
  "Simulated {ticks}, {messages} ({outcome.lost.with_commas()} lost) and {crashes}."
}

fn details(group: Group, is_too_large: Bool, names: [Text], bookings: Bookings) -> List<Text> {
  var lines = booked_lines(group.members, names, bookings, has_wave: group.wave is not none)
  if group.cycle is some(cycle) {
    lines.push("cycle: {join(cycle + [cycle[0]], names, " -> ")}")
  }

  if group.wave is none { lines.append(incomplete_lines(group, names)) }
  if is_too_large {
    lines.push("too large: {group.members.size.with_commas()} services")
  }

  lines
}

fn incomplete_lines(group: Group, names: [Text]) -> List<Text> {
  members = if group.is_finished { "finished" } else { "incomplete, there may be more" }
  causes = if group.waiting_for.is_empty() {
    "more time (see --patience)"
  } else {
    join(group.waiting_for, names, ", ")
  }

  ["members: {members}", "waiting for: {causes}"]
}

// Until a service has a wave, its booking may turn out to be one that can't be kept.
fn booked_lines(
  services: [Service],
  names: [Text],
  bookings: Bookings,
  has_wave: Bool,
) -> List<Text> {
  doubt = if has_wave { "" } else { " (not confirmed)" }
  services.filter_map(service => {
    bookings.get(service).map(wave => "booked: {names[service]} for wave {wave}{doubt}")
  })
}

fn section(heading: Str, lines: [Text]) -> Text {
  if lines.is_empty() { "" } else { "{heading}\n  {lines.join("\n  ")}\n" }
}

fn bridge_line(bridge: Bridge, names: [Text]) -> Text {
  "{bridge_text(bridge.call, names)}: {need_text(bridge.need)}"
}

fn need_text(need: Need) -> Text {
  match need {
    :not_needed => "not needed"
    :incomplete => "incomplete"
    :needed(from, to) if from == to => "needed in wave {from}"
    :needed(from, to) => "needed from wave {from} to wave {to}"
    :needed_if_split(group_at) => "keep it if group {group_at + 1} is split"
  }
}

// It can be pasted into the diagram.
fn suggestion_line(suggestion: Suggestion, names: [Text]) -> Text {
  "{bridge_text(suggestion.call, names)} # group {suggestion.group_at + 1}"
}

fn bridge_text(call: Call, names: [Text]) -> Text { "{names[call.caller]} ~> {names[call.callee]}" }

fn verdict(found: Plan, service_count: Int) -> Text {
  services = service_count.with_noun("service", "services")
  if found.is_complete() {
    groups = found.groups.size.with_noun("group", "groups")
    waves = (found.groups.filter_map(group => group.wave).max() else 0).with_noun("wave", "waves")
    return "Complete: {services} in {groups} and {waves}."
  }

  placed = found.groups.sum(group => if group.wave is none { 0 } else { group.members.size })
  "Incomplete: {placed.with_commas()} of {services} placed in a wave."
}

fn join(services: [Service], names: [Text], separator: Str) -> Text {
  services.map(service => names[service]).join(separator)
}

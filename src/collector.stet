// Gathers the agents' reports, and decides when to stop waiting. It's told only how many services
// there are, and it never tells an agent anything.
import bitset { BitSet }
import ./diagram { Diagram, Service }
import ./node { Snapshot, Tick }
import ./plan { are_true }

pub type Collector {
  patience: Int,  // How many ticks without progress it waits before it gives up.
  entries: List<Entry?>,
  progress_at: Tick = 0,
  with_wave: Set<Service> = Set(),  // The agents that have reported one, which is then final.
}

data Entry { best: Frozen<Snapshot>, heard_at: Tick }

pub spec fn Collector.is_true(self, truth: Diagram) -> Bool {
  @entries.size == truth.names.size and every service, slot in @entries {
    if slot is some(entry) {
      entry.best.knowledge.service == service and entry.best.is_true(truth)
    }
  }
}

pub fn Collector.new(service_count: Size, patience: Int) -> Collector {
  Collector { patience, entries: List.filled(service_count, none) }
}

// Keeps each agent's best report, which may not be the last to arrive.
pub fn Collector.receive(edit self, report: Frozen<Snapshot>, now: Tick) {
  claim every truth: Diagram {
    if (old self).is_true(truth) and report.is_true(truth) { @is_true(truth) }
  }

  service = report.knowledge.service
  var is_news = true
  if edit @entries[service] is some(entry) {
    entry.heard_at = now
    if report.version <= entry.best.version { return }
    is_news = report.version.is_news_since(entry.best.version)
  }

  @entries[service] = Entry { best: report, heard_at: now }
  if is_news {
    @progress_at = now
    if report.knowledge.wave() is not none { @with_wave.add(service) }
  }
}

pub fn Collector.is_done(self, now: Tick) -> Bool {
  @with_wave.size == @entries.size or now - @progress_at >= @patience
}

// Each agent's best report, or none if it's unanswered. One that has gone quiet has answered only
// if it reported a wave, and isn't what's keeping a live agent from its own.
pub fn Collector.answers(self, now: Tick) -> List<Frozen<Snapshot>?> {
  claim every truth: Diagram {
    if @is_true(truth) { are_true(result, truth) }
  }

  needed = @still_needed(now)
  @entries.map(slot => {
    entry = try slot
    has_done_its_part = entry.has_wave() and not needed.has(entry.best.knowledge.service)
    if has_done_its_part or @is_live(entry, now) { entry.best } else { none }
  })
}

// The agents with a wave that haven't passed on all that the live ones without a wave need.
fn Collector.still_needed(self, now: Tick) -> BitSet {
  var needed = BitSet.new()
  for slot in @entries {
    entry = slot else continue
    if entry.has_wave() or not @is_live(entry, now) { continue }
    for service in entry.best.links.both_ways().iter() {
      if @entries[service] is some(neighbor)
          and neighbor.has_wave()
          and entry.best.links.needs(entry.best.knowledge, neighbor.best.knowledge) {
        needed.add(service)
      }
    }
  }

  needed
}

// Whether the agent was heard in the second half of the wait.
fn Collector.is_live(self, entry: Entry, now: Tick) -> Bool {
  now - entry.heard_at <= @patience / 2
}

fn Entry.has_wave(self) -> Bool { @best.knowledge.wave() is not none }

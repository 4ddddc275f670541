// Gathers the agents' reports, and decides when to stop waiting. It knows how many services there
// are, but none of their calls, and it never tells an agent anything.
import ./diagram { Diagram }
import ./node { Snapshot, Tick }
import ./plan { are_true }

pub type Collector {
  patience: Int,  // How many ticks without progress it waits before it gives up.
  entries: List<Entry?>,
  progress_at: Tick = 0,
  without_wave: Int,  // How many agents haven't reported one.
}

data Entry { best: Frozen<Snapshot>, heard_at: Tick }

pub spec fn Collector.is_true(self, truth: Diagram) -> Bool {
  @entries.size == truth.names.size and every service, slot in @entries {
    if slot is some(entry) {
      entry.best.knowledge.service == service and entry.best.is_true(truth)
    }
  }
}

pub fn Collector.new(service_count: Size, patience: Int) -> Collector {
  Collector { patience, entries: List.filled(service_count, none), without_wave: service_count }
}

// Keeps each agent's best report, which may not be the last to arrive.
pub fn Collector.receive(edit self, report: Frozen<Snapshot>, now: Tick) {
  claim every truth: Diagram {
    if (old self).is_true(truth) and report.is_true(truth) { @is_true(truth) }
  }

  service = report.knowledge.service
  if edit @entries[service] is some(entry) {
    entry.heard_at = now
    if report.version <= entry.best.version { return }
    if entry.best.knowledge.wave() is not none { @without_wave += 1 }
  }

  if report.knowledge.wave() is not none { @without_wave -= 1 }
  @entries[service] = Entry { best: report, heard_at: now }
  @progress_at = now
}

pub fn Collector.is_done(self, now: Tick) -> Bool {
  @without_wave == 0 or now - @progress_at >= @patience
}

// Each agent's best report, or none if it's unanswered. If the collector had to give up, that goes
// for any agent that was silent for the second half of the wait, since it may be the cause.
pub fn Collector.answers(self, now: Tick) -> List<Frozen<Snapshot>?> {
  claim every truth: Diagram {
    if @is_true(truth) { are_true(result, truth) }
  }

  @entries.map(slot => {
    entry = try slot
    if @without_wave == 0 or now - entry.heard_at <= @patience / 2 { entry.best } else { none }
  })
}

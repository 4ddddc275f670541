// Why an agent is right to call its group finished, and its wave final.
part of knowledge

proof fn names_all_it_reaches(known: Knowledge, truth: Diagram, other: Int) {
  require known.is_true(truth), known.downstream.is_complete()
  claim if reaches(truth, known.service, other) { known.downstream.heard.has(other) }

  if reaches(truth, known.service, other) {
    stays_on_its_side(truth, known.downstream.heard, true, known.service, other)
  }
}

proof fn names_all_that_reach_it(known: Knowledge, truth: Diagram, other: Int) {
  require known.is_true(truth), known.upstream.is_complete()
  claim if reaches(truth, other, known.service) { known.upstream.heard.has(other) }

  if reaches(truth, other, known.service) {
    stays_on_its_side(truth, known.upstream.heard, false, other, known.service)
  }
}

// Every service on a path inside the group is named by the complete direction. So it's heard as
// soon as the other direction names it, and that direction can't stop short.
proof fn finds_every_member(known: Knowledge, truth: Diagram, other: Int) {
  require known.is_true(truth), known.downstream.is_complete() or known.upstream.is_complete()
  require every both: Int {
    if known.downstream.named.has(both) and known.upstream.named.has(both) {
      known.downstream.heard.has(both) and known.upstream.heard.has(both)
    }
  }

  claim if are_together(truth, known.service, other) {
    known.downstream.heard.has(other) and known.upstream.heard.has(other)
  }

  if are_together(truth, known.service, other) {
    if known.downstream.is_complete() {
      prove every below: Int {
        if reaches(truth, known.service, below) { known.downstream.heard.has(below) }
      } by {
        names_all_it_reaches(known, truth, below)
      }

      stays_on_its_side(truth, known.upstream.heard, false, other, known.service)
    } else {
      prove every above: Int {
        if reaches(truth, above, known.service) { known.upstream.heard.has(above) }
      } by {
        names_all_that_reach_it(known, truth, above)
      }

      stays_on_its_side(truth, known.downstream.heard, true, known.service, other)
    }
  }
}

// A path to another group has to leave this one by some member's call, which has been counted.
proof fn wave_is_late_enough(known: Knowledge, truth: Diagram) {
  require known.is_true(truth), known.is_group_finished(), known.counted.has_all(known.members())
  claim can_move_by(truth, known.service, known.earliest_wave)

  spec members = known.members()
  prove every other: Int {
    members.has(other) == are_together(truth, known.service, other)
  }

  prove every other: Int {
    if reaches(truth, known.service, other) and not reaches(truth, other, known.service) {
      can_move_by(truth, other, known.earliest_wave - 1)
    }
  } by {
    if not can_move_by(truth, other, known.earliest_wave - 1) {
      stays_on_its_side(truth, members, true, known.service, other)
    }
  }
}

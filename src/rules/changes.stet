// What a report, or one stage of a step, may change.

part of rules

// Every tank or machine but the one that's named is as it was.
pub spec fn changes_only<T: Exact>(named: Int, before: [T], after: [T]) -> Bool {
  before.size == after.size
    and every id in 0..before.size { id == named or identical(after[id], before[id]) }
}

// All that a start or a stop should leave alone is as it was. A stop ends a test run.
pub spec fn is_same_machine(before: Machine, after: Machine) -> Bool {
  after.setup == before.setup
    and after.running_time == before.running_time
    and after.idle_for == before.idle_for
    and after.meter.patience == before.meter.patience
    and (before.phase is :idle or after.meter == before.meter)
    and after.fault == before.fault
    and after.is_suspect == before.is_suspect
    and after.has_tripped == before.has_tripped
    and after.trips == before.trips
    and after.custody == before.custody
    and after.out_for == before.out_for
    and after.is_on_test
      == (before.is_on_test and (before.phase is :idle or after.phase is not :idle))
}

// All that has changed is that available machines have started.
pub spec fn only_starts(before: [Machine], after: [Machine]) -> Bool {
  before.size == after.size and every id in 0..before.size {
    identical(after[id], before[id])
      or (can_start(before[id])
        and has_just_started(after[id])
        and is_same_machine(before[id], after[id]))
  }
}

// All that has changed is that machines have stopped which no tank depends on.
pub spec fn only_safe_stops(before: [Machine], after: [Machine], tanks: [Tank]) -> Bool {
  before.size == after.size and every id in 0..before.size {
    identical(after[id], before[id])
      or (before[id].phase is not :idle
        and after[id].phase is :idle
        and after[id].since_switch == 0s
        and is_same_machine(before[id], after[id])
        and is_covered(after[id], after, tanks))
  }
}

// All that has changed is that each stopped machine that was asked for is out.
pub spec fn only_releases(before: [Machine], after: [Machine]) -> Bool {
  before.size == after.size and every id in 0..before.size {
    if before[id].custody is :asked_for and before[id].phase is :idle {
      after[id].is_release_of(before[id])
    } else {
      identical(after[id], before[id])
    }
  }
}

// None of a machine's neighbours has been started or stopped.
pub spec fn is_undisturbed(worn: Machine, before: [Machine], after: [Machine]) -> Bool {
  before.size == after.size and every id in 0..before.size {
    after[id].setup == before[id].setup
      and (identical(after[id], before[id]) or not are_neighbours(worn.setup, before[id].setup))
  }
}

// Facts that only the proofs need. Most show that one stage of a step keeps what another achieved.

part of rules

// ---- For the rota ----

pub proof fn only_neighbours_matter(
  worn: Machine,
  before: [Machine],
  after: [Machine],
  tanks: [Tank],
  timing: Timing,
) {
  claim if is_undisturbed(worn, before, after) {
    is_overdue(worn, before, tanks, timing) == is_overdue(worn, after, tanks, timing)
  }

  if not is_undisturbed(worn, before, after) { return }
  kind = worn.setup.kind
  prove every id in 0..tanks.size {
    if serves(worn, id, kind) {
      possible_cover(before, id, kind) == possible_cover(after, id, kind)
    }
  }
}

pub proof fn starts_add_to_duty(before: [Machine], after: [Machine], tanks: [Tank]) {
  require only_starts(before, after)
  claim every id in 0..tanks.size {
    every kind: Kind {
      dependable(before, id, kind) <= dependable(after, id, kind)
        and within_reach(before, id, kind) <= within_reach(after, id, kind)
        and possible_cover(before, id, kind) <= possible_cover(after, id, kind)
    }
  }
}

pub proof fn starts_keep_tanks_served(before: [Machine], after: [Machine], tanks: [Tank]) {
  require only_starts(before, after)
  claim every id, tank in tanks {
    every kind: Kind {
      if is_served(before, id, tank, kind) { is_served(after, id, tank, kind) }
    }
  }
}

pub proof fn starts_establish_nothing(before: [Machine], after: [Machine], tanks: [Tank]) {
  require only_starts(before, after)
  claim every id in 0..tanks.size {
    every kind: Kind {
      established(after, id, kind) == established(before, id, kind)
    }
  }

  claim if no_leaver_lingers(before, tanks) { no_leaver_lingers(after, tanks) }
}

pub proof fn safe_stops_keep_tanks_served(before: [Machine], after: [Machine], tanks: [Tank]) {
  require only_safe_stops(before, after, tanks)
  claim every id, tank in tanks {
    every kind: Kind {
      if is_served(before, id, tank, kind) { is_served(after, id, tank, kind) }
    }
  }
}

pub proof fn safe_stops_keep_cover(before: [Machine], after: [Machine], tanks: [Tank]) {
  require only_safe_stops(before, after, tanks)
  claim every id in 0..tanks.size {
    every kind: Kind {
      established(after, id, kind) <= established(before, id, kind)
    }
  }

  claim every id, tank in tanks {
    every kind: Kind {
      if has_enough(established(before, id, kind), tank, kind) {
        has_enough(established(after, id, kind), tank, kind)
      }
    }
  }
}

// A tank that has no replacement gains nothing when replacements are started.
pub proof fn replacements_keep_in_hand(
  machine: Machine,
  before: [Machine],
  after: [Machine],
  tanks: [Tank],
  timing: Timing,
) {
  require only_starts(before, after)
  require every id, was in before { identical(after[id], was) or not is_last_resort(was, timing) }
  claim if is_in_hand(machine, before, tanks, timing) { is_in_hand(machine, after, tanks, timing) }

  kind = machine.setup.kind
  prove every id in 0..tanks.size {
    possible_cover(after, id, kind) >= possible_cover(before, id, kind)
      and (has_replacement(machine, :handover, before, id, timing)
        or (possible_cover(after, id, kind) == possible_cover(before, id, kind)
          and not has_replacement(machine, :handover, after, id, timing)))
  }
}

// A spare that's stopped serves no tank that depends on a machine that can't be spared. Beside any
// other that's asked for, it would have been held.
pub proof fn a_spare_keeps_in_hand(
  machine: Machine,
  spare: Int,
  before: [Machine],
  after: [Machine],
  tanks: [Tank],
  timing: Timing,
) {
  require 0 <= spare < before.size and changes_only(spare, before, after)
  require is_spare(before[spare], before, tanks, timing) and not is_leaving(before[spare])
  require after[spare].phase is :idle and is_same_machine(before[spare], after[spare])
  require is_up_to_date(before[spare], timing)
  require any other in before { identical(other, machine) }
  claim if is_in_hand(machine, before, tanks, timing) { is_in_hand(machine, after, tanks, timing) }

  kind = machine.setup.kind
  prove every id in 0..tanks.size {
    established(before, id, kind) <= possible_cover(before, id, kind)
  }

  prove every id in 0..tanks.size {
    if before[spare].phase is :failing or not serves(before[spare], id, kind) {
      possible_cover(after, id, kind) == possible_cover(before, id, kind)
        and has_replacement(machine, :handover, after, id, timing)
          == has_replacement(machine, :handover, before, id, timing)
    }
  }
}

// ---- For the step ----

// The exercise that's chosen once the time has passed is the one that could be foretold.
pub proof fn next_exercise_is_longest_idle(
  before: [Machine],
  advanced: [Machine],
  passed: Duration,
  timing: Timing,
) {
  require advanced.size == before.size
  require every id, machine in advanced { machine.follows(before[id], passed, timing) }
  claim every id in 0..before.size {
    is_next_exercise(id, before, passed, timing)
      == (is_longest_idle(id, advanced, timing)
        and every other in before { other.phase is :idle or not other.is_on_test })
  }
}

// A machine that's asked for and stopped already counts for nothing.
pub proof fn releases_change_no_count(before: [Machine], after: [Machine], tanks: [Tank]) {
  require only_releases(before, after)
  claim every id, machine in after {
    was = before[id]
    (machine.setup, machine.phase, machine.meter, machine.fault)
        == (was.setup, was.phase, was.meter, was.fault)
      and (machine.running_time, machine.since_switch, machine.idle_for)
        == (was.running_time, was.since_switch, was.idle_for)
      and (machine.is_suspect, machine.has_tripped, machine.trips)
        == (was.is_suspect, was.has_tripped, was.trips)
  }

  claim every id in 0..tanks.size {
    every kind: Kind {
      established(after, id, kind) == established(before, id, kind)
        and possible_cover(after, id, kind) == possible_cover(before, id, kind)
        and dependable(after, id, kind) == dependable(before, id, kind)
        and has_leaver(after, id, kind) == has_leaver(before, id, kind)
    }
  }
}

pub proof fn releases_change_no_verdict(
  before: [Machine],
  after: [Machine],
  tanks: [Tank],
  timing: Timing,
) {
  require only_releases(before, after)
  claim if are_all_served(before, tanks) { are_all_served(after, tanks) }
  claim every id, machine in after {
    if is_spare(machine, after, tanks, timing) { is_spare(before[id], before, tanks, timing) }
  }

  claim every id, machine in after {
    if is_overdue(machine, after, tanks, timing) { is_overdue(before[id], before, tanks, timing) }
  }

  claim every id, machine in after {
    if is_in_hand(before[id], before, tanks, timing) { is_in_hand(machine, after, tanks, timing) }
  }

  releases_change_no_count(before, after, tanks)
  prove every at, machine in after {
    every id in 0..tanks.size {
      has_replacement(machine, :handover, after, id, timing)
        == has_replacement(before[at], :handover, before, id, timing)
    }
  }

  prove every id, machine in after {
    cannot_be_spared(machine, after, tanks, timing)
      == cannot_be_spared(before[id], before, tanks, timing)
  }
}

// If no tank depends on a machine, and yet one can't spare it, another there isn't established yet.
pub proof fn requests_are_waiting(machines: [Machine], tanks: [Tank], timing: Timing) {
  require every machine in machines {
    is_in_hand(machine, machines, tanks, timing) and not is_spare(machine, machines, tanks, timing)
  }

  claim every id, machine in machines {
    if is_leaving(machine) and not cannot_be_spared(machine, machines, tanks, timing) {
      is_replaced(machine, machines, tanks) and is_waiting_on_another(id, machines)
    }
  }
}

// A tank that the rota found short is also short by the counts that a step's claims use. The rota
// was `given` the machines as the step's reports left them, and made them `switched`.
pub proof fn still_counts_are_no_greater(
  before: [Machine],
  given: [Machine],
  switched: [Machine],
  after: [Machine],
  tanks: [Tank],
) {
  require only_releases(switched, after)
  require given.size == before.size and switched.size == before.size
  require every id, was in before {
    is_same_machine(given[id], switched[id])
      and (was.phase is :idle
        or switched[id].phase == given[id].phase
        or switched[id].phase is :idle)
      and (not is_trusted_standby(was) or is_trusted_standby(given[id]))
  }

  claim every id in 0..tanks.size {
    every kind: Kind {
      still_cover(before, after, id, kind) <= still_cover(given, switched, id, kind)
        and still_dependable(before, after, id, kind) <= dependable(given, id, kind)
        and still_within_reach(before, after, id, kind) <= within_reach(given, id, kind)
    }
  }
}

// A standby that stayed idle throughout a step is as the rota was `given` it.
pub proof fn turns_still_show(
  before: [Machine],
  given: [Machine],
  after: [Machine],
  timing: Timing,
) {
  require given.size == before.size and starts_in_turn(given, after, timing)
  require every id, machine in after {
    (machine.setup, machine.running_time) == (given[id].setup, given[id].running_time)
      and (before[id].is_running() or not can_start(machine) or identical(machine, given[id]))
  }

  claim every id, machine in after {
    if given[id].phase is :idle and machine.phase is not :idle and not given[id].is_on_test {
      was_in_turn(machine, before, after, timing)
    }
  }
}

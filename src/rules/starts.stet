// Why a machine starts. A reason that begins with `is_` is about the machines as one stage of the
// rota finds them. Its `was_` form, at the end, is what can still be told once the step is over.

part of rules

// ---- Whose turn it is ----

// `other` is rested and sound, could serve the tank in place of `chosen`, and has run less.
pub spec fn is_ahead_of(other: Machine, chosen: Machine, tank: TankId, timing: Timing) -> Bool {
  is_rested_and_sound(other, timing)
    and serves(other, tank, chosen.setup.kind)
    and other.running_time < chosen.running_time
}

// Each machine that has started, other than for a test run, has a tank in which none that was ahead
// of it was left idle.
pub spec fn starts_in_turn(before: [Machine], after: [Machine], timing: Timing) -> Bool {
  before.size == after.size and every chosen in 0..before.size {
    if before[chosen].phase is :idle
        and after[chosen].phase is not :idle
        and not before[chosen].is_on_test {
      any tank in before[chosen].setup.tanks {
        every other in 0..before.size {
          not (after[other].phase is :idle
            and is_ahead_of(before[other], before[chosen], tank, timing))
        }
      }
    }
  }
}

// ---- Shortages ----

// The tank has enough dependable machines, or there's none left that could be started for it.
pub spec fn is_served(machines: [Machine], id: TankId, tank: Tank, kind: Kind) -> Bool {
  has_enough(dependable(machines, id, kind), tank, kind)
    or every machine in machines { not (serves(machine, id, kind) and can_start(machine)) }
}

pub spec fn are_all_served(machines: [Machine], tanks: [Tank]) -> Bool {
  every id, tank in tanks {
    is_served(machines, id, tank, :pump) and is_served(machines, id, tank, :aerator)
  }
}

// One of a machine's tanks has too few that are dependable.
pub spec fn is_for_shortage(machine: Machine, machines: [Machine], tanks: [Tank]) -> Bool {
  kind = machine.setup.kind
  any id, tank in tanks {
    serves(machine, id, kind) and not has_enough(dependable(machines, id, kind), tank, kind)
  }
}

// One of a machine's tanks would have too few, even with all of its trusted standbys.
pub spec fn is_last_hope(machine: Machine, machines: [Machine], tanks: [Tank]) -> Bool {
  kind = machine.setup.kind
  any id, tank in tanks {
    serves(machine, id, kind) and not has_enough(within_reach(machines, id, kind), tank, kind)
  }
}

// ---- Swaps and handovers ----

// The tank would have too little cover without a machine, even if all that's possible came good.
pub spec fn depends_on(machine: Machine, machines: [Machine], id: TankId, tank: Tank) -> Bool {
  kind = machine.setup.kind
  own_share = if is_possible_cover(machine) { 1 } else { 0 }
  serves(machine, id, kind)
    and not has_enough(possible_cover(machines, id, kind) - own_share, tank, kind)
}

// `standby` could take over a tank from `outgoing`.
pub spec fn can_replace(
  standby: Machine,
  outgoing: Machine,
  takeover: Takeover,
  id: TankId,
  timing: Timing,
) -> Bool {
  serves(standby, id, outgoing.setup.kind) and match takeover {
    :swap => is_rested_and_sound(standby, timing)
      and outgoing.running_time - standby.running_time >= timing.swap_lead
    :handover => can_start(standby) and not is_last_resort(standby, timing)
  }
}

pub spec fn has_replacement(
  outgoing: Machine,
  takeover: Takeover,
  machines: [Machine],
  id: TankId,
  timing: Timing,
) -> Bool {
  any standby in machines { can_replace(standby, outgoing, takeover, id, timing) }
}

// Each tank that depends on it has a standby that could take over.
pub spec fn is_replaceable(
  outgoing: Machine,
  takeover: Takeover,
  machines: [Machine],
  tanks: [Tank],
  timing: Timing,
) -> Bool {
  every id, tank in tanks {
    if depends_on(outgoing, machines, id, tank) {
      has_replacement(outgoing, takeover, machines, id, timing)
    }
  }
}

pub spec fn is_due_swap(worn: Machine, machines: [Machine], tanks: [Tank], timing: Timing) -> Bool {
  worn.phase is :working
    and worn.since_switch >= timing.min_run
    and is_replaceable(worn, :swap, machines, tanks, timing)
}

// It's due a swap, which hasn't been begun.
pub spec fn is_overdue(worn: Machine, machines: [Machine], tanks: [Tank], timing: Timing) -> Bool {
  is_due_swap(worn, machines, tanks, timing)
    and any id, tank in tanks { depends_on(worn, machines, id, tank) }
}

// `standby` is rested and sound, and well behind a working machine in one of its tanks.
pub spec fn is_for_swap(standby: Machine, machines: [Machine], timing: Timing) -> Bool {
  any worn in machines {
    worn.phase is :working
      and any id in worn.setup.tanks { can_replace(standby, worn, :swap, id, timing) }
  }
}

// It's asked for and running, and a tank that depends on it has nothing to replace it with.
pub spec fn cannot_be_spared(
  machine: Machine,
  machines: [Machine],
  tanks: [Tank],
  timing: Timing,
) -> Bool {
  is_leaving(machine) and not is_replaceable(machine, :handover, machines, tanks, timing)
}

pub spec fn has_leaver(machines: [Machine], id: TankId, kind: Kind) -> Bool {
  any leaver in machines { is_leaving(leaver) and serves(leaver, id, kind) }
}

// `standby` isn't a last resort, and one of its tanks has a machine asked for and none to spare.
pub spec fn is_for_handover(
  standby: Machine,
  machines: [Machine],
  tanks: [Tank],
  timing: Timing,
) -> Bool {
  kind = standby.setup.kind
  not is_last_resort(standby, timing) and any id, tank in tanks {
    serves(standby, id, kind)
      and has_leaver(machines, id, kind)
      and not has_enough(possible_cover(machines, id, kind) - 1, tank, kind)
  }
}

// ---- Exercise ----

pub spec fn is_due_exercise(machine: Machine, timing: Timing) -> Bool {
  can_start(machine)
    and machine.idle_for >= timing.idle_before_exercise
    and not (keeps_tripping(machine) or machine.is_on_test)
}

// Of the machines that are due an exercise, it's the first that has stood longest.
pub spec fn is_longest_idle(id: Int, machines: [Machine], timing: Timing) -> Bool {
  0 <= id < machines.size
    and is_due_exercise(machines[id], timing)
    and every other_id, other in machines {
      if is_due_exercise(other, timing) {
        machines[id].idle_for > other.idle_for
          or (machines[id].idle_for == other.idle_for and id <= other_id)
      }
    }
}

// At a step that's `passed` later, it will have stood for the whole time, with nothing to keep it
// off.
pub spec fn will_be_due_exercise(machine: Machine, passed: Duration, timing: Timing) -> Bool {
  machine.phase is :idle
    and machine.idle_for + passed >= timing.idle_before_exercise
    and machine.fault is not :reported
    and machine.custody is :in_rota
    and not (keeps_tripping(machine) or machine.is_on_test)
}

// No test run is going, and of the machines that will be due, this is the first that has stood
// longest.
pub spec fn is_next_exercise(
  id: Int,
  machines: [Machine],
  passed: Duration,
  timing: Timing,
) -> Bool {
  0 <= id < machines.size
    and will_be_due_exercise(machines[id], passed, timing)
    and every other in machines { other.phase is :idle or not other.is_on_test }
    and every other_id, other in machines {
      if will_be_due_exercise(other, passed, timing) {
        (stood, other_stood) = (machines[id].idle_for + passed, other.idle_for + passed)
        stood > other_stood or (stood == other_stood and id <= other_id)
      }
    }
}

// ---- Across a step ----

// In one of its tanks, none that was ahead of it stayed idle throughout the step.
pub spec fn was_in_turn(
  machine: Machine,
  before: [Machine],
  after: [Machine],
  timing: Timing,
) -> Bool {
  before.size == after.size and any tank in machine.setup.tanks {
    every id, other in after {
      before[id].is_running() or not is_ahead_of(other, machine, tank, timing)
    }
  }
}

// One of its tanks had too few that were dependable.
pub spec fn was_for_shortage(
  machine: Machine,
  before: [Machine],
  after: [Machine],
  tanks: [Tank],
) -> Bool {
  kind = machine.setup.kind
  any id, tank in tanks {
    serves(machine, id, kind)
      and not has_enough(still_dependable(before, after, id, kind), tank, kind)
  }
}

// One of its tanks would have had too few, even with all of its trusted standbys.
pub spec fn was_last_hope(
  machine: Machine,
  before: [Machine],
  after: [Machine],
  tanks: [Tank],
) -> Bool {
  kind = machine.setup.kind
  any id, tank in tanks {
    serves(machine, id, kind)
      and not has_enough(still_within_reach(before, after, id, kind), tank, kind)
  }
}

// It's `swap_lead` behind a machine that was running in one of its tanks.
pub spec fn was_for_swap(
  machine: Machine,
  before: [Machine],
  after: [Machine],
  timing: Timing,
) -> Bool {
  before.size == after.size and any id, worn in after {
    before[id].is_running()
      and are_neighbours(worn.setup, machine.setup)
      and worn.running_time - machine.running_time >= timing.swap_lead
  }
}

// One of its tanks has a running machine asked for, and had none to spare.
pub spec fn was_for_handover(
  machine: Machine,
  before: [Machine],
  after: [Machine],
  tanks: [Tank],
) -> Bool {
  kind = machine.setup.kind
  any id, tank in tanks {
    serves(machine, id, kind)
      and has_leaver(after, id, kind)
      and not has_enough(still_cover(before, after, id, kind) - 1, tank, kind)
  }
}

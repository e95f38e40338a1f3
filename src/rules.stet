// The terms that the claims about the rota are stated in. They deliberately repeat some of the
// code, so that a slip there doesn't also change what's claimed.

import ./machine { Machine }
import ./rota { Takeover }
import ./setup { Kind, MachineSetup, TankId }
import ./tank { Tank }
import ./timing { Timing }

pub spec fn serves(machine: Machine, tank: TankId, kind: Kind) -> Bool {
  machine.setup.kind == kind and machine.setup.tanks.has(tank)
}

pub spec fn can_start(machine: Machine) -> Bool {
  machine.phase is :idle and machine.fault is :clear and machine.custody is :in_rota
}

pub spec fn has_just_started(machine: Machine) -> Bool {
  machine.phase is :proving
    and machine.since_switch == 0s
    and machine.meter.pending is none
    and machine.meter.reading is none
}

pub spec fn keeps_tripping(machine: Machine) -> Bool { machine.trips >= 3 }

pub spec fn is_rested_and_sound(machine: Machine, timing: Timing) -> Bool {
  can_start(machine)
    and not machine.is_suspect
    and not keeps_tripping(machine)
    and machine.since_switch >= timing.rest
}

pub spec fn working(machines: [Machine], tank: TankId, kind: Kind) -> Int {
  machines.count(machine => serves(machine, tank, kind) and machine.phase is :working)
}

// It's known to deliver, isn't on a test run, and doesn't keep tripping.
pub spec fn is_established(machine: Machine) -> Bool {
  machine.phase is :working and not machine.is_on_test and not keeps_tripping(machine)
}

pub spec fn established(machines: [Machine], tank: TankId, kind: Kind) -> Int {
  machines.count(machine => serves(machine, tank, kind) and is_established(machine))
}

// It's established, or will be if it proves itself and finishes any test run.
pub spec fn is_possible_cover(machine: Machine) -> Bool {
  machine.phase is :proving | :working and not keeps_tripping(machine)
}

pub spec fn possible_cover(machines: [Machine], tank: TankId, kind: Kind) -> Int {
  machines.count(machine => serves(machine, tank, kind) and is_possible_cover(machine))
}

// Those that are possible cover `after` a step, and were already running `before` it.
pub spec fn still_cover(before: [Machine], after: [Machine], tank: TankId, kind: Kind) -> Int {
  range_list(0, min(before.size, after.size)).count(
    id => before[id].phase is not :idle
      and serves(after[id], tank, kind)
      and is_possible_cover(after[id])
  )
}

// It's known to deliver, or it still has time to prove that it does and didn't fail last time.
pub spec fn is_dependable(machine: Machine) -> Bool {
  match machine.phase {
    :working => true
    :proving => not (machine.is_suspect or machine.has_tripped)
    :idle | :failing => false
  }
}

pub spec fn dependable(machines: [Machine], tank: TankId, kind: Kind) -> Int {
  machines.count(machine => serves(machine, tank, kind) and is_dependable(machine))
}

// Those that are dependable `after` a step, and were already running `before` it.
pub spec fn still_dependable(before: [Machine], after: [Machine], tank: TankId, kind: Kind) -> Int {
  range_list(0, min(before.size, after.size)).count(
    id => before[id].phase is not :idle
      and serves(after[id], tank, kind)
      and is_dependable(after[id])
  )
}

// It's idle with nothing against it, so a tank could depend on it as soon as it was started.
pub spec fn is_trusted_standby(machine: Machine) -> Bool {
  can_start(machine) and not (machine.is_suspect or machine.has_tripped or keeps_tripping(machine))
}

// How many a tank could depend on, if all of its trusted standbys were started.
pub spec fn within_reach(machines: [Machine], tank: TankId, kind: Kind) -> Int {
  machines.count(
    machine => serves(machine, tank, kind)
      and (is_dependable(machine) or is_trusted_standby(machine))
  )
}

// Those that were trusted standbys `before` a step, or were running and are dependable `after` it.
pub spec fn still_within_reach(
  before: [Machine],
  after: [Machine],
  tank: TankId,
  kind: Kind,
) -> Int {
  range_list(0, min(before.size, after.size)).count(
    id => serves(after[id], tank, kind)
      and if before[id].phase is :idle {
        is_trusted_standby(before[id])
      } else {
        is_dependable(after[id])
      }
  )
}

// Whether this many machines are enough for a tank. With low oxygen, no number of aerators is.
pub spec fn has_enough(count: Int, tank: Tank, kind: Kind) -> Bool {
  match kind {
    :pump => count >= tank.setup.duty_pumps + if tank.oxygen is :low { 1 } else { 0 }
    :aerator => count >= tank.setup.duty_aerators and tank.oxygen is not :low
  }
}

// The tank has enough dependable machines, or there's none left that could be started for it.
pub spec fn is_served(machines: [Machine], id: TankId, tank: Tank, kind: Kind) -> Bool {
  has_enough(dependable(machines, id, kind), tank, kind)
    or every machine in machines { not (serves(machine, id, kind) and can_start(machine)) }
}

// Every tank or machine but the one that's named is as it was.
pub spec fn changes_only<T: Exact>(named: Int, before: [T], after: [T]) -> Bool {
  before.size == after.size
    and every id in 0..before.size { id == named or identical(after[id], before[id]) }
}

// All that a start or a stop should leave alone is as it was. A stop ends a test run.
pub spec fn is_same_machine(before: Machine, after: Machine) -> Bool {
  after.setup == before.setup
    and after.running_time == before.running_time
    and after.idle_for == before.idle_for
    and after.meter.patience == before.meter.patience
    and (before.phase is :idle or after.meter == before.meter)
    and after.fault == before.fault
    and after.is_suspect == before.is_suspect
    and after.has_tripped == before.has_tripped
    and after.trips == before.trips
    and after.custody == before.custody
    and after.out_for == before.out_for
    and after.is_on_test
      == (before.is_on_test and (before.phase is :idle or after.phase is not :idle))
}

// All that has changed is that available machines have started.
pub spec fn only_starts(before: [Machine], after: [Machine]) -> Bool {
  before.size == after.size and every id in 0..before.size {
    identical(after[id], before[id])
      or (can_start(before[id])
        and has_just_started(after[id])
        and is_same_machine(before[id], after[id]))
  }
}

// `other` is rested and sound, could serve the tank in place of `chosen`, and has run less.
pub spec fn is_ahead_of(other: Machine, chosen: Machine, tank: TankId, timing: Timing) -> Bool {
  is_rested_and_sound(other, timing)
    and serves(other, tank, chosen.setup.kind)
    and other.running_time < chosen.running_time
}

// Each machine that has started, other than for a test run, has a tank in which none that was ahead
// of it was left idle.
pub spec fn starts_in_turn(before: [Machine], after: [Machine], timing: Timing) -> Bool {
  before.size == after.size and every chosen in 0..before.size {
    if before[chosen].phase is :idle
        and after[chosen].phase is not :idle
        and not before[chosen].is_on_test {
      any tank in before[chosen].setup.tanks {
        every other in 0..before.size {
          not (after[other].phase is :idle
            and is_ahead_of(before[other], before[chosen], tank, timing))
        }
      }
    }
  }
}

// A machine that has lost its flow or is asked for may be stopped at any time, and any other after
// `min_run`.
pub spec fn may_stop(machine: Machine, timing: Timing) -> Bool {
  machine.phase is :failing
    or is_leaving(machine)
    or (machine.phase is :working and machine.since_switch >= timing.min_run)
}

pub spec fn has_replacement_proving(machine: Machine, machines: [Machine]) -> Bool {
  any other in machines {
    other.phase is :proving and is_dependable(other) and are_neighbours(machine.setup, other.setup)
  }
}

// It's working, and so is a more worn neighbour, one of whose replacements may still be proving.
pub spec fn is_held_for_swap(machine: Machine, machines: [Machine]) -> Bool {
  machine.phase is :working and any worn in machines {
    worn.phase is :working
      and worn.running_time > machine.running_time
      and are_neighbours(worn.setup, machine.setup)
      and has_replacement_proving(worn, machines)
  }
}

// It's working, and a neighbour that's asked for has a replacement proving, or can be spared.
pub spec fn is_held_for_handover(
  machine: Machine,
  machines: [Machine],
  tanks: [Tank],
  timing: Timing,
) -> Bool {
  machine.phase is :working and any leaver in machines {
    is_leaving(leaver)
      and are_neighbours(leaver.setup, machine.setup)
      and (has_replacement_proving(leaver, machines)
        or not cannot_be_spared(leaver, machines, tanks, timing))
  }
}

// Each tank that a machine serves has enough others that are established.
pub spec fn is_covered(machine: Machine, machines: [Machine], tanks: [Tank]) -> Bool {
  kind = machine.setup.kind
  own_share = if is_established(machine) { 1 } else { 0 }
  every id, tank in tanks {
    if serves(machine, id, kind) {
      has_enough(established(machines, id, kind) - own_share, tank, kind)
    }
  }
}

// It may be stopped, its tanks can spare it, and nothing holds it.
pub spec fn is_spare(machine: Machine, machines: [Machine], tanks: [Tank], timing: Timing) -> Bool {
  may_stop(machine, timing)
    and is_covered(machine, machines, tanks)
    and (is_leaving(machine)
      or not (is_held_for_swap(machine, machines)
        or is_held_for_handover(machine, machines, tanks, timing)))
}

// All that has changed is that machines have stopped which no tank depends on.
pub spec fn only_safe_stops(before: [Machine], after: [Machine], tanks: [Tank]) -> Bool {
  before.size == after.size and every id in 0..before.size {
    identical(after[id], before[id])
      or (before[id].phase is not :idle
        and after[id].phase is :idle
        and after[id].since_switch == 0s
        and is_same_machine(before[id], after[id])
        and is_covered(after[id], after, tanks))
  }
}

// The tank would have too little cover without a machine, even if all that's possible came good.
pub spec fn depends_on(machine: Machine, machines: [Machine], id: TankId, tank: Tank) -> Bool {
  kind = machine.setup.kind
  own_share = if is_possible_cover(machine) { 1 } else { 0 }
  serves(machine, id, kind)
    and not has_enough(possible_cover(machines, id, kind) - own_share, tank, kind)
}

// `standby` could take over a tank from `outgoing`.
pub spec fn can_replace(
  standby: Machine,
  outgoing: Machine,
  takeover: Takeover,
  id: TankId,
  timing: Timing,
) -> Bool {
  serves(standby, id, outgoing.setup.kind) and match takeover {
    :swap => is_rested_and_sound(standby, timing)
      and outgoing.running_time - standby.running_time >= timing.swap_lead
    :handover => can_start(standby) and not is_last_resort(standby, timing)
  }
}

pub spec fn has_replacement(
  outgoing: Machine,
  takeover: Takeover,
  machines: [Machine],
  id: TankId,
  timing: Timing,
) -> Bool {
  any standby in machines { can_replace(standby, outgoing, takeover, id, timing) }
}

// Each tank that depends on it has a standby that could take over.
pub spec fn is_replaceable(
  outgoing: Machine,
  takeover: Takeover,
  machines: [Machine],
  tanks: [Tank],
  timing: Timing,
) -> Bool {
  every id, tank in tanks {
    if depends_on(outgoing, machines, id, tank) {
      has_replacement(outgoing, takeover, machines, id, timing)
    }
  }
}

pub spec fn is_due_swap(worn: Machine, machines: [Machine], tanks: [Tank], timing: Timing) -> Bool {
  worn.phase is :working
    and worn.since_switch >= timing.min_run
    and is_replaceable(worn, :swap, machines, tanks, timing)
}

// It's due a swap, which hasn't been begun.
pub spec fn is_overdue(worn: Machine, machines: [Machine], tanks: [Tank], timing: Timing) -> Bool {
  is_due_swap(worn, machines, tanks, timing)
    and any id, tank in tanks { depends_on(worn, machines, id, tank) }
}

// `standby` is rested and sound, and well behind a working machine in one of its tanks.
pub spec fn is_for_swap(standby: Machine, machines: [Machine], timing: Timing) -> Bool {
  any worn in machines {
    worn.phase is :working
      and any id in worn.setup.tanks { can_replace(standby, worn, :swap, id, timing) }
  }
}

// One of a machine's tanks has too few that are dependable.
pub spec fn is_for_shortage(machine: Machine, machines: [Machine], tanks: [Tank]) -> Bool {
  kind = machine.setup.kind
  any id, tank in tanks {
    serves(machine, id, kind) and not has_enough(dependable(machines, id, kind), tank, kind)
  }
}

// One of a machine's tanks would have too few, even with all of its trusted standbys.
pub spec fn is_last_hope(machine: Machine, machines: [Machine], tanks: [Tank]) -> Bool {
  kind = machine.setup.kind
  any id, tank in tanks {
    serves(machine, id, kind) and not has_enough(within_reach(machines, id, kind), tank, kind)
  }
}

pub spec fn is_leaving(machine: Machine) -> Bool {
  machine.custody is :asked_for and machine.phase is not :idle
}

pub spec fn is_last_resort(standby: Machine, timing: Timing) -> Bool {
  standby.is_suspect
    or keeps_tripping(standby)
    or (standby.has_tripped and standby.since_switch < timing.rest)
}

// It's asked for and running, and a tank that depends on it has nothing to replace it with.
pub spec fn cannot_be_spared(
  machine: Machine,
  machines: [Machine],
  tanks: [Tank],
  timing: Timing,
) -> Bool {
  is_leaving(machine) and not is_replaceable(machine, :handover, machines, tanks, timing)
}

// No tank depends on it.
pub spec fn is_replaced(machine: Machine, machines: [Machine], tanks: [Tank]) -> Bool {
  every id, tank in tanks { not depends_on(machine, machines, id, tank) }
}

// If it's asked for and running, either all of its replacements have been started, or it can't be
// spared.
pub spec fn is_in_hand(
  machine: Machine,
  machines: [Machine],
  tanks: [Tank],
  timing: Timing,
) -> Bool {
  not is_leaving(machine)
    or is_replaced(machine, machines, tanks)
    or cannot_be_spared(machine, machines, tanks, timing)
}

// No machine that's asked for is running while its tanks could spare it.
pub spec fn no_leaver_lingers(machines: [Machine], tanks: [Tank]) -> Bool {
  every machine in machines {
    not (is_leaving(machine) and is_covered(machine, machines, tanks))
  }
}

// Another machine in one of its tanks is proving, or is working on a test run, and doesn't keep
// tripping.
pub spec fn is_waiting_on_another(id: Int, machines: [Machine]) -> Bool {
  0 <= id < machines.size and any other_id, other in machines {
    other_id != id
      and are_neighbours(machines[id].setup, other.setup)
      and not keeps_tripping(other)
      and (other.phase is :proving or (other.phase is :working and other.is_on_test))
  }
}

pub spec fn has_leaver(machines: [Machine], id: TankId, kind: Kind) -> Bool {
  any leaver in machines { is_leaving(leaver) and serves(leaver, id, kind) }
}

// `standby` isn't a last resort, and one of its tanks has a machine asked for and none to spare.
pub spec fn is_for_handover(
  standby: Machine,
  machines: [Machine],
  tanks: [Tank],
  timing: Timing,
) -> Bool {
  kind = standby.setup.kind
  not is_last_resort(standby, timing) and any id, tank in tanks {
    serves(standby, id, kind)
      and has_leaver(machines, id, kind)
      and not has_enough(possible_cover(machines, id, kind) - 1, tank, kind)
  }
}

// In one of its tanks, none that was ahead of it stayed idle throughout the step.
pub spec fn was_in_turn(
  machine: Machine,
  before: [Machine],
  after: [Machine],
  timing: Timing,
) -> Bool {
  before.size == after.size and any tank in machine.setup.tanks {
    every id, other in after {
      before[id].is_running() or not is_ahead_of(other, machine, tank, timing)
    }
  }
}

// One of its tanks had too few that were dependable.
pub spec fn was_for_shortage(
  machine: Machine,
  before: [Machine],
  after: [Machine],
  tanks: [Tank],
) -> Bool {
  kind = machine.setup.kind
  any id, tank in tanks {
    serves(machine, id, kind)
      and not has_enough(still_dependable(before, after, id, kind), tank, kind)
  }
}

// One of its tanks would have had too few, even with all of its trusted standbys.
pub spec fn was_last_hope(
  machine: Machine,
  before: [Machine],
  after: [Machine],
  tanks: [Tank],
) -> Bool {
  kind = machine.setup.kind
  any id, tank in tanks {
    serves(machine, id, kind)
      and not has_enough(still_within_reach(before, after, id, kind), tank, kind)
  }
}

// It's `swap_lead` behind a machine that was running in one of its tanks.
pub spec fn was_for_swap(
  machine: Machine,
  before: [Machine],
  after: [Machine],
  timing: Timing,
) -> Bool {
  before.size == after.size and any id, worn in after {
    before[id].is_running()
      and are_neighbours(worn.setup, machine.setup)
      and worn.running_time - machine.running_time >= timing.swap_lead
  }
}

// One of its tanks has a running machine asked for, and had none to spare.
pub spec fn was_for_handover(
  machine: Machine,
  before: [Machine],
  after: [Machine],
  tanks: [Tank],
) -> Bool {
  kind = machine.setup.kind
  any id, tank in tanks {
    serves(machine, id, kind)
      and has_leaver(after, id, kind)
      and not has_enough(still_cover(before, after, id, kind) - 1, tank, kind)
  }
}

pub spec fn is_due_exercise(machine: Machine, timing: Timing) -> Bool {
  can_start(machine)
    and machine.idle_for >= timing.idle_before_exercise
    and not (keeps_tripping(machine) or machine.is_on_test)
}

// Of the machines that are due an exercise, it's the first that has stood longest.
pub spec fn is_longest_idle(id: Int, machines: [Machine], timing: Timing) -> Bool {
  0 <= id < machines.size
    and is_due_exercise(machines[id], timing)
    and every other_id, other in machines {
      if is_due_exercise(other, timing) {
        machines[id].idle_for > other.idle_for
          or (machines[id].idle_for == other.idle_for and id <= other_id)
      }
    }
}

// At a step that's `passed` later, it will have stood for the whole time, with nothing to keep it
// off.
pub spec fn will_be_due_exercise(machine: Machine, passed: Duration, timing: Timing) -> Bool {
  machine.phase is :idle
    and machine.idle_for + passed >= timing.idle_before_exercise
    and machine.fault is not :reported
    and machine.custody is :in_rota
    and not (keeps_tripping(machine) or machine.is_on_test)
}

// No test run is going, and of the machines that will be due, this is the first that has stood
// longest.
pub spec fn is_next_exercise(
  id: Int,
  machines: [Machine],
  passed: Duration,
  timing: Timing,
) -> Bool {
  0 <= id < machines.size
    and will_be_due_exercise(machines[id], passed, timing)
    and every other in machines { other.phase is :idle or not other.is_on_test }
    and every other_id, other in machines {
      if will_be_due_exercise(other, passed, timing) {
        (stood, other_stood) = (machines[id].idle_for + passed, other.idle_for + passed)
        stood > other_stood or (stood == other_stood and id <= other_id)
      }
    }
}

// A step has taken in its reports and the time, so a failing pump is suspect even if it was just
// mended, and no test run has gone on too long.
pub spec fn is_up_to_date(machine: Machine, timing: Timing) -> Bool {
  (machine.phase is not :failing or machine.is_suspect)
    and not (machine.is_on_test
      and machine.phase is :working
      and machine.since_switch >= timing.min_run)
}

// All that has changed is that each stopped machine that was asked for is out.
pub spec fn only_releases(before: [Machine], after: [Machine]) -> Bool {
  before.size == after.size and every id in 0..before.size {
    if before[id].custody is :asked_for and before[id].phase is :idle {
      after[id].is_release_of(before[id])
    } else {
      identical(after[id], before[id])
    }
  }
}

pub spec fn are_all_served(machines: [Machine], tanks: [Tank]) -> Bool {
  every id, tank in tanks {
    is_served(machines, id, tank, :pump) and is_served(machines, id, tank, :aerator)
  }
}

// They're of the same kind, and have a tank in common.
pub spec fn are_neighbours(a: MachineSetup, b: MachineSetup) -> Bool {
  a.kind == b.kind and any tank in a.tanks { b.tanks.has(tank) }
}

// None of a machine's neighbours has been started or stopped.
pub spec fn is_undisturbed(worn: Machine, before: [Machine], after: [Machine]) -> Bool {
  before.size == after.size and every id in 0..before.size {
    after[id].setup == before[id].setup
      and (identical(after[id], before[id]) or not are_neighbours(worn.setup, before[id].setup))
  }
}

pub proof fn only_neighbours_matter(
  worn: Machine,
  before: [Machine],
  after: [Machine],
  tanks: [Tank],
  timing: Timing,
) {
  claim if is_undisturbed(worn, before, after) {
    is_overdue(worn, before, tanks, timing) == is_overdue(worn, after, tanks, timing)
  }

  if not is_undisturbed(worn, before, after) { return }
  kind = worn.setup.kind
  prove every id in 0..tanks.size {
    if serves(worn, id, kind) {
      possible_cover(before, id, kind) == possible_cover(after, id, kind)
    }
  }
}

pub proof fn starts_add_to_duty(before: [Machine], after: [Machine], tanks: [Tank]) {
  require only_starts(before, after)
  claim every id in 0..tanks.size {
    every kind: Kind {
      dependable(before, id, kind) <= dependable(after, id, kind)
        and within_reach(before, id, kind) <= within_reach(after, id, kind)
        and possible_cover(before, id, kind) <= possible_cover(after, id, kind)
    }
  }
}

pub proof fn safe_stops_keep_tanks_served(before: [Machine], after: [Machine], tanks: [Tank]) {
  require only_safe_stops(before, after, tanks)
  claim every id, tank in tanks {
    every kind: Kind {
      if is_served(before, id, tank, kind) { is_served(after, id, tank, kind) }
    }
  }
}

pub proof fn starts_keep_tanks_served(before: [Machine], after: [Machine], tanks: [Tank]) {
  require only_starts(before, after)
  claim every id, tank in tanks {
    every kind: Kind {
      if is_served(before, id, tank, kind) { is_served(after, id, tank, kind) }
    }
  }
}

pub proof fn starts_establish_nothing(before: [Machine], after: [Machine], tanks: [Tank]) {
  require only_starts(before, after)
  claim every id in 0..tanks.size {
    every kind: Kind {
      established(after, id, kind) == established(before, id, kind)
    }
  }

  claim if no_leaver_lingers(before, tanks) { no_leaver_lingers(after, tanks) }
}

pub proof fn safe_stops_keep_cover(before: [Machine], after: [Machine], tanks: [Tank]) {
  require only_safe_stops(before, after, tanks)
  claim every id in 0..tanks.size {
    every kind: Kind {
      established(after, id, kind) <= established(before, id, kind)
    }
  }

  claim every id, tank in tanks {
    every kind: Kind {
      if has_enough(established(before, id, kind), tank, kind) {
        has_enough(established(after, id, kind), tank, kind)
      }
    }
  }
}

// A tank that has no replacement gains nothing when replacements are started.
pub proof fn replacements_keep_in_hand(
  machine: Machine,
  before: [Machine],
  after: [Machine],
  tanks: [Tank],
  timing: Timing,
) {
  require only_starts(before, after)
  require every id, was in before { identical(after[id], was) or not is_last_resort(was, timing) }
  claim if is_in_hand(machine, before, tanks, timing) { is_in_hand(machine, after, tanks, timing) }

  kind = machine.setup.kind
  prove every id in 0..tanks.size {
    possible_cover(after, id, kind) >= possible_cover(before, id, kind)
      and (has_replacement(machine, :handover, before, id, timing)
        or (possible_cover(after, id, kind) == possible_cover(before, id, kind)
          and not has_replacement(machine, :handover, after, id, timing)))
  }
}

// A spare that's stopped serves no tank that depends on a machine that can't be spared. Beside any
// other that's asked for, it would have been held.
pub proof fn a_spare_keeps_in_hand(
  machine: Machine,
  spare: Int,
  before: [Machine],
  after: [Machine],
  tanks: [Tank],
  timing: Timing,
) {
  require 0 <= spare < before.size and changes_only(spare, before, after)
  require is_spare(before[spare], before, tanks, timing) and not is_leaving(before[spare])
  require after[spare].phase is :idle and is_same_machine(before[spare], after[spare])
  require is_up_to_date(before[spare], timing)
  require any other in before { identical(other, machine) }
  claim if is_in_hand(machine, before, tanks, timing) { is_in_hand(machine, after, tanks, timing) }

  kind = machine.setup.kind
  prove every id in 0..tanks.size {
    established(before, id, kind) <= possible_cover(before, id, kind)
  }

  prove every id in 0..tanks.size {
    if before[spare].phase is :failing or not serves(before[spare], id, kind) {
      possible_cover(after, id, kind) == possible_cover(before, id, kind)
        and has_replacement(machine, :handover, after, id, timing)
          == has_replacement(machine, :handover, before, id, timing)
    }
  }
}

// If no tank depends on a machine, and yet one can't spare it, another there isn't established yet.
proof fn a_wait_has_a_cause(id: Int, machines: [Machine], tanks: [Tank]) {
  require 0 <= id < machines.size
  claim if is_replaced(machines[id], machines, tanks)
      and not is_covered(machines[id], machines, tanks) {
    is_waiting_on_another(id, machines)
  }
}

pub proof fn requests_are_waiting(machines: [Machine], tanks: [Tank], timing: Timing) {
  require every machine in machines {
    is_in_hand(machine, machines, tanks, timing) and not is_spare(machine, machines, tanks, timing)
  }

  claim every id, machine in machines {
    if is_leaving(machine) and not cannot_be_spared(machine, machines, tanks, timing) {
      is_replaced(machine, machines, tanks) and is_waiting_on_another(id, machines)
    }
  } by {
    a_wait_has_a_cause(id, machines, tanks)
  }
}

// The exercise that's chosen once the time has passed is the one that could be foretold.
pub proof fn next_exercise_is_longest_idle(
  before: [Machine],
  advanced: [Machine],
  passed: Duration,
  timing: Timing,
) {
  require advanced.size == before.size
  require every id, machine in advanced { machine.follows(before[id], passed, timing) }
  claim every id in 0..before.size {
    is_next_exercise(id, before, passed, timing)
      == (is_longest_idle(id, advanced, timing)
        and every other in before { other.phase is :idle or not other.is_on_test })
  }

  prove every id, was in before {
    is_due_exercise(advanced[id], timing) == will_be_due_exercise(was, passed, timing)
      and (was.phase is not :idle or advanced[id].idle_for == was.idle_for + passed)
  }
}

// A tank that the rota found short is also short by the counts that a step's claims use. The rota
// was `given` the machines as the step's reports left them, and made them `switched`.
pub proof fn still_counts_are_no_greater(
  before: [Machine],
  given: [Machine],
  switched: [Machine],
  after: [Machine],
  tanks: [Tank],
) {
  require only_releases(switched, after)
  require given.size == before.size and switched.size == before.size
  require every id, was in before {
    is_same_machine(given[id], switched[id])
      and (was.phase is :idle
        or switched[id].phase == given[id].phase
        or switched[id].phase is :idle)
      and (not is_trusted_standby(was) or is_trusted_standby(given[id]))
  }

  claim every id in 0..tanks.size {
    every kind: Kind {
      still_cover(before, after, id, kind) <= still_cover(given, switched, id, kind)
        and still_dependable(before, after, id, kind) <= dependable(given, id, kind)
        and still_within_reach(before, after, id, kind) <= within_reach(given, id, kind)
    }
  }
}

// A machine that's asked for and stopped already counts for nothing.
pub proof fn releases_change_no_count(before: [Machine], after: [Machine], tanks: [Tank]) {
  require only_releases(before, after)
  claim every id, machine in after {
    was = before[id]
    (machine.setup, machine.phase, machine.meter, machine.fault)
        == (was.setup, was.phase, was.meter, was.fault)
      and (machine.running_time, machine.since_switch, machine.idle_for)
        == (was.running_time, was.since_switch, was.idle_for)
      and (machine.is_suspect, machine.has_tripped, machine.trips)
        == (was.is_suspect, was.has_tripped, was.trips)
  }

  claim every id in 0..tanks.size {
    every kind: Kind {
      established(after, id, kind) == established(before, id, kind)
        and possible_cover(after, id, kind) == possible_cover(before, id, kind)
        and dependable(after, id, kind) == dependable(before, id, kind)
        and has_leaver(after, id, kind) == has_leaver(before, id, kind)
    }
  }
}

pub proof fn releases_change_no_verdict(
  before: [Machine],
  after: [Machine],
  tanks: [Tank],
  timing: Timing,
) {
  require only_releases(before, after)
  claim if are_all_served(before, tanks) { are_all_served(after, tanks) }
  claim every id, machine in after {
    if is_spare(machine, after, tanks, timing) { is_spare(before[id], before, tanks, timing) }
  }

  claim every id, machine in after {
    if is_overdue(machine, after, tanks, timing) { is_overdue(before[id], before, tanks, timing) }
  }

  claim every id, machine in after {
    if is_in_hand(before[id], before, tanks, timing) { is_in_hand(machine, after, tanks, timing) }
  }

  releases_change_no_count(before, after, tanks)
  prove every at, machine in after {
    every id in 0..tanks.size {
      has_replacement(machine, :handover, after, id, timing)
        == has_replacement(before[at], :handover, before, id, timing)
    }
  }

  prove every id, machine in after {
    cannot_be_spared(machine, after, tanks, timing)
      == cannot_be_spared(before[id], before, tanks, timing)
  }

  prove every id, machine in after {
    has_replacement_proving(machine, after) == has_replacement_proving(before[id], before)
  }
}

// Decides which machines run.

import ./machine { Machine }
import ./rules
import ./setup { Kind, MachineId, TankId }
import ./tank { Tank }
import ./timing { Timing }

// Makes all of one step's starts and stops.
pub fn update(edit machines: [Machine], tanks: [Tank], timing: Timing) {
  proved require every machine in machines { rules.is_up_to_date(machine, timing) }
  claim machines.size == old machines.size
  claim every id, machine in machines { rules.is_same_machine((old machines)[id], machine) }
  claim every id, machine in machines {
    was = (old machines)[id]
    identical(machine, was)
      or (rules.can_start(was) and rules.has_just_started(machine))
      or (rules.may_stop(was, timing)
        and machine.phase is :idle
        and machine.since_switch == 0s
        and rules.is_covered(machine, machines, tanks))
  }

  claim rules.starts_in_turn(old machines, machines, timing)
  claim every id, tank in tanks {
    rules.is_served(machines, id, tank, :pump) and rules.is_served(machines, id, tank, :aerator)
  }

  claim every machine in machines { not rules.is_spare(machine, machines, tanks, timing) }
  claim every machine in machines {
    if rules.is_overdue(machine, machines, tanks, timing) {
      not rules.is_undisturbed(machine, old machines, machines)
    }
  }

  claim every id, was in old machines {
    if was.phase is :idle and machines[id].phase is not :idle {
      rules.is_for_shortage(was, old machines, tanks)
        or rules.is_for_swap(was, old machines, timing)
        or (not rules.is_last_resort(was, timing)
          and rules.was_for_handover(was, old machines, machines, tanks))
        or was.is_on_test
    }
  }

  claim every id, was in old machines {
    if was.phase is :idle and machines[id].phase is not :idle and rules.keeps_tripping(was) {
      rules.is_last_hope(was, old machines, tanks)
    }
  }

  claim every id, was in old machines {
    if was.is_on_test and rules.can_start(was) { machines[id].phase is :proving }
  }

  claim every machine in machines { rules.is_in_hand(machine, machines, tanks, timing) }

  // A machine on test may end a shortage, so it starts before any standby is chosen.
  begin_tests(edit machines)
  spec tested = machines
  fill_shortages(edit machines, tanks, :pump, timing)
  spec with_pumps = machines
  fill_shortages(edit machines, tanks, :aerator, timing)
  spec filled = machines

  // These stops come before the handovers, since each may leave a tank depending on another machine
  // that's asked for.
  stop_leavers(edit machines, tanks, timing)
  spec thinned = machines
  begin_handovers(edit machines, tanks, timing)
  spec handed_over = machines
  begin_swaps(edit machines, tanks, timing)
  spec swapped = machines

  // This comes last, since a takeover that has just begun may be counting on a spare.
  stop_spares(edit machines, tanks, timing)

  // The rest shows that no stage undoes what an earlier one did.
  proof {
    rules.starts_keep_tanks_served(with_pumps, filled, tanks)
    rules.safe_stops_keep_tanks_served(filled, thinned, tanks)
    rules.starts_keep_tanks_served(thinned, handed_over, tanks)
    rules.starts_keep_tanks_served(handed_over, swapped, tanks)
    rules.safe_stops_keep_tanks_served(swapped, machines, tanks)

    rules.starts_add_to_duty(old machines, tested, tanks)
    rules.starts_add_to_duty(old machines, with_pumps, tanks)
    rules.safe_stops_keep_cover(swapped, machines, tanks)
    rules.starts_establish_nothing(thinned, swapped, tanks)
    prove every id in 0..tanks.size {
      every kind: Kind {
        rules.still_cover(old machines, machines, id, kind)
          <= rules.possible_cover(thinned, id, kind)
      }
    }

    // A machine that's asked for is no standby, so stopping it puts nothing ahead of an earlier
    // start.
    prove rules.starts_in_turn(old machines, swapped, timing) by {
      prove rules.starts_in_turn(old machines, with_pumps, timing)
      prove rules.starts_in_turn(old machines, filled, timing)
      prove rules.starts_in_turn(old machines, thinned, timing)
      prove rules.starts_in_turn(old machines, handed_over, timing)
    }

    // If a machine's neighbours are as they were, `begin_swaps` saw what's there now, and passed it
    // by.
    prove every id, machine in machines {
      if rules.is_undisturbed(machine, old machines, machines) {
        not rules.is_overdue(machine, machines, tanks, timing)
      }
    } by {
      prove rules.is_undisturbed(machine, handed_over, swapped)
      prove rules.is_undisturbed(machine, handed_over, machines)
      rules.only_neighbours_matter(machine, handed_over, machines, tanks, timing)
      prove if machine.phase is :working { identical(machine, handed_over[id]) }
    }
  }
}

// ---- Counts, which rules/counts.stet compares ----

// Counts the machines that deliver to a tank, or still have time to prove that they do, apart from
// those that keep tripping.
fn count_possible_cover(machines: [Machine], tank: TankId, kind: Kind) -> Size {
  claim result == rules.possible_cover(machines, tank, kind)

  machines.count(machine => machine.serves(tank, kind) and machine.is_possible_cover())
}

// Counts the machines that make up a tank's duty. If one that failed last time counted before it
// had proved itself, two that keep failing would be started in turn for ever, while a sound one
// stood idle.
pub fn count_dependable(machines: [Machine], tank: TankId, kind: Kind) -> Size {
  claim result == rules.dependable(machines, tank, kind)

  machines.count(machine => machine.serves(tank, kind) and machine.is_dependable())
}

// Counts the machines that are known to deliver to a tank, aren't on test and don't keep tripping.
fn count_established(machines: [Machine], tank: TankId, kind: Kind) -> Size {
  claim result == rules.established(machines, tank, kind)

  machines.count(machine => machine.serves(tank, kind) and machine.is_established())
}

// ---- Standbys ----

fn is_standby(machine: Machine, tank: TankId, kind: Kind) -> Bool {
  machine.serves(tank, kind) and machine.can_start()
}

// How suitable a standby is, best first. Only a rested one is used for a routine swap. One that has
// lost its flow, keeps tripping or has just tripped is still tried as a last resort, since its
// trouble may have cleared.
type Readiness = rested | unrested | last_resort

fn readiness(standby: Machine, timing: Timing) -> Readiness {
  if standby.is_suspect or standby.keeps_tripping() {
    :last_resort
  } else if standby.is_rested(timing) {
    :rested
  } else if standby.has_tripped {
    :last_resort
  } else {
    :unrested
  }
}

fn starts_before(a: Machine, b: Machine, timing: Timing) -> Bool {
  (Int(readiness(a, timing)), a.running_time) < (Int(readiness(b, timing)), b.running_time)
}

// Chooses the machine that a tank gets next. A tie goes to the one that's listed first.
fn next_standby(machines: [Machine], tank: TankId, kind: Kind, timing: Timing) -> MachineId? {
  claim if result is some(chosen) {
    0 <= chosen < machines.size and is_standby(machines[chosen], tank, kind)
  }

  claim every machine in machines {
    if is_standby(machine, tank, kind) {
      result is some(chosen) and not starts_before(machine, machines[chosen], timing)
    }
  }

  var best: MachineId? = none
  for id, machine in machines {
    if not is_standby(machine, tank, kind) { continue }
    if best is some(rival) and not starts_before(machine, machines[rival], timing) { continue }
    best = id
  }

  best
}

// Returns false if the tank has no standby left.
fn start_standby(edit machines: [Machine], tank: TankId, kind: Kind, timing: Timing) -> Bool {
  claim rules.only_starts(old machines, machines)
  claim rules.starts_in_turn(old machines, machines, timing)
  claim if result {
    machines.count(machine => machine.phase is :idle)
      < (old machines).count(machine => machine.phase is :idle)
  }

  claim result or every machine in machines {
    not (rules.serves(machine, tank, kind) and rules.can_start(machine))
  }

  claim if result {
    any id, was in old machines {
      rules.serves(was, tank, kind) and was.phase is :idle and machines[id].phase is :proving
    }
  } else {
    identical(machines, old machines)
  }

  claim every id, was in old machines {
    identical(machines[id], was) or next_standby(old machines, tank, kind, timing) == id
  }

  // One that keeps tripping is started only when no trusted standby is left.
  claim every id, was in old machines {
    if rules.keeps_tripping(was) and not identical(machines[id], was) {
      rules.within_reach(old machines, tank, kind) == rules.dependable(old machines, tank, kind)
    }
  }

  standby = next_standby(machines, tank, kind, timing) else return false
  machines[standby].start()
  true
}

// Starts machines until each tank has enough, or has no standby left.
fn fill_shortages(edit machines: [Machine], tanks: [Tank], kind: Kind, timing: Timing) {
  claim rules.only_starts(old machines, machines)
  claim rules.starts_in_turn(old machines, machines, timing)
  claim every id, tank in tanks { rules.is_served(machines, id, tank, kind) }
  claim every id, was in old machines {
    identical(machines[id], was) or rules.is_for_shortage(was, old machines, tanks)
  }

  claim every id, was in old machines {
    if rules.keeps_tripping(was) and not identical(machines[id], was) {
      was.setup.kind == kind and rules.is_last_hope(was, old machines, tanks)
    }
  }

  for id, tank in tanks {
    while not tank.has_enough(kind, count_dependable(machines, id, kind)) {
      decreases machines.count(machine => machine.phase is :idle)
      invariant every done in 0..id { rules.is_served(machines, done, tanks[done], kind) }

      proof rules.starts_add_to_duty(old machines, machines, tanks)
      if not start_standby(edit machines, id, kind, timing) { break }
    }
  }
}

// ---- Test runs and exercise ----

// Of the machines that are due an exercise, finds the one that has stood longest. A tie goes to the
// one that's listed first.
fn longest_idle(machines: [Machine], timing: Timing) -> MachineId? {
  claim if result is some(id) {
    rules.is_longest_idle(id, machines, timing)
  } else {
    every machine in machines { not rules.is_due_exercise(machine, timing) }
  }

  var longest: MachineId? = none
  for id, machine in machines {
    if longest is some(rival) and machine.idle_for <= machines[rival].idle_for { continue }
    if machine.is_due_exercise(timing) { longest = id }
  }

  longest
}

// Puts a machine that's due an exercise on test, for `update` to start, unless the last step left a
// test run going.
pub fn choose_exercise(edit machines: [Machine], was_testing: Bool, timing: Timing) {
  claim machines.size == old machines.size
  claim every id, was in old machines {
    if not was_testing and rules.is_longest_idle(id, old machines, timing) {
      machines[id].is_put_on_test(was)
    } else {
      identical(machines[id], was)
    }
  }

  if was_testing { return }
  if longest_idle(machines, timing) is some(id) { machines[id].put_on_test() }
}

// Starts each machine that has been given back or chosen for an exercise, once it has no fault.
fn begin_tests(edit machines: [Machine]) {
  claim rules.only_starts(old machines, machines)
  claim every id, was in old machines {
    if was.is_on_test and rules.can_start(was) {
      machines[id].phase is :proving
    } else {
      identical(machines[id], was)
    }
  }

  for edit machine in machines {
    if machine.is_on_test and machine.can_start() { machine.start() }
  }
}

// ---- Swaps and handovers ----

// The two ways in which a running machine, the outgoing one, gives up its tanks. In both, each tank
// that depends on it starts standbys, which are its replacements. That's all there is to it: once
// they've proved themselves, the outgoing machine is stopped like any other that's spare.
pub type Takeover =
  // It's due a rest. A replacement has to be rested, and well behind it in wear.
  | swap
  // The keeper has asked for it. Any standby will do but a last resort.
  | handover

// Chooses the standby that takes over a tank.
fn next_replacement(
  outgoing: Machine,
  takeover: Takeover,
  machines: [Machine],
  tank: TankId,
  timing: Timing,
) -> MachineId? {
  claim (result is not none) == rules.has_replacement(outgoing, takeover, machines, tank, timing)
  claim if result is some(chosen) {
    result == next_standby(machines, tank, outgoing.setup.kind, timing)
      and rules.can_replace(machines[chosen], outgoing, takeover, tank, timing)
  }

  next = try next_standby(machines, tank, outgoing.setup.kind, timing)
  will_do = match takeover {
    :swap => readiness(machines[next], timing) is :rested
      and outgoing.running_time - machines[next].running_time >= timing.swap_lead
    :handover => readiness(machines[next], timing) is not :last_resort
  }

  if will_do { next } else { none }
}

// Returns whether a tank would have too little cover without this machine. A replacement that's
// still proving counts, so that a takeover is begun only once.
fn depends_on(machine: Machine, machines: [Machine], id: TankId, tank: Tank) -> Bool {
  claim result == rules.depends_on(machine, machines, id, tank)

  kind = machine.setup.kind
  own_share = if machine.is_possible_cover() { 1 } else { 0 }
  machine.serves(id, kind)
    and not tank.has_enough(kind, count_possible_cover(machines, id, kind) - own_share)
}

// Returns whether each tank that depends on a machine has a replacement for it. If one tank had
// none, the machine couldn't stop, and starting the others would be a waste.
fn is_replaceable(
  outgoing: Machine,
  takeover: Takeover,
  machines: [Machine],
  tanks: [Tank],
  timing: Timing,
) -> Bool {
  claim result == rules.is_replaceable(outgoing, takeover, machines, tanks, timing)

  for id, tank in tanks {
    if not depends_on(outgoing, machines, id, tank) { continue }
    if next_replacement(outgoing, takeover, machines, id, timing) is none { return false }
  }

  true
}

fn is_due_swap(machine: Machine, machines: [Machine], tanks: [Tank], timing: Timing) -> Bool {
  claim result == rules.is_due_swap(machine, machines, tanks, timing)

  machine.has_done_min_run(timing) and is_replaceable(machine, :swap, machines, tanks, timing)
}

// Returns whether a machine is asked for, and a tank that depends on it has no replacement.
pub fn cannot_be_spared(
  machine: Machine,
  machines: [Machine],
  tanks: [Tank],
  timing: Timing,
) -> Bool {
  claim result == rules.cannot_be_spared(machine, machines, tanks, timing)

  machine.is_leaving() and not is_replaceable(machine, :handover, machines, tanks, timing)
}

// Starts replacements until one tank no longer depends on a machine, or has none left. A tank
// that's making up its duty with machines that keep tripping can need more than one.
fn start_replacements(
  edit machines: [Machine],
  outgoing: MachineId,
  takeover: Takeover,
  id: TankId,
  tank: Tank,
  timing: Timing,
) {
  require 0 <= outgoing < machines.size
  proved require machines[outgoing].phase is not :idle
  spec going = (old machines)[outgoing]
  claim rules.only_starts(old machines, machines)
  claim rules.starts_in_turn(old machines, machines, timing)
  claim every at, was in old machines {
    identical(machines[at], was)
      or (rules.depends_on(going, old machines, id, tank)
        and rules.can_replace(was, going, takeover, id, timing))
  }

  claim not rules.depends_on(going, machines, id, tank)
    or not rules.has_replacement(going, takeover, machines, id, timing)

  while depends_on(machines[outgoing], machines, id, tank) {
    decreases machines.count(machine => machine.phase is :idle)

    next = next_replacement(machines[outgoing], takeover, machines, id, timing) else break
    machines[next].start()
  }
}

// Starts replacements in each tank that depends on a machine.
fn begin_takeover(
  edit machines: [Machine],
  outgoing: MachineId,
  takeover: Takeover,
  tanks: [Tank],
  timing: Timing,
) {
  require 0 <= outgoing < machines.size
  proved require machines[outgoing].phase is not :idle
  spec going = (old machines)[outgoing]
  claim rules.only_starts(old machines, machines)
  claim rules.starts_in_turn(old machines, machines, timing)
  claim every at, was in old machines {
    identical(machines[at], was) or any id, tank in tanks {
      rules.depends_on(going, old machines, id, tank)
        and rules.can_replace(was, going, takeover, id, timing)
    }
  }

  claim every id, tank in tanks {
    not rules.depends_on(going, machines, id, tank)
      or not rules.has_replacement(going, takeover, machines, id, timing)
  }

  for id, tank in tanks {
    invariant every done in 0..id {
      not rules.depends_on(going, machines, done, tanks[done])
        or not rules.has_replacement(going, takeover, machines, done, timing)
    }

    proof rules.starts_add_to_duty(old machines, machines, tanks)
    spec before = machines
    start_replacements(edit machines, outgoing, takeover, id, tank, timing)
    proof rules.starts_add_to_duty(before, machines, tanks)
  }
}

// Begins a handover for each running machine that's asked for, unless it can't be spared.
fn begin_handovers(edit machines: [Machine], tanks: [Tank], timing: Timing) {
  claim rules.only_starts(old machines, machines)
  claim rules.starts_in_turn(old machines, machines, timing)
  claim every id, was in old machines {
    identical(machines[id], was) or rules.is_for_handover(was, old machines, tanks, timing)
  }

  claim every machine in machines { rules.is_in_hand(machine, machines, tanks, timing) }
  claim if rules.no_leaver_lingers(old machines, tanks) {
    rules.no_leaver_lingers(machines, tanks)
  } by {
    rules.starts_establish_nothing(old machines, machines, tanks)
  }

  for leaver in 0..machines.size {
    // A later handover undoes no earlier one.
    invariant every done in 0..leaver {
      rules.is_in_hand((old machines)[done], machines, tanks, timing)
    }

    // This saves the prover a long search.
    spec asked = (old machines)[leaver]
    prove if rules.is_leaving(asked) {
      identical(machines[leaver], asked)
    } else {
      not rules.is_leaving(machines[leaver])
    }

    if not machines[leaver].is_leaving() { continue }
    if cannot_be_spared(machines[leaver], machines, tanks, timing) { continue }

    spec before = machines
    begin_takeover(edit machines, leaver, :handover, tanks, timing)
    proof rules.starts_add_to_duty(old machines, before, tanks)

    // Each tank that still depends on it has run out of replacements.
    prove rules.is_in_hand(asked, machines, tanks, timing)
    prove every done in 0..leaver {
      rules.is_in_hand((old machines)[done], machines, tanks, timing)
    } by {
      rules.replacements_keep_in_hand((old machines)[done], before, machines, tanks, timing)
    }
  }
}

// Begins a swap for each machine that's due one.
fn begin_swaps(edit machines: [Machine], tanks: [Tank], timing: Timing) {
  claim rules.only_starts(old machines, machines)
  claim rules.starts_in_turn(old machines, machines, timing)
  claim every id, was in old machines {
    identical(machines[id], was) or rules.is_for_swap(was, old machines, timing)
  }

  claim every was in old machines {
    if rules.is_overdue(was, old machines, tanks, timing) {
      not rules.is_undisturbed(was, old machines, machines)
    }
  }

  claim if rules.no_leaver_lingers(old machines, tanks) { rules.no_leaver_lingers(machines, tanks) }

  claim every id, machine in machines {
    if rules.is_in_hand((old machines)[id], old machines, tanks, timing) {
      rules.is_in_hand(machine, machines, tanks, timing)
    }
  } by {
    rules.replacements_keep_in_hand(machine, old machines, machines, tanks, timing)
  }

  for worn in 0..machines.size {
    invariant every done in 0..worn {
      if rules.is_overdue((old machines)[done], old machines, tanks, timing) {
        not rules.is_undisturbed((old machines)[done], old machines, machines)
      }
    }

    // If no earlier swap has disturbed it, it's as due as it was.
    proof rules.only_neighbours_matter((old machines)[worn], old machines, machines, tanks, timing)
    if not is_due_swap(machines[worn], machines, tanks, timing) { continue }

    spec before = machines
    begin_takeover(edit machines, worn, :swap, tanks, timing)

    // No start is undone, so a swap that has been begun stays begun.
    prove every id, was in old machines {
      if identical(machines[id], was) { identical(before[id], was) }
    }

    proof rules.only_neighbours_matter((old machines)[worn], old machines, machines, tanks, timing)
  }
}

// ---- Stops ----

// Returns whether a machine shares a tank with one that's proving, and is trusted to come good.
fn has_replacement_proving(machine: Machine, machines: [Machine]) -> Bool {
  claim result == rules.has_replacement_proving(machine, machines)

  machines.any(
    other => other.phase is :proving
      and other.is_dependable()
      and machine.setup.is_neighbour_of(other.setup)
  )
}

// Returns whether the handover of a neighbour that's asked for may be counting on a working
// machine. If it stopped before the other tanks were ready, it would be wanted back at once.
fn is_held_for_handover(
  machine: Machine,
  machines: [Machine],
  tanks: [Tank],
  timing: Timing,
) -> Bool {
  claim result == rules.is_held_for_handover(machine, machines, tanks, timing)

  machine.phase is :working
    and machines.any(
      leaver => leaver.is_leaving()
        and leaver.setup.is_neighbour_of(machine.setup)
        and (has_replacement_proving(leaver, machines)
          or not cannot_be_spared(leaver, machines, tanks, timing))
    )
}

// Returns whether a more worn neighbour's swap may be counting on a working machine. If it stopped
// before the other replacements had proved themselves, that swap would have to begin again.
fn is_held_for_swap(machine: Machine, machines: [Machine]) -> Bool {
  claim result == rules.is_held_for_swap(machine, machines)

  machine.phase is :working
    and machines.any(
      worn => worn.phase is :working
        and worn.running_time > machine.running_time
        and worn.setup.is_neighbour_of(machine.setup)
        and has_replacement_proving(worn, machines)
    )
}

// Returns whether a machine is running, and isn't needed by its tanks, a swap or a handover.
fn is_spare(machine: Machine, machines: [Machine], tanks: [Tank], timing: Timing) -> Bool {
  claim result == rules.is_spare(machine, machines, tanks, timing)

  if not (machine.is_leaving() or machine.phase is :failing or machine.has_done_min_run(timing)) {
    return false
  }

  kind = machine.setup.kind
  own_share = if machine.is_established() { 1 } else { 0 }
  for id, tank in tanks {
    if not machine.serves(id, kind) { continue }
    if not tank.has_enough(kind, count_established(machines, id, kind) - own_share) { return false }
  }

  machine.is_leaving()
    or not (is_held_for_swap(machine, machines)
      or is_held_for_handover(machine, machines, tanks, timing))
}

// Stops the machines that are asked for and can be spared, in the order they're listed. One pass is
// enough, since no stop makes another machine easier to spare.
fn stop_leavers(edit machines: [Machine], tanks: [Tank], timing: Timing) {
  claim rules.only_safe_stops(old machines, machines, tanks)
  claim every id, was in old machines { identical(machines[id], was) or rules.is_leaving(was) }
  claim rules.no_leaver_lingers(machines, tanks)

  for id in 0..machines.size {
    if machines[id].is_leaving() and is_spare(machines[id], machines, tanks, timing) {
      machines[id].stop()
    }
  }
}

fn most_worn_spare(machines: [Machine], tanks: [Tank], timing: Timing) -> MachineId? {
  claim if result is some(id) {
    0 <= id < machines.size and is_spare(machines[id], machines, tanks, timing)
  }

  claim if result is none {
    every machine in machines { not rules.is_spare(machine, machines, tanks, timing) }
  }

  var worst: MachineId? = none
  for id, machine in machines {
    if worst is some(rival) and machine.running_time <= machines[rival].running_time { continue }
    if is_spare(machine, machines, tanks, timing) { worst = id }
  }

  worst
}

// Stops the machines that no tank depends on. It looks again after each one, since two machines may
// each be spare only while the other runs.
fn stop_spares(edit machines: [Machine], tanks: [Tank], timing: Timing) {
  proved require every machine in machines { rules.is_up_to_date(machine, timing) }
  proved require rules.no_leaver_lingers(machines, tanks)
  proved require every machine in machines { rules.is_in_hand(machine, machines, tanks, timing) }
  claim every machine in machines { rules.is_in_hand(machine, machines, tanks, timing) }
  claim rules.only_safe_stops(old machines, machines, tanks)
  claim every id, was in old machines {
    identical(machines[id], was) or (rules.may_stop(was, timing) and not rules.is_leaving(was))
  }

  claim every machine in machines { not rules.is_spare(machine, machines, tanks, timing) }

  while most_worn_spare(machines, tanks, timing) is some(spare) {
    decreases machines.count(machine => machine.phase is not :idle)
    invariant every machine in machines { rules.is_up_to_date(machine, timing) }
    invariant rules.no_leaver_lingers(machines, tanks)
    invariant every machine in machines { rules.is_in_hand(machine, machines, tanks, timing) }

    spec before = machines
    machines[spare].stop()
    proof rules.safe_stops_keep_cover(before, machines, tanks)
    prove every machine in before { rules.is_in_hand(machine, machines, tanks, timing) } by {
      rules.a_spare_keeps_in_hand(machine, spare, before, machines, tanks, timing)
    }
  }
}

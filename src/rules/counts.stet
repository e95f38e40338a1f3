// The ways of counting the machines of one kind that serve a tank.
//
//   Count           Who counts                        What it decides
//   working         Those known to deliver            Nothing. It's what a worse shortage is
//                                                     measured from, in a safeguard.
//   established     Working, but none that's on       Whether a machine may stop (`is_covered`).
//                   test or keeps tripping
//   possible_cover  Working or proving, but none      Whether a machine needs a replacement
//                   that keeps tripping               (`depends_on`).
//   dependable      Working, or proving unless it     Whether a tank is short, and so starts a
//                   failed last time                  standby (`is_served`) or calls the keeper.
//   within_reach    Dependable, or a trusted standby  Whether one that keeps tripping may start
//                                                     (`is_last_hope`).
//
// So established <= working <= dependable <= within_reach, and established <= possible_cover.
// Neither of dependable and possible_cover includes the other. A working machine that keeps
// tripping counts toward the duty and is no cover, and it's the other way round for one that's
// proving after a failure.
//
// The rota decides on counts from the middle of a step, which the step's claims can't see. So each
// of the last three has a `still_` form, worked out from the machines `before` and `after` the
// step. It leaves out what the step's own starts added, so it's never more than the count that the
// rota went by. Only the `was_` terms use those.

part of rules

pub spec fn working(machines: [Machine], tank: TankId, kind: Kind) -> Int {
  machines.count(machine => serves(machine, tank, kind) and machine.phase is :working)
}

// It's known to deliver, isn't on a test run, and doesn't keep tripping.
pub spec fn is_established(machine: Machine) -> Bool {
  machine.phase is :working and not machine.is_on_test and not keeps_tripping(machine)
}

pub spec fn established(machines: [Machine], tank: TankId, kind: Kind) -> Int {
  machines.count(machine => serves(machine, tank, kind) and is_established(machine))
}

// It's established, or will be if it proves itself and finishes any test run.
pub spec fn is_possible_cover(machine: Machine) -> Bool {
  machine.phase is :proving | :working and not keeps_tripping(machine)
}

pub spec fn possible_cover(machines: [Machine], tank: TankId, kind: Kind) -> Int {
  machines.count(machine => serves(machine, tank, kind) and is_possible_cover(machine))
}

// It's known to deliver, or it still has time to prove that it does and didn't fail last time.
pub spec fn is_dependable(machine: Machine) -> Bool {
  match machine.phase {
    :working => true
    :proving => not (machine.is_suspect or machine.has_tripped)
    :idle | :failing => false
  }
}

pub spec fn dependable(machines: [Machine], tank: TankId, kind: Kind) -> Int {
  machines.count(machine => serves(machine, tank, kind) and is_dependable(machine))
}

// It's idle with nothing against it, so a tank could depend on it as soon as it was started.
pub spec fn is_trusted_standby(machine: Machine) -> Bool {
  can_start(machine) and not (machine.is_suspect or machine.has_tripped or keeps_tripping(machine))
}

// How many a tank could depend on, if all of its trusted standbys were started.
pub spec fn within_reach(machines: [Machine], tank: TankId, kind: Kind) -> Int {
  machines.count(
    machine => serves(machine, tank, kind)
      and (is_dependable(machine) or is_trusted_standby(machine))
  )
}

// Whether this many machines are enough for a tank. With low oxygen, no number of aerators is.
pub spec fn has_enough(count: Int, tank: Tank, kind: Kind) -> Bool {
  match kind {
    :pump => count >= tank.setup.duty_pumps + if tank.oxygen is :low { 1 } else { 0 }
    :aerator => count >= tank.setup.duty_aerators and tank.oxygen is not :low
  }
}

// ---- Across a step ----

// Those that are possible cover `after` a step, and were already running `before` it.
pub spec fn still_cover(before: [Machine], after: [Machine], tank: TankId, kind: Kind) -> Int {
  range_list(0, min(before.size, after.size)).count(
    id => before[id].phase is not :idle
      and serves(after[id], tank, kind)
      and is_possible_cover(after[id])
  )
}

// Those that are dependable `after` a step, and were already running `before` it.
pub spec fn still_dependable(before: [Machine], after: [Machine], tank: TankId, kind: Kind) -> Int {
  range_list(0, min(before.size, after.size)).count(
    id => before[id].phase is not :idle
      and serves(after[id], tank, kind)
      and is_dependable(after[id])
  )
}

// Those that were trusted standbys `before` a step, or were running and are dependable `after` it.
pub spec fn still_within_reach(
  before: [Machine],
  after: [Machine],
  tank: TankId,
  kind: Kind,
) -> Int {
  range_list(0, min(before.size, after.size)).count(
    id => serves(after[id], tank, kind)
      and if before[id].phase is :idle {
        is_trusted_standby(before[id])
      } else {
        is_dependable(after[id])
      }
  )
}

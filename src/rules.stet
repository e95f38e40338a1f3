// The terms that the claims about the rota are stated in. They deliberately repeat some of the
// code, so that a slip there doesn't also change what's claimed. A term that mirrors a function has
// that function's name, as `is_spare` does, and the count `dependable` mirrors `count_dependable`.
//
// This file has the terms about a machine by itself, and the rest are in rules/:
//   counts     The ways of counting a tank's machines, and which decision uses each.
//   starts     Why a machine starts: a shortage, a swap, a handover or an exercise.
//   stops      When a machine is spare, and what a request is waiting for.
//   changes    What a report, or one stage of a step, may change.
//   lemmas     Facts that only the proofs need.

part rules/counts, rules/starts, rules/stops, rules/changes, rules/lemmas

import ./machine { Machine }
import ./rota { Takeover }
import ./setup { Kind, MachineSetup, TankId }
import ./tank { Tank }
import ./timing { Timing }

pub spec fn serves(machine: Machine, tank: TankId, kind: Kind) -> Bool {
  machine.setup.kind == kind and machine.setup.tanks.has(tank)
}

// They're of the same kind, and have a tank in common.
pub spec fn are_neighbours(a: MachineSetup, b: MachineSetup) -> Bool {
  a.kind == b.kind and any tank in a.tanks { b.tanks.has(tank) }
}

pub spec fn can_start(machine: Machine) -> Bool {
  machine.phase is :idle and machine.fault is :clear and machine.custody is :in_rota
}

pub spec fn is_rested_and_sound(machine: Machine, timing: Timing) -> Bool {
  can_start(machine)
    and not machine.is_suspect
    and not keeps_tripping(machine)
    and machine.since_switch >= timing.rest
}

pub spec fn is_last_resort(standby: Machine, timing: Timing) -> Bool {
  standby.is_suspect
    or keeps_tripping(standby)
    or (standby.has_tripped and standby.since_switch < timing.rest)
}

pub spec fn keeps_tripping(machine: Machine) -> Bool { machine.trips >= 3 }

pub spec fn has_just_started(machine: Machine) -> Bool {
  machine.phase is :proving
    and machine.since_switch == 0s
    and machine.meter.pending is none
    and machine.meter.reading is none
}

pub spec fn is_leaving(machine: Machine) -> Bool {
  machine.custody is :asked_for and machine.phase is not :idle
}

// A machine that has lost its flow or is asked for may be stopped at any time, and any other after
// `min_run`.
pub spec fn may_stop(machine: Machine, timing: Timing) -> Bool {
  machine.phase is :failing
    or is_leaving(machine)
    or (machine.phase is :working and machine.since_switch >= timing.min_run)
}

// A step has taken in its reports and the time, so a failing pump is suspect even if it was just
// mended, and no test run has gone on too long.
pub spec fn is_up_to_date(machine: Machine, timing: Timing) -> Bool {
  (machine.phase is not :failing or machine.is_suspect)
    and not (machine.is_on_test
      and machine.phase is :working
      and machine.since_switch >= timing.min_run)
}

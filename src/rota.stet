// Decides which machines run.

import ./machine { Machine }
import ./setup { Kind, MachineId, TankId, TankSetup }
import ./timing { Timing }

// Counts the machines that deliver to a tank, or still have time to prove that they do.
fn count_on_duty(machines: [Machine], tank: TankId, kind: Kind) -> Size {
  machines.count(machine => machine.serves(tank, kind) and machine.phase is :proving | :working)
}

// Counts the machines that are known to deliver to a tank.
fn count_working(machines: [Machine], tank: TankId, kind: Kind) -> Size {
  machines.count(machine => machine.serves(tank, kind) and machine.phase is :working)
}

fn is_standby(machine: Machine, tank: TankId, kind: Kind) -> Bool {
  machine.serves(tank, kind) and not machine.is_running() and not machine.has_fault()
}

// A suspect pump is still tried as a last resort, since whatever blocked it may have cleared.
fn starts_before(a: Machine, b: Machine) -> Bool {
  (a.is_suspect, a.running_time) < (b.is_suspect, b.running_time)
}

// Chooses the machine that a tank gets next. A tie goes to the one that's listed first.
fn next_standby(machines: [Machine], tank: TankId, kind: Kind) -> MachineId? {
  var best: MachineId? = none
  for id, machine in machines {
    if not is_standby(machine, tank, kind) { continue }
    if best is some(rival) and not starts_before(machine, machines[rival]) { continue }
    best = id
  }

  best
}

// Starts machines until each tank has enough, or has no standby left.
pub fn fill_shortages(edit machines: [Machine], tanks: [TankSetup], kind: Kind) {
  for id, tank in tanks {
    while count_on_duty(machines, id, kind) < tank.duty(kind) {
      standby = next_standby(machines, id, kind) else break
      machines[standby].start()
    }
  }
}

// Returns whether a machine is running, and every tank that it serves can do without it.
fn is_spare(machine: Machine, machines: [Machine], tanks: [TankSetup], timing: Timing) -> Bool {
  if not (machine.phase is :failing or machine.has_done_min_run(timing)) { return false }

  kind = machine.setup.kind
  own_share = if machine.phase is :working { 1 } else { 0 }
  for id, tank in tanks {
    if not machine.serves(id, kind) { continue }
    if count_working(machines, id, kind) - own_share < tank.duty(kind) { return false }
  }

  true
}

fn most_worn_spare(machines: [Machine], tanks: [TankSetup], timing: Timing) -> MachineId? {
  var worst: MachineId? = none
  for id, machine in machines {
    if worst is some(rival) and machine.running_time <= machines[rival].running_time { continue }
    if is_spare(machine, machines, tanks, timing) { worst = id }
  }

  worst
}

// Stops the machines that no tank depends on. It looks again after each one, since two machines may
// each be spare only while the other runs.
pub fn stop_spares(edit machines: [Machine], tanks: [TankSetup], timing: Timing) {
  while most_worn_spare(machines, tanks, timing) is some(spare) { machines[spare].stop() }
}

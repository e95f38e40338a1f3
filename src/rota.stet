// Decides which machines run.

import ./machine { Machine }
import ./setup { Kind, MachineId, TankId, TankSetup }

// Counts the machines that deliver to a tank, or still have time to prove that they do.
fn count_on_duty(machines: [Machine], tank: TankId, kind: Kind) -> Size {
  machines.count(machine => machine.serves(tank, kind) and machine.phase is :proving | :working)
}

fn is_standby(machine: Machine, tank: TankId, kind: Kind) -> Bool {
  machine.serves(tank, kind) and not machine.is_running() and not machine.has_fault()
}

// A suspect pump is still tried as a last resort, since whatever blocked it may have cleared.
fn starts_before(a: Machine, b: Machine) -> Bool {
  (a.is_suspect, a.running_time) < (b.is_suspect, b.running_time)
}

// Chooses the machine that a tank gets next. A tie goes to the one that's listed first.
fn next_standby(machines: [Machine], tank: TankId, kind: Kind) -> MachineId? {
  var best: MachineId? = none
  for id, machine in machines {
    if not is_standby(machine, tank, kind) { continue }
    if best is some(rival) and not starts_before(machine, machines[rival]) { continue }
    best = id
  }

  best
}

// Starts machines until each tank has enough, or has no standby left.
pub fn fill_shortages(edit machines: [Machine], tanks: [TankSetup], kind: Kind) {
  for id, tank in tanks {
    while count_on_duty(machines, id, kind) < tank.duty(kind) {
      standby = next_standby(machines, id, kind) else break
      machines[standby].start()
    }
  }
}

// Chooses which pumps and aerators serve a trout hatchery's tanks. The daemon that calls it keeps
// the sensors, the relays and the clock.

// A panic would abort the daemon.
must not panic

import ./src/keeper { Pager, Problem }
import ./src/machine { Machine }
import ./src/rota
import ./src/setup { BadSetup, Flow, MachineId, MachineSetup, Oxygen, TankId, TankSetup }
import ./src/tank { Tank }
import ./src/timing { Timing }

// What the daemon has to do. Each is given once, when something changes.
pub type Instruction =
  | start(MachineId)
  | stop(MachineId)
  | pause_feeding(TankId)
  | resume_feeding(TankId)
  | call_keeper(Problem)

// Why a report was refused. It changed nothing.
pub type BadReport = no_such_machine | no_such_tank | not_a_pump | impossible_oxygen

// All that the library knows of one hatchery.
pub type Hatchery {
  tanks: List<Tank>,
  machines: List<Machine>,
  timing: Timing,
  pager: Pager = Pager(),
  last_step: Duration? = none,
}

// Begins to look after a hatchery. The lists are copied.
export fn Hatchery.new(
  tanks: [TankSetup],
  machines: [MachineSetup],
  timing: Timing = Timing {},
) -> Hatchery fails BadSetup {
  setup.check(tanks, machines, timing)
  Hatchery {
    tanks: tanks.map(tank => Tank(tank, timing)),
    machines: machines.map(machine => Machine(machine, timing)),
    timing,
  }
}

// Returns how long a machine has run in its life, up to the last step, or none if there's no such
// machine. Save it now and then, for the next setup.
export fn Hatchery.running_time(self, machine: MachineId) -> Duration? {
  @machines.get(machine)?.running_time
}

// Reports what a pump's own meter reads now.
export fn Hatchery.report_flow(edit self, pump: MachineId, flow: Flow) fails BadReport {
  edit metered = @machines.get(pump) else fail :no_such_machine
  if metered.setup.kind is not :pump { fail :not_a_pump }
  metered.report_flow(flow)
}

// Reports what a tank's oxygen sensor reads now. If it can't be read, report nothing. A reading
// over 100 mg/L is refused, so a sensor that gives only those counts as silent.
export fn Hatchery.report_oxygen(edit self, tank: TankId, level: Oxygen) fails BadReport {
  edit measured = @tanks.get(tank) else fail :no_such_tank
  if level > setup.max_oxygen { fail :impossible_oxygen }
  measured.report_oxygen(level)
}

// Reports a fault, such as a tripped overload. The next step stops the machine, and it isn't used
// again until `clear_fault`.
export fn Hatchery.report_fault(edit self, machine: MachineId) fails BadReport {
  edit faulty = @machines.get(machine) else fail :no_such_machine
  faulty.report_fault()
}

// Reports that a machine has no fault now. It does nothing to one that had none, so it can be
// called at every poll.
export fn Hatchery.clear_fault(edit self, machine: MachineId) fails BadReport {
  edit sound = @machines.get(machine) else fail :no_such_machine
  sound.clear_fault()
}

// Reports that the keeper has seen to a pump that lost its flow, so that it takes its turn again.
export fn Hatchery.report_mended(edit self, pump: MachineId) fails BadReport {
  edit mended = @machines.get(pump) else fail :no_such_machine
  if mended.setup.kind is not :pump { fail :not_a_pump }
  mended.clear_suspicion()
}

// Reports that the keeper knows of a problem, so they aren't called about it again unless it ends
// and comes back. It does nothing if the problem is already over.
export fn Hatchery.acknowledge(edit self, problem: Problem) { @pager.acknowledge(problem) }

// Returns all that was wrong at the last step, whether or not it has been acknowledged.
export fn Hatchery.problems(self) -> List<Problem> { @pager.problems() }

// Decides what has to change, and assumes that the daemon does all of it, in order. Call it about
// once a second. `now` is the time on a monotonic clock, from any origin.
export fn Hatchery.step(edit self, now: Duration) -> List<Instruction> {
  elapsed = time_between(@last_step, now)
  @last_step = now

  was_running = @machines.map(machine => machine.is_running())
  old_oxygen = @tanks.map(tank => tank.oxygen)
  for edit tank in @tanks { tank.advance(elapsed, @timing) }
  for edit machine in @machines { machine.advance(elapsed, @timing) }
  rota.update(edit @machines, @tanks, @timing)

  var instructions = List<Instruction>()
  for id, machine in @machines {
    if machine.is_running() and not was_running[id] { instructions.push(:start(id)) }
  }

  for id, machine in @machines {
    if was_running[id] and not machine.is_running() { instructions.push(:stop(id)) }
  }

  for id, tank in @tanks {
    if tank.oxygen == old_oxygen[id] { continue }
    instructions.push(if tank.oxygen is :fine { :resume_feeding(id) } else { :pause_feeding(id) })
  }

  problems = keeper.find_problems(@tanks, @machines)
  for problem in @pager.advance(problems, elapsed, @timing.reminder) {
    instructions.push(:call_keeper(problem))
  }

  instructions
}

// If the clock is set back, that step takes no time. Refusing it would leave the fish unwatched
// until the clock caught up.
fn time_between(last_step: Duration?, now: Duration) -> Duration {
  if last_step is some(last) and last <= now { now - last } else { 0s }
}

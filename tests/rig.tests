// A hatchery whose sensors report at every step, for tests that follow it over time.

import /pumps { Hatchery, Instruction }
import /src/setup { Flow, MachineSetup, Oxygen, TankSetup }
import /src/timing { Timing }

// Instructions, each with the time of the step that gave it.
pub type History = List<(Duration, Instruction)>

pub data Rig {
  hatchery: Hatchery,
  // What each machine's meter reads, even while it's stopped. None is a silent meter.
  flows: List<Flow?>,
  // What each tank's sensor reads, in the same way.
  oxygen: List<Oxygen?>,
  // The time of the next step.
  now: Duration = 0s,
  refused_flows: Int = 0,
  refused_levels: Int = 0,
}

pub fn Rig.new(tanks: [TankSetup], machines: [MachineSetup], timing: Timing = Timing {}) -> Rig {
  Rig {
    hatchery: Hatchery(tanks, machines, timing),
    flows: machines.map(machine => if machine.kind is :pump { machine.min_flow } else { none }),
    oxygen: tanks.map(tank => some(tank.recovered_oxygen)),
  }
}

// Steps every `tick`, up to but not including `end`, and returns just the starts and stops.
pub fn Rig.run_until(edit self, end: Duration, tick: Duration = 1s) -> History {
  @history_until(end, tick).filter(((_, instruction)) => instruction is :start(_) | :stop(_))
}

// The same, with all of the instructions.
pub fn Rig.history_until(edit self, end: Duration, tick: Duration = 1s) -> History {
  var history = History()
  while @now < end {
    for pump, reading in @flows {
      flow = reading else continue
      @hatchery.report_flow(pump, flow) catch _ { @refused_flows += 1 }
    }

    for tank, reading in @oxygen {
      level = reading else continue
      @hatchery.report_oxygen(tank, level) catch _ { @refused_levels += 1 }
    }

    for instruction in @hatchery.step(@now) { history.push((@now, instruction)) }
    @now += tick
  }

  history
}

// Steps up to and including `last`, and returns every start, stop, release and call.
pub fn Rig.through(edit self, last: Duration) -> History {
  @history_until(last + 1s)
    .filter(((_, told)) => told is not :pause_feeding(_) | :resume_feeding(_))
}

// The same, leaving the step at `time` to come next.
pub fn Rig.until(edit self, time: Duration) -> History { @through(time - 1s) }

pub fn Rig.acknowledge_all(edit self) {
  for problem in @hatchery.problems() { @hatchery.acknowledge(problem) }
}

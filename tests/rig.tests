// A hatchery whose sensors report at every step, for tests that follow it over time.

import /pumps { Hatchery, Instruction }
import /src/setup { Flow, MachineSetup, TankSetup }
import /src/timing { Timing }

// Instructions, each with the time of the step that gave it.
pub type History = List<(Duration, Instruction)>

pub data Rig {
  hatchery: Hatchery,
  // What each machine's meter reads, even while it's stopped. None is a silent meter.
  flows: List<Flow?>,
  // The time of the next step.
  now: Duration = 0s,
}

pub fn Rig.new(tanks: [TankSetup], machines: [MachineSetup], timing: Timing = Timing {}) -> Rig {
  Rig {
    hatchery: Hatchery(tanks, machines, timing),
    flows: machines.map(machine => if machine.kind is :pump { machine.min_flow } else { none }),
  }
}

// Steps every `tick`, up to but not including `end`.
pub fn Rig.run_until(edit self, end: Duration, tick: Duration = 1s) -> History {
  var history = History()
  while @now < end {
    for pump, reading in @flows {
      if reading is some(flow) { @hatchery.report_flow(pump, flow) }
    }

    for instruction in @hatchery.step(@now) { history.push((@now, instruction)) }
    @now += tick
  }

  history
}

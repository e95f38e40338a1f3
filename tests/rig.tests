// A hatchery whose sensors report at every step, for tests that follow it over time.
//
// Each method that steps it is named for the instructions that it returns. One that ends in `until`
// leaves the step at that time to come next, and one that ends in `through` takes that step too.

import /pumps { Hatchery, Instruction }
import /src/keeper { Problem }
import /src/setup { Flow, MachineId, MachineSetup, Oxygen, TankSetup }
import /src/timing { Timing }

// Instructions, each with the time of the step that gave it.
pub type History = List<(Duration, Instruction)>

pub data Rig {
  hatchery: Hatchery,
  // What each machine's meter reads, even while it's stopped. None is a silent meter.
  flows: List<Flow?>,
  // What each tank's sensor reads, in the same way.
  oxygen: List<Oxygen?>,
  // Each of these machines gets a fault 20 s after each start, which clears `reset_time` later.
  tripping: List<MachineId> = [],
  reset_time: Duration = 5s,
  started_at: Map<MachineId, Duration> = Map(),
  // The time of the next step.
  now: Duration = 0s,
  refused_flows: Int = 0,
  refused_levels: Int = 0,
}

// Each pump reads just its `min_flow`, and each tank just its `recovered_oxygen`.
pub fn Rig.new(tanks: [TankSetup], machines: [MachineSetup], timing: Timing = Timing {}) -> Rig {
  Rig {
    hatchery: Hatchery(tanks, machines, timing),
    flows: machines.map(machine => if machine.kind is :pump { machine.min_flow } else { none }),
    oxygen: tanks.map(tank => some(tank.recovered_oxygen)),
  }
}

// The same, with readings that are well clear of the limits: 150 for each pump, and 9.00 for each
// tank.
pub fn Rig.healthy(
  tanks: [TankSetup],
  machines: [MachineSetup],
  timing: Timing = Timing {},
) -> Rig {
  var rig = Rig(tanks, machines, timing)
  for edit flow in rig.flows { flow = flow.map(_ => 150) }
  for edit level in rig.oxygen { level = 9.00 }
  rig
}

fn Rig.report_trips(edit self) {
  for id in @tripping {
    started_at = @started_at.get(id) else continue
    if @now == started_at + 20s { @hatchery.report_fault(id) }
    if @now == started_at + 20s + @reset_time { @hatchery.clear_fault(id) }
  }
}

fn Rig.report_readings(edit self) {
  for pump, reading in @flows {
    flow = reading else continue
    @hatchery.report_flow(pump, flow) catch _ { @refused_flows += 1 }
  }

  for tank, reading in @oxygen {
    level = reading else continue
    @hatchery.report_oxygen(tank, level) catch _ { @refused_levels += 1 }
  }
}

// Takes a step every `tick`.
pub fn Rig.all_until(edit self, end: Duration, tick: Duration = 1s) -> History {
  var history = History()
  while @now < end {
    @report_trips()
    @report_readings()
    for told in @hatchery.step(@now) {
      if told is :start(id) { @started_at[id] = @now }
      history.push((@now, told))
    }

    @now += tick
  }

  history
}

// Returns no instructions, for a stretch of time that a test only has to get through.
pub fn Rig.run_until(edit self, end: Duration) { _ = @all_until(end) }

// A switch is a start or a stop.
pub fn Rig.switches_until(edit self, end: Duration, tick: Duration = 1s) -> History {
  @all_until(end, tick).filter(((_, told)) => told is :start(_) | :stop(_))
}

pub fn Rig.calls_until(edit self, end: Duration) -> List<(Duration, Problem)> {
  @all_until(end).filter_map(((time, told)) => {
    if told is :call_keeper(problem) { some((time, problem)) } else { none }
  })
}

pub fn Rig.feeding_until(edit self, end: Duration) -> History {
  @all_until(end).filter(((_, told)) => is_about_feeding(told))
}

pub fn Rig.all_but_feeding_until(edit self, end: Duration) -> History {
  @all_until(end).filter(((_, told)) => not is_about_feeding(told))
}

pub fn Rig.all_but_feeding_through(edit self, last: Duration) -> History {
  @all_but_feeding_until(last + 1s)
}

fn is_about_feeding(told: Instruction) -> Bool { told is :pause_feeding(_) | :resume_feeding(_) }

// The times at which one instruction was given.
pub fn times_of(wanted: Instruction, history: History) -> List<Duration> {
  history.filter(((_, told)) => told == wanted).map(((time, _)) => time)
}

pub fn Rig.acknowledge_all(edit self) {
  for problem in @hatchery.problems() { @hatchery.acknowledge(problem) }
}

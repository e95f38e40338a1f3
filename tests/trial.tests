// A hatchery under the referee's eye. Whatever the daemon reports or is told, the referee sees too.

import /src/keeper { Problem }
import /src/setup { Flow, MachineId, MachineSetup, Oxygen, TankId, TankSetup }
import /src/timing { Timing }
import ./referee { Referee }
import ./rig { Rig }

pub data Trial { rig: Rig, referee: Referee }

pub fn Trial.new(tanks: [TankSetup], machines: [MachineSetup], timing: Timing) -> Trial {
  Trial { rig: Rig(tanks, machines, timing), referee: Referee(tanks, machines, timing) }
}

pub fn Trial.set_fault(edit self, id: MachineId, has_fault: Bool) {
  if has_fault { @rig.hatchery.report_fault(id) } else { @rig.hatchery.clear_fault(id) }
  @referee.see_fault_line(id, has_fault)
}

pub fn Trial.mend(edit self, id: MachineId) {
  @rig.hatchery.report_mended(id)
  @referee.see_mend(id)
}

pub fn Trial.acknowledge(edit self, problem: Problem) {
  @rig.hatchery.acknowledge(problem)
  @referee.see_acknowledgement(problem)
}

pub fn Trial.ask_for(edit self, id: MachineId) {
  @rig.hatchery.ask_for(id)
  @referee.machines[id].is_asked_for = true
}

pub fn Trial.give_back(edit self, id: MachineId) {
  @rig.hatchery.give_back(id)
  @referee.see_giving_back(id)
}

pub fn Trial.report_flow(edit self, id: MachineId, reading: Flow?) {
  flow = reading else return
  var is_refused = false
  @rig.hatchery.report_flow(id, flow) catch _ { is_refused = true }
  @referee.see_flow(id, flow, is_refused)
}

pub fn Trial.report_oxygen(edit self, id: TankId, reading: Oxygen?) {
  level = reading else return
  var is_refused = false
  @rig.hatchery.report_oxygen(id, level) catch _ { is_refused = true }
  @referee.see_oxygen(id, level, is_refused)
}

pub fn Trial.read_sensors(edit self) {
  for id in 0..@rig.flows.size { @report_flow(id, @rig.flows[id]) }
  for id in 0..@rig.oxygen.size { @report_oxygen(id, @rig.oxygen[id]) }
}

// Has the referee judge a step, and then moves the clock by `tick`.
pub fn Trial.step(edit self, tick: Duration) {
  @referee.judge(@rig.hatchery.step(@rig.now))
  for id, machine in @referee.machines {
    expect @rig.hatchery.running_time(id) == machine.worn
    expect @rig.hatchery.service_state(id) == machine.service_state()
  }

  expect Set.of(@rig.hatchery.problems()) == Set.of(@referee.last_calls.keys())
  @rig.now += tick
  @referee.wait(tick)
}

pub fn Trial.read_and_step(edit self, tick: Duration = 1s) {
  @read_sensors()
  @step(tick)
}

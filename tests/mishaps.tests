// Runs random hatcheries through random mishaps, under the referee's eye.

import random
import /src/samples { aerator, pump, tank }
import /src/setup { MachineSetup, Oxygen, TankSetup }
import /src/timing { Timing }
import ./referee { Referee }
import ./rig { Rig }

// Short times, so that a few hundred steps see many swaps.
const brisk = Timing {
  proving: 5s,
  steady_flow: 2s,
  flow_silence: 2s,
  oxygen_silence: 3s,
  oxygen_recovery: 6s,
  min_run: 7s,
  rest: 8s,
  swap_lead: 10s,
  reminder: 9s,
}

// Each tank gets the machines that its duty needs, and there are a few more. Any may be shared.
fn random_hatchery(edit rng: random.Rng) -> (List<TankSetup>, List<MachineSetup>) {
  tanks = List.filled_by(1 + rng.below(3), _ => tank(1 + rng.below(2), rng.below(2)))
  var machines = List<MachineSetup>()
  for id, setup in tanks {
    pumps = setup.duty_pumps + rng.below(3)
    for number in 0..pumps + setup.duty_aerators + rng.below(2) {
      var served = List<Int>()
      for other in 0..tanks.size {
        if other == id or rng.below(3) == 0 { served.push(other) }
      }

      worn = rng.below(30) * 1s
      machine = if number < pumps { pump(worn, served) } else { aerator(worn, served) }
      machines.push(MachineSetup { ..machine, is_running: rng.below(4) == 0 })
    }
  }

  (tanks, machines)
}

const flows: [Int?] = [none, 0, 99, 100, 100, 150]
const oxygen_levels: [Oxygen?] = [none, 5.99, 6.00, 7.00, 7.00, 9.00]

fn cause_mishap(edit rig: Rig, edit referee: Referee, edit rng: random.Rng) {
  id = rng.below(referee.machines.size)
  is_pump = referee.machines[id].setup.kind is :pump
  match rng.below(6) {
    0 => set_fault(edit rig, edit referee, id, rng.below(2) == 0)
    1 => if is_pump { rig.hatchery.report_mended(id) }
    2 => rig.oxygen[rng.below(referee.tanks.size)] = oxygen_levels[rng.below(oxygen_levels.size)]
    else => if is_pump { rig.flows[id] = flows[rng.below(flows.size)] }
  }
}

fn set_fault(edit rig: Rig, edit referee: Referee, id: Int, has_fault: Bool) {
  if has_fault { rig.hatchery.report_fault(id) } else { rig.hatchery.clear_fault(id) }
  referee.machines[id].has_fault = has_fault
}

fn take_step(edit rig: Rig, edit referee: Referee, tick: Duration) {
  for id, reading in rig.flows {
    if reading is some(flow) { referee.machines[id].flows.push((rig.now, flow)) }
  }

  for id, reading in rig.oxygen {
    if reading is some(level) { referee.tanks[id].last_oxygen = (rig.now, level) }
  }

  referee.judge(rig.history_until(rig.now + tick, tick).map(((_, instruction)) => instruction))
  for id, machine in referee.machines { expect rig.hatchery.running_time(id) == machine.worn }
  referee.wait(tick)
}

test "the rules hold through any mishaps, and all is well once they're put right" (seed: Int) {
  var rng = random.new(seed)
  (tanks, machines) = random_hatchery(edit rng)
  var rig = Rig(tanks, machines, brisk), referee = Referee(tanks, machines, brisk)
  calm = 1 + rng.below(8)
  for _ in 0..200 {
    if rng.below(calm) == 0 { cause_mishap(edit rig, edit referee, edit rng) }
    take_step(edit rig, edit referee, if rng.below(30) == 0 { 4s } else { 1s })
  }

  for edit level in rig.oxygen { level = 9.00 }
  for id, machine in machines {
    set_fault(edit rig, edit referee, id, false)
    if machine.kind is :pump { rig.flows[id] = 100 }
  }

  for _ in 0..20 { take_step(edit rig, edit referee, 1s) }
  expect referee.tanks.all(seen => seen.is_fed)

  // Pumps that were stopped for lack of flow wait for the keeper.
  for problem in rig.hatchery.problems() {
    expect problem is :no_flow(id) and not referee.machines[id].is_on
  }
}

test "a hatchery with nothing wrong doesn't keep switching machines" (seed: Int) {
  var rng = random.new(seed)
  (tanks, machines) = random_hatchery(edit rng)
  var rig = Rig(tanks, machines, Timing { ..brisk, swap_lead: 1h })
  _ = rig.run_until(30s)
  expect rig.history_until(2m) == []
}

test "swaps average no more than one start a machine in each swap_lead" (seed: Int) {
  var rng = random.new(seed)
  (tanks, machines) = random_hatchery(edit rng)
  var rig = Rig(tanks, machines, Timing { ..brisk, swap_lead: 100s })
  starts = rig.run_until(1000s, tick: 2s).count(((_, told)) => told is :start(_))
  expect starts <= machines.size * 10
}

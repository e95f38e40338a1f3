// How the daemon describes its hatchery. These types accept any numbers, and `check` says what's
// wrong with them, because a broken `where` would abort the daemon.

import ./timing { Timing }

// A tank's position in the list of tanks, counted from 0.
pub type TankId = Int

// A machine's position in the list of machines, counted from 0.
pub type MachineId = Int

// Litres a minute.
pub type Flow = Int

// Dissolved oxygen, in milligrams a litre.
pub type Oxygen = Decimal(2)

// Even under pure oxygen, open water holds only about 70 mg/L. More than this is a sensor's error
// code.
pub const max_oxygen: Oxygen = 100.00

pub type Kind = pump | aerator

pub data TankSetup {
  // How many pumps serve the tank when all is well. It needs at least one.
  duty_pumps: Int,
  // How many aerators do, which may be 0.
  duty_aerators: Int,
  // A reading below this is low. It has to be more than 0.
  low_oxygen: Oxygen,
  // Once it's low, readings have to come back up to this, which can't be less than `low_oxygen`.
  recovered_oxygen: Oxygen,
}

pub data MachineSetup {
  kind: Kind,
  // The tanks that it serves, all at once, whenever it runs.
  tanks: List<TankId>,
  // The least flow at which a pump is delivering, which has to be more than 0. An aerator ignores
  // it.
  min_flow: Flow = 0,
  // How long it has run in its life so far.
  running_time: Duration = 0s,
  // Whether it's running now, as it may be when the daemon restarts.
  is_running: Bool = false,
  // The greatest flow that a pump's meter can truly show, which can't be less than `min_flow`, or 0
  // for no limit. An aerator ignores it.
  max_flow: Flow = 0,
}

// What's wrong with a setup, and which tank or machine has the mistake.
pub type BadSetup =
  // It has no duty pump, or a negative number of aerators.
  | bad_duty(TankId)
  | bad_oxygen_levels(TankId)
  // Fewer machines serve it than its duty asks for.
  | too_few_machines(TankId)
  // It serves no tank, or one that doesn't exist.
  | bad_tank_list(MachineId)
  | bad_min_flow(MachineId)
  | negative_running_time(MachineId)
  | bad_timing
  | bad_max_flow(MachineId)

pub fn TankSetup.duty(self, kind: Kind) -> Int {
  match kind {
    :pump => @duty_pumps
    :aerator => @duty_aerators
  }
}

pub fn MachineSetup.serves(self, tank: TankId, kind: Kind) -> Bool {
  @kind == kind and @tanks.has(tank)
}

// Its meter can truly show this flow.
pub spec fn MachineSetup.can_show(self, flow: Flow) -> Bool { @max_flow == 0 or flow <= @max_flow }

pub fn MachineSetup.is_over_limit(self, flow: Flow) -> Bool { @max_flow != 0 and flow > @max_flow }

pub fn MachineSetup.is_neighbour_of(self, other: MachineSetup) -> Bool {
  @kind == other.kind and @tanks.any(tank => other.tanks.has(tank))
}

// All that the comments on the fields ask of a setup.
pub spec fn is_workable(tanks: [TankSetup], machines: [MachineSetup], timing: Timing) -> Bool {
  0s < timing.steady_flow < timing.proving <= timing.min_run
    and timing.flow_silence > 0s
    and timing.oxygen_silence > 0s
    and timing.oxygen_recovery > 0s
    and timing.rest > 0s
    and timing.swap_lead > 0s
    and timing.reminder > 0s
    and timing.trip_free_run > 0s
    and timing.left_out > 0s
    and timing.idle_before_exercise > 0s
    and every machine in machines {
      machine.tanks.size > 0
        and every tank in machine.tanks { 0 <= tank < tanks.size }
        and (machine.kind is :aerator or machine.min_flow > 0)
        and (machine.kind is :aerator or machine.can_show(machine.min_flow))
        and machine.running_time >= 0s
    }
    and every id, tank in tanks {
      1 <= tank.duty_pumps <= count_installed(machines, id, :pump)
        and 0 <= tank.duty_aerators <= count_installed(machines, id, :aerator)
        and 0.00 < tank.low_oxygen <= tank.recovered_oxygen <= 100.00
    }
}

spec fn count_installed(machines: [MachineSetup], tank: TankId, kind: Kind) -> Int {
  machines.count(machine => machine.kind == kind and machine.tanks.has(tank))
}

// Fails with the first mistake that it finds.
pub fn check(tanks: [TankSetup], machines: [MachineSetup], timing: Timing) fails BadSetup {
  claim succeeds == is_workable(tanks, machines, timing)

  if not timing.is_valid() { fail :bad_timing }

  for id, machine in machines {
    if machine.tanks.is_empty() or machine.tanks.any(tank => not 0 <= tank < tanks.size) {
      fail :bad_tank_list(id)
    }

    if machine.kind is :pump and machine.min_flow <= 0 { fail :bad_min_flow(id) }
    if machine.kind is :pump and machine.is_over_limit(machine.min_flow) { fail :bad_max_flow(id) }
    if machine.running_time < 0s { fail :negative_running_time(id) }
  }

  for id, tank in tanks {
    if tank.duty_pumps < 1 or tank.duty_aerators < 0 { fail :bad_duty(id) }
    if not 0.00 < tank.low_oxygen <= tank.recovered_oxygen <= max_oxygen {
      fail :bad_oxygen_levels(id)
    }

    for kind in Kind.all {
      installed = machines.count(machine => machine.serves(id, kind))
      if installed < tank.duty(kind) { fail :too_few_machines(id) }
    }
  }
}

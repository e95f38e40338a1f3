// Chooses which pumps and aerators serve a trout hatchery's tanks. The daemon that calls it keeps
// the sensors, the relays and the clock.

// A panic would abort the daemon.
must not panic

import ./src/setup { BadSetup, MachineSetup, TankSetup }

// All that the library knows of one hatchery.
pub type Hatchery { tanks: List<TankSetup>, machines: List<MachineSetup> }

// Begins to look after a hatchery. The lists are copied.
export fn Hatchery.new(tanks: [TankSetup], machines: [MachineSetup]) -> Hatchery fails BadSetup {
  setup.check(tanks, machines)
  Hatchery { tanks, machines }
}

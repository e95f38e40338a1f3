// Ordinary tanks and machines, for tests to start from.

import ./setup { MachineSetup, TankId, TankSetup }

pub fn tank(pumps: Int = 1, aerators: Int = 0) -> TankSetup {
  TankSetup { duty_pumps: pumps, duty_aerators: aerators, low_oxygen: 6.00, recovered_oxygen: 7.00 }
}

pub fn pump(worn: Duration = 0s, tanks: [TankId] = [0]) -> MachineSetup {
  MachineSetup { kind: :pump, tanks, min_flow: 100, running_time: worn }
}

pub fn aerator(worn: Duration = 0s, tanks: [TankId] = [0]) -> MachineSetup {
  MachineSetup { kind: :aerator, tanks, running_time: worn }
}

// The same machine, already running when the daemon starts.
pub fn running(machine: MachineSetup) -> MachineSetup {
  MachineSetup { ..machine, is_running: true }
}

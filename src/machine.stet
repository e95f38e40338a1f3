// One pump or aerator: whether it's running, and how worn it is.

import ./setup { MachineSetup, TankId, Kind }

pub type Machine {
  pub readonly setup: MachineSetup,
  pub readonly is_running: Bool,
  // How long it has run in its life.
  pub readonly running_time: Duration,
}

pub fn Machine.new(setup: MachineSetup) -> Machine {
  Machine { setup, is_running: setup.is_running, running_time: setup.running_time }
}

pub fn Machine.serves(self, tank: TankId, kind: Kind) -> Bool { @setup.serves(tank, kind) }

// Accounts for the time since the last step.
pub fn Machine.advance(edit self, elapsed: Duration) {
  if @is_running { @running_time += elapsed }
}

pub fn Machine.start(edit self) { @is_running = true }

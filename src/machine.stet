// One pump or aerator: whether it's running, and how worn it is.

import ./setup { MachineSetup, TankId, Kind }

// A fault is `clearing` from when the daemon clears it until a step finds the machine stopped. That
// way, one that comes and goes between two steps still stops the machine, whose relay has tripped.
type Fault = clear | reported | clearing

pub type Machine {
  pub readonly setup: MachineSetup,
  pub readonly is_running: Bool,
  // How long it has run in its life.
  pub readonly running_time: Duration,
  fault: Fault = :clear,
}

pub fn Machine.new(setup: MachineSetup) -> Machine {
  Machine { setup, is_running: setup.is_running, running_time: setup.running_time }
}

pub fn Machine.serves(self, tank: TankId, kind: Kind) -> Bool { @setup.serves(tank, kind) }

pub fn Machine.has_fault(self) -> Bool { @fault is not :clear }

pub fn Machine.report_fault(edit self) { @fault = :reported }

pub fn Machine.clear_fault(edit self) {
  if @fault is :reported { @fault = :clearing }
}

// Accounts for the time and the reports since the last step.
pub fn Machine.advance(edit self, elapsed: Duration) {
  if @is_running { @running_time += elapsed }
  if @fault is :clearing and not @is_running { @fault = :clear }
  if @has_fault() { @is_running = false }
}

pub fn Machine.start(edit self) { @is_running = true }

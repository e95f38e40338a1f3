// Judges a hatchery by the rules in NOTES.md. It sees only what the daemon sees, which is the
// reports and the instructions, and it calls none of the library's own logic.

import /pumps { Instruction }
import /src/keeper { Problem }
import /src/setup { Flow, Kind, MachineSetup, Oxygen, TankSetup }
import /src/timing { Timing }

pub data SeenMachine {
  setup: MachineSetup,
  is_on: Bool,
  worn: Duration,
  switched_at: Duration,
  has_fault: Bool = false,
  // Its readings since it was last started.
  flows: List<(Duration, Flow)> = [],
  was_proved_last_step: Bool = false,
  was_proved_since_start: Bool = false,
  has_ever_faltered: Bool = false,
}

pub data SeenTank { setup: TankSetup, is_fed: Bool = true, last_oxygen: (Duration, Oxygen)? = none }

pub data Referee {
  tanks: List<SeenTank>,
  machines: List<SeenMachine>,
  timing: Timing,
  now: Duration = 0s,
  last_calls: Map<Problem, Duration> = Map(),
}

pub fn Referee.new(tanks: [TankSetup], machines: [MachineSetup], timing: Timing) -> Referee {
  Referee {
    tanks: tanks.map(setup => SeenTank { setup }),
    machines: machines.map(setup => SeenMachine {
      setup,
      is_on: setup.is_running,
      worn: setup.running_time,
      switched_at: if setup.is_running { 0s } else { -24h },
    }),
    timing,
  }
}

pub fn Referee.wait(edit self, time: Duration) {
  @now += time
  for edit machine in @machines {
    if machine.is_on { machine.worn += time }
  }
}

// Carries out one step's instructions, and checks every rule.
pub fn Referee.judge(edit self, instructions: [Instruction]) {
  for id in 0..@machines.size {
    if @has_faltered(@machines[id]) { @machines[id].has_ever_faltered = true }
  }

  for instruction in instructions { @obey(instruction) }
  for instruction in instructions {
    if instruction is :start(id) { @check_turn(@machines[id]) }
  }

  for id, tank in @tanks { @check_tank(id, tank) }
  for id, machine in @machines {
    if machine.has_fault { expect not machine.is_on and @was_called(:fault(id)) }
    if @has_faltered(machine) { expect @was_called(:no_flow(id)) }
  }

  for id in 0..@machines.size {
    is_proved = @is_proved(@machines[id])
    edit machine = @machines[id]
    machine.was_proved_last_step = is_proved
    machine.was_proved_since_start = machine.is_on and (is_proved or machine.was_proved_since_start)
  }
}

fn Referee.obey(edit self, instruction: Instruction) {
  match instruction {
    :start(id) => {
      expect not @machines[id].is_on
      @machines[id] = SeenMachine { ..@machines[id], is_on: true, switched_at: @now, flows: [] }
    }
    :stop(id) => {
      expect @machines[id].is_on
      @machines[id] = SeenMachine { ..@machines[id], is_on: false, switched_at: @now }
      if not @machines[id].has_fault { @check_cover(@machines[id].setup) }
    }
    :pause_feeding(id) => @tanks[id].is_fed = false
    :resume_feeding(id) => @tanks[id].is_fed = true
    :call_keeper(problem) => @last_calls[problem] = @now
  }
}

fn Referee.check_cover(self, stopped: MachineSetup) {
  for tank in stopped.tanks {
    proved = @serving(tank, stopped.kind).count(machine => @is_proved(machine))
    expect proved >= @duty(tank, stopped.kind)
  }
}

// No machine that could have done the same job, and was rested and sound, had run less.
fn Referee.check_turn(self, started: SeenMachine) {
  for other in @machines {
    is_alike = other.setup.kind == started.setup.kind and other.setup.tanks == started.setup.tanks
    is_rested = not other.is_on and @now - other.switched_at >= @timing.rest
    if is_alike and is_rested and not other.has_fault and not other.has_ever_faltered {
      expect started.worn <= other.worn
    }
  }
}

fn Referee.check_tank(self, id: Int, tank: SeenTank) {
  is_silent = not (tank.last_oxygen is some((at, _)) and @now - at <= @timing.oxygen_silence)
  is_low = is_silent or (tank.last_oxygen is some((_, level)) and level < tank.setup.low_oxygen)
  if is_low {
    expect not tank.is_fed
    expect @was_called(if is_silent { :silent_oxygen_sensor(id) } else { :low_oxygen(id) })
    expect @serving(id, :aerator).all(machine => machine.is_on or machine.has_fault)
  }

  for kind in Kind.all {
    machines = @serving(id, kind)
    useful = machines.count(machine => machine.is_on and not @has_faltered(machine))
    if useful < @duty(id, kind) + (if is_low { 1 } else { 0 }) {
      expect machines.all(machine => machine.is_on or machine.has_fault)
    }

    if useful < @duty(id, kind) {
      expect @was_called(if kind is :pump { :short_of_pumps(id) } else { :short_of_aerators(id) })
    }
  }
}

fn Referee.serving(self, tank: Int, kind: Kind) -> List<SeenMachine> {
  @machines.filter(machine => machine.setup.kind == kind and machine.setup.tanks.has(tank))
}

fn Referee.duty(self, tank: Int, kind: Kind) -> Int {
  if kind is :pump { @tanks[tank].setup.duty_pumps } else { @tanks[tank].setup.duty_aerators }
}

fn Referee.was_called(self, problem: Problem) -> Bool {
  @last_calls.get(problem) is some(at) and @now - at < @timing.reminder
}

// Looks back from now, through good readings that aren't too far apart, for a long enough run. A
// pump that was proved only needs a good, fresh reading: a late step isn't a silent meter.
fn Referee.is_proved(self, machine: SeenMachine) -> Bool {
  if not machine.is_on or machine.has_fault { return false }
  if machine.setup.kind is :aerator { return @now - machine.switched_at >= @timing.proving }

  (newest, _) = machine.flows.last() else return false
  var later = @now
  for (at, flow) in reverse machine.flows {
    if flow < machine.setup.min_flow or later - at > @timing.flow_silence { return false }
    if machine.was_proved_last_step or newest - at >= @timing.steady_flow { return true }
    later = at
  }

  false
}

fn Referee.has_faltered(self, machine: SeenMachine) -> Bool {
  has_had_its_chance =
    machine.was_proved_since_start or @now - machine.switched_at >= @timing.proving
  machine.is_on and not machine.has_fault and has_had_its_chance and not @is_proved(machine)
}

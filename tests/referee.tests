// Judges a hatchery by the rules in NOTES.md. It sees only what the daemon sees, which is the
// reports and the instructions, and it calls none of the library's own logic.

import /pumps { Instruction, ServiceState }
import /src/keeper { Problem }
import /src/setup { Flow, Kind, MachineSetup, Oxygen, TankSetup }
import /src/timing { Timing }

pub data SeenMachine {
  setup: MachineSetup,
  is_on: Bool,
  worn: Duration,
  switched_at: Duration,
  has_fault: Bool = false,
  // A fault was reported since the last step, while it was on. That counts even if it has cleared.
  has_new_fault: Bool = false,
  // Its readings since the last step.
  new_flows: List<Flow> = [],
  // The lowest of each step's readings since it was last started.
  flows: List<(Duration, Flow)> = [],
  was_proved_last_step: Bool = false,
  was_proved_since_start: Bool = false,
  // It has faltered, and has neither proved its flow nor been mended since.
  is_suspect: Bool = false,
  // It has been reported mended since the last step.
  is_newly_mended: Bool = false,
  // A fault has stopped it, and it hasn't been proved since.
  has_tripped: Bool = false,
  // The times that a fault has stopped it, since it was last mended or had a long run.
  trips: Int = 0,
  // The keeper has asked for it, and hasn't given it back.
  is_asked_for: Bool = false,
  released_at: Duration? = none,
  // It's on its test run, or has been given back and is waiting for it.
  is_on_test: Bool = false,
}

pub fn SeenMachine.service_state(self) -> ServiceState {
  if @released_at is not none { return :out }
  if @is_asked_for { return :asked_for }
  if @is_on_test { :on_test } else { :in_service }
}

fn SeenMachine.is_standby(self) -> Bool { not (@is_on or @is_faulty() or @is_asked_for) }

fn SeenMachine.keeps_tripping(self) -> Bool { @trips >= 3 }

fn SeenMachine.is_faulty(self) -> Bool { @has_fault or @has_new_fault }

fn SeenMachine.is_like(self, other: SeenMachine) -> Bool {
  @setup.kind == other.setup.kind and @setup.tanks == other.setup.tanks
}

pub data SeenTank {
  setup: TankSetup,
  // It's none until the daemon has been told either way.
  is_fed: Bool? = none,
  // Its readings since the last step.
  new_levels: List<Oxygen> = [],
  // The lowest of each step's readings.
  levels: List<(Duration, Oxygen)> = [],
  // There has been a low reading since it was last fed.
  has_read_low: Bool = false,
  // When its sensor's last silence ended. It's none during one.
  heard_since: Duration? = none,
  // How many `levels` there were when the keeper last answered a call about its low oxygen.
  levels_when_answered: Int = 0,
  // How many of each kind counted toward its duty after the last step.
  pumps_last_step: Int = 0,
  aerators_last_step: Int = 0,
}

pub data Referee {
  tanks: List<SeenTank>,
  machines: List<SeenMachine>,
  timing: Timing,
  // The time that has passed, which isn't what the daemon's clock says if that was set back.
  now: Duration = 0s,
  // The problems that the last step should have found, each with the time of its last call.
  last_calls: Map<Problem, Duration> = Map(),
  acknowledged: Set<Problem> = Set(),
}

pub fn Referee.new(tanks: [TankSetup], machines: [MachineSetup], timing: Timing) -> Referee {
  Referee {
    tanks: tanks.map(setup => SeenTank { setup }),
    machines: machines.map(setup => SeenMachine {
      setup,
      is_on: setup.is_running,
      worn: setup.running_time,
      switched_at: if setup.is_running { 0s } else { -24h },
    }),
    timing,
  }
}

pub fn Referee.see_fault_line(edit self, id: Int, has_fault: Bool) {
  edit machine = @machines[id]
  machine.has_fault = has_fault
  if has_fault and machine.is_on { machine.has_new_fault = true }
}

// A reading over the meter's limit has to be refused, and is then as if it had never come.
pub fn Referee.see_flow(edit self, id: Int, flow: Flow, is_refused: Bool) {
  edit machine = @machines[id]
  expect is_refused == (0 < machine.setup.max_flow < flow)
  if not is_refused { machine.new_flows.push(flow) }
}

// So does a level that water can't hold.
pub fn Referee.see_oxygen(edit self, id: Int, level: Oxygen, is_refused: Bool) {
  expect is_refused == (level < 0.00 or level > 100.00)
  if not is_refused { @tanks[id].new_levels.push(level) }
}

pub fn Referee.see_mend(edit self, id: Int) {
  @machines[id] = SeenMachine {
    ..@machines[id],
    is_suspect: false,
    is_newly_mended: true,
    trips: 0,
  }
}

pub fn Referee.see_giving_back(edit self, id: Int) {
  @machines[id].is_asked_for = false
  if @machines[id].released_at.take() is none { return }
  @see_mend(id)
  @machines[id].is_on_test = true
}

pub fn Referee.see_acknowledgement(edit self, problem: Problem) {
  if not @last_calls.has(problem) or @acknowledged.has(problem) { return }
  @acknowledged.add(problem)
  if problem is :low_oxygen(id) { @tanks[id].levels_when_answered = @tanks[id].levels.size }
}

// The daemon's clock has moved by `tick`. If that's backward, no time has passed.
pub fn Referee.wait(edit self, tick: Duration) {
  time = max(tick, 0s)
  @now += time
  for edit machine in @machines {
    if machine.is_on { machine.worn += time }
  }
}

// Carries out one step's instructions, and checks every rule.
pub fn Referee.judge(edit self, instructions: [Instruction]) {
  @begin_step()
  before = copy self
  for instruction in instructions { @obey(instruction) }
  @check_instructions(instructions, before)
  @check_nothing_is_left_undone(before)
  @check_calls(instructions)
  @end_step()
}

// Works out what the reports and the time have changed, before any instruction is carried out.
fn Referee.begin_step(edit self) {
  @date_readings()

  // This comes before any test run ends, since one that the last step left going puts it off.
  if @next_exercise() is some(id) { @machines[id].is_on_test = true }
  for id in 0..@machines.size { @update_record(id) }
}

// Notes what a running machine's flow, and the length of its run, have earned it.
fn Referee.update_record(edit self, id: Int) {
  (has_faltered, is_proved) = (@has_faltered(@machines[id]), @is_proved(@machines[id]))
  edit machine = @machines[id]
  if not machine.is_on { return }

  run = @now - machine.switched_at
  if run >= @timing.trip_free_run { machine.trips = 0 }
  if run >= @timing.min_run { machine.is_on_test = false }
  if has_faltered { machine.is_suspect = true }
  if is_proved { (machine.is_suspect, machine.has_tripped) = (false, false) }
}

// The instructions come in order, the right tanks are fed, and each start and stop has a reason.
fn Referee.check_instructions(self, instructions: [Instruction], before: Referee) {
  expect instructions.map(place_in_order).is_sorted()
  expect @tanks.map(tank => tank.is_fed) == before.tanks.map(tank => some(before.should_feed(tank)))

  choosing = before.when_standbys_are_chosen(instructions)
  for instruction in instructions {
    if instruction is :start(id) and not @machines[id].is_on_test { @check_start(id, choosing) }
    if instruction is :stop(id) and not @machines[id].is_faulty() { @check_stop(id, before) }
  }
}

// No start or stop that was due is missing.
fn Referee.check_nothing_is_left_undone(self, before: Referee) {
  for machine in @machines {
    expect not (machine.is_on and machine.is_faulty())
    expect not @is_spare(machine)
    @check_service(machine)
    if @is_overdue(machine) { expect @has_switched_near(machine, before) }
  }

  for id in 0..@tanks.size { @check_tank(id) }
}

// Keeps what the next step is compared with, and forgets what was only news to this one.
fn Referee.end_step(edit self) {
  for id in 0..@tanks.size {
    @tanks[id].pumps_last_step = @count_dependable(id, :pump)
    @tanks[id].aerators_last_step = @count_dependable(id, :aerator)
  }

  for id in 0..@machines.size {
    is_proved = @is_proved(@machines[id])
    edit machine = @machines[id]
    machine.has_new_fault = false
    machine.is_newly_mended = false
    machine.was_proved_last_step = is_proved
    machine.was_proved_since_start = machine.is_on and (is_proved or machine.was_proved_since_start)
  }
}

// The machine whose exercise this step has to begin, if there is one.
fn Referee.next_exercise(self) -> Int? {
  if @machines.any(machine => machine.is_on and machine.is_on_test) { return none }

  var due = List<(Duration, Int)>()
  for id, machine in @machines {
    if not machine.is_standby() or machine.keeps_tripping() or machine.is_on_test { continue }
    idle_since = max(machine.switched_at, 0s)
    if @now - idle_since >= @timing.idle_before_exercise { due.push((idle_since, id)) }
  }

  (_, first) = try due.min()
  first
}

// By then, each tank's oxygen is known, the test runs have begun, and the machines that were asked
// for have stopped.
fn Referee.when_standbys_are_chosen(self, instructions: [Instruction]) -> Referee {
  var then = copy self
  for told in instructions {
    if told is :pause_feeding(_) | :resume_feeding(_) { then.obey(told) }
    if told is :start(id) and @machines[id].is_on_test { then.obey(told) }
    if told is :stop(id) and @machines[id].is_asked_for { then.obey(told) }
  }

  then
}

fn Referee.date_readings(edit self) {
  for edit machine in @machines {
    if machine.new_flows.min() is some(lowest) { machine.flows.push((@now, lowest)) }
    machine.new_flows.clear()
  }

  for edit tank in @tanks {
    if tank.new_levels.min() is some(lowest) { tank.levels.push((@now, lowest)) }
    if tank.new_levels.any(level => level < tank.setup.low_oxygen) { tank.has_read_low = true }
    tank.new_levels.clear()
  }

  for id in 0..@tanks.size {
    is_silent = @oxygen(@tanks[id]) is none
    @tanks[id].heard_since = if is_silent { none } else { some(@tanks[id].heard_since else @now) }
  }
}

fn Referee.obey(edit self, instruction: Instruction) {
  match instruction {
    :start(id) => {
      expect @machines[id].is_standby()
      @machines[id] = SeenMachine { ..@machines[id], is_on: true, switched_at: @now, flows: [] }
    }
    :stop(id) => {
      expect @machines[id].is_on
      @machines[id] = SeenMachine {
        ..@machines[id],
        is_on: false,
        switched_at: @now,
        is_on_test: false,
      }

      if @machines[id].is_faulty() {
        @machines[id].has_tripped = true
        @machines[id].trips += 1
      }
    }
    :pause_feeding(id) => expect replace(edit @tanks[id].is_fed, false) != false
    :resume_feeding(id) => {
      expect replace(edit @tanks[id].is_fed, true) != true
      @tanks[id].has_read_low = false
    }
    :call_keeper(_) => {}
    :release(id) => {
      expect @machines[id].service_state() is :asked_for and not @machines[id].is_on
      @machines[id].released_at = @now
    }
  }
}

// Starts come before stops, so that the water isn't interrupted.
table place_in_order(instruction: Instruction) -> Int {
  :start(_)                               => 0
  :stop(_)                                => 1
  :release(_)                             => 2
  :pause_feeding(_) or :resume_feeding(_) => 3
  :call_keeper(_)                         => 4
}

// It was started for a shortage, a swap or a handover, and it was the first in line among its like.
fn Referee.check_start(self, id: Int, before: Referee) {
  started = before.machines[id]
  kind = started.setup.kind
  expect started.setup.tanks.any(
    tank => before.count_dependable(tank, kind) < @wanted(tank, kind)
      or before.serving(tank, kind).any(
        worn => @can_replace_in_swap(started, worn)
          and before.dependents(worn).has(tank)
          and @could_swap(worn, before)
      )
      or (@can_replace_in_handover(started)
        and before.serving(tank, kind)
          .any(asked => asked.is_asked_for and before.dependents(asked).has(tank)))
  )

  if started.keeps_tripping() {
    expect started.setup.tanks.any(
      tank => before.count_dependable(tank, kind) + before.count_trusted_standbys(tank, kind)
        < @wanted(tank, kind)
    )
  }

  for other_id, other in @machines {
    is_idle = not other.is_on and not before.machines[other_id].is_on
    if other.is_like(started) and is_idle and other.is_standby() {
      expect @place_in_line(started, id) < @place_in_line(other, other_id)
    }
  }
}

// Each tank that depended on it had a standby to replace it, or has just gained some other cover.
fn Referee.could_swap(self, worn: SeenMachine, before: Referee) -> Bool {
  kind = worn.setup.kind
  before.has_done_min_run(worn)
    and before.dependents(worn).all(
      tank => before.serving(tank, kind).any(standby => @can_replace_in_swap(standby, worn))
        or @serving(tank, kind).any(other => @may_cover(other) and other.switched_at == @now)
    )
}

// Its tanks can do without it. If it was sound and wasn't asked for, it had done its run, and was
// the most worn that had.
fn Referee.check_stop(self, id: Int, before: Referee) {
  stopped = before.machines[id]
  kind = stopped.setup.kind
  for tank in stopped.setup.tanks { expect @count_established(tank, kind) >= @wanted(tank, kind) }

  // It didn't take the place of one that was asked for, unless it was too, and is listed first.
  for other_id, other in @machines {
    if other.is_asked_for and other.is_on and other.is_like(stopped) and @is_established(stopped) {
      expect stopped.is_asked_for and id < other_id
    }
  }

  if @has_faltered(stopped) or stopped.is_asked_for { return }

  expect @has_done_min_run(stopped) and not @is_held_for_handover(stopped)
  for other in @machines {
    if @could_stop_instead(other, stopped) { expect other.worn <= stopped.worn }
  }
}

// Of two like machines that have done their run, a tank can spare either, unless it counts `other`
// as cover and not `stopped`.
fn Referee.could_stop_instead(self, other: SeenMachine, stopped: SeenMachine) -> Bool {
  is_better_cover = stopped.keeps_tripping() and not other.keeps_tripping()
  other.is_like(stopped)
    and @has_done_min_run(other)
    and (not is_better_cover or @is_covered(other))
}

fn Referee.is_covered(self, machine: SeenMachine) -> Bool {
  kind = machine.setup.kind
  own_share = if @is_established(machine) { 1 } else { 0 }
  machine.setup.tanks.all(tank => @count_established(tank, kind) - own_share >= @wanted(tank, kind))
}

fn Referee.is_spare(self, machine: SeenMachine) -> Bool {
  may_stop = (machine.is_on and machine.is_asked_for)
    or @has_faltered(machine)
    or (@has_done_min_run(machine)
      and not @is_held_for_swap(machine)
      and not @is_held_for_handover(machine))

  may_stop and @is_covered(machine)
}

// A more worn neighbour is waiting for a machine that has a clean record to prove itself.
fn Referee.is_held_for_swap(self, machine: SeenMachine) -> Bool {
  kind = machine.setup.kind
  machine.setup.tanks
    .flat_map(tank => @serving(tank, kind))
    .any(
      worn => @is_proved(worn)
        and worn.worn > machine.worn
        and worn.setup.tanks.any(tank => @count_dependable(tank, kind) > @count_proved(tank, kind))
    )
}

// A neighbour that's asked for has a replacement proving, or is on its way out anyway.
fn Referee.is_held_for_handover(self, machine: SeenMachine) -> Bool {
  kind = machine.setup.kind
  @machines.any(
    asked => asked.is_asked_for
      and asked.is_on
      and asked.setup.kind == kind
      and asked.setup.tanks.any(tank => machine.setup.tanks.has(tank))
      and (not @cannot_be_spared(asked)
        or asked.setup.tanks.any(tank => @count_dependable(tank, kind) > @count_proved(tank, kind)))
  )
}

// The tanks that would have fewer machines than they want without this running one.
fn Referee.dependents(self, machine: SeenMachine) -> List<Int> {
  if not machine.is_on { return [] }
  kind = machine.setup.kind
  own_share = if @may_cover(machine) { 1 } else { 0 }
  machine.setup.tanks.filter(tank => @count_cover(tank, kind) - own_share < @wanted(tank, kind))
}

fn Referee.can_replace_in_handover(self, standby: SeenMachine) -> Bool {
  standby.is_standby() and @readiness(standby) is not :last_resort
}

fn Referee.cannot_be_spared(self, machine: SeenMachine) -> Bool {
  machine.is_asked_for
    and @dependents(machine).any(
      tank => not @serving(tank, machine.setup.kind)
        .any(standby => @can_replace_in_handover(standby))
    )
}

// No test is kept waiting, and no request stalls in silence.
fn Referee.check_service(self, machine: SeenMachine) {
  expect not (machine.is_on_test and machine.is_standby())
  if machine.service_state() is not :asked_for or @cannot_be_spared(machine) { return }

  expect machine.is_on and @dependents(machine).is_empty()
  expect machine.setup.tanks
    .flat_map(tank => @serving(tank, machine.setup.kind))
    .any(other => @may_cover(other) and not @is_established(other))
}

// Some tanks still depend on it, though each has a standby that could take over.
fn Referee.is_overdue(self, worn: SeenMachine) -> Bool {
  kind = worn.setup.kind
  dependents = @dependents(worn)
  @has_done_min_run(worn)
    and not dependents.is_empty()
    and dependents.all(
      tank => @serving(tank, kind).any(standby => @can_replace_in_swap(standby, worn))
    )
}

// This step started or stopped a machine of its kind in one of its tanks, so a swap may wait a
// step.
fn Referee.has_switched_near(self, machine: SeenMachine, before: Referee) -> Bool {
  kind = machine.setup.kind
  machine.setup.tanks.any(
    tank => @serving(tank, kind).map(other => other.is_on)
      != before.serving(tank, kind).map(other => other.is_on)
  )
}

fn Referee.can_replace_in_swap(self, standby: SeenMachine, worn: SeenMachine) -> Bool {
  standby.is_standby()
    and @readiness(standby) is :rested
    and worn.worn - standby.worn >= @timing.swap_lead
}

// Standbys start in this order.
type Readiness = rested | unrested | last_resort

fn Referee.readiness(self, standby: SeenMachine) -> Readiness {
  if standby.is_suspect or standby.keeps_tripping() { return :last_resort }
  if @now - standby.switched_at >= @timing.rest { return :rested }
  if standby.has_tripped { :last_resort } else { :unrested }
}

// The standby with the lowest starts first.
fn Referee.place_in_line(self, standby: SeenMachine, id: Int) -> (Int, Duration, Int) {
  (Int(@readiness(standby)), standby.worn, id)
}

fn Referee.has_done_min_run(self, machine: SeenMachine) -> Bool {
  @is_proved(machine) and @now - machine.switched_at >= @timing.min_run
}

fn Referee.check_tank(self, id: Int) {
  for kind in Kind.all {
    if @count_dependable(id, kind) < @wanted(id, kind) {
      expect @serving(id, kind).all(machine => not machine.is_standby())
    }
  }
}

// The keeper gets one call about each problem that's new or due a reminder, and no other.
fn Referee.check_calls(edit self, instructions: [Instruction]) {
  problems = @find_problems()
  continuing = problems.filter(problem => not @is_new_again(problem))
  @last_calls.retain((problem, _) => continuing.has(problem))
  @acknowledged.retain(problem => continuing.has(problem))
  due = problems.filter(problem => not @acknowledged.has(problem) and not @was_called(problem))
  expect instructions.filter(told => told is :call_keeper(_))
    == due.map(problem => Instruction.call_keeper(problem))

  for problem in due { @last_calls[problem] = @now }
}

// What the keeper was last told, or answered, no longer covers it.
fn Referee.is_new_again(self, problem: Problem) -> Bool {
  match problem {
    :low_oxygen(id) => @acknowledged.has(problem) and @has_fallen_further(@tanks[id])
    :short_of_pumps(id) => @count_dependable(id, :pump) < @tanks[id].pumps_last_step
    :short_of_aerators(id) => @count_dependable(id, :aerator) < @tanks[id].aerators_last_step
    :no_flow(id) => @machines[id].is_newly_mended
    else => false
  }
}

// It reads low, and 1.00 under some reading since the keeper answered, or the last one before.
fn Referee.has_fallen_further(self, tank: SeenTank) -> Bool {
  level = @oxygen(tank) else return false
  level < tank.setup.low_oxygen
    and tank.levels[tank.levels_when_answered - 1..].any(((_, earlier)) => earlier - level >= 1.00)
}

fn Referee.find_problems(self) -> List<Problem> {
  var problems = List<Problem>()
  for id, tank in @tanks {
    if tank.has_read_low { problems.push(:low_oxygen(id)) }
    if @oxygen(tank) is none { problems.push(:silent_oxygen_sensor(id)) }
    if @is_still_unfed(tank) { problems.push(:still_unfed(id)) }
    if @count_dependable(id, :pump) < @duty(id, :pump) { problems.push(:short_of_pumps(id)) }
    if @count_dependable(id, :aerator) < @duty(id, :aerator) {
      problems.push(:short_of_aerators(id))
    }
  }

  for id, machine in @machines {
    if machine.released_at is some(at) {
      if @now - at >= @timing.left_out { problems.push(:left_out(id)) }
      continue
    }

    if machine.is_suspect { problems.push(:no_flow(id)) }
    if machine.is_faulty() { problems.push(:fault(id)) }
    if machine.keeps_tripping() { problems.push(:keeps_tripping(id)) }
    if @cannot_be_spared(machine) { problems.push(:cannot_be_spared(id)) }
  }

  problems
}

fn Referee.is_still_unfed(self, tank: SeenTank) -> Bool {
  tank.is_fed == false
    and not tank.has_read_low
    and tank.heard_since is some(since)
    and @now - since >= @timing.oxygen_recovery + @timing.oxygen_silence
}

fn Referee.count_proved(self, tank: Int, kind: Kind) -> Int {
  @serving(tank, kind).count(machine => @is_proved(machine))
}

fn Referee.is_established(self, machine: SeenMachine) -> Bool {
  @is_proved(machine) and not machine.is_on_test and not machine.keeps_tripping()
}

fn Referee.count_established(self, tank: Int, kind: Kind) -> Int {
  @serving(tank, kind).count(machine => @is_established(machine))
}

fn Referee.may_cover(self, machine: SeenMachine) -> Bool {
  @is_useful(machine) and not machine.keeps_tripping()
}

fn Referee.count_cover(self, tank: Int, kind: Kind) -> Int {
  @serving(tank, kind).count(machine => @may_cover(machine))
}

// One that failed last time counts only once it's proved.
fn Referee.count_dependable(self, tank: Int, kind: Kind) -> Int {
  @serving(tank, kind)
    .count(machine => @is_useful(machine) and not machine.is_suspect and not machine.has_tripped)
}

fn Referee.count_trusted_standbys(self, tank: Int, kind: Kind) -> Int {
  @serving(tank, kind).count(
    machine => machine.is_standby()
      and not machine.keeps_tripping()
      and not (machine.is_suspect or machine.has_tripped)
  )
}

fn Referee.is_useful(self, machine: SeenMachine) -> Bool {
  machine.is_on and not machine.is_faulty() and not @has_faltered(machine)
}

fn Referee.serving(self, tank: Int, kind: Kind) -> List<SeenMachine> {
  @machines.filter(machine => machine.setup.kind == kind and machine.setup.tanks.has(tank))
}

fn Referee.duty(self, tank: Int, kind: Kind) -> Int {
  if kind is :pump { @tanks[tank].setup.duty_pumps } else { @tanks[tank].setup.duty_aerators }
}

// While feeding is paused, a tank wants one more pump, and more aerators than there are.
fn Referee.wanted(self, tank: Int, kind: Kind) -> Int {
  if @tanks[tank].is_fed == true { return @duty(tank, kind) }
  if kind is :pump { @duty(tank, kind) + 1 } else { @machines.size + 1 }
}

// Returns none if the sensor is silent.
fn Referee.oxygen(self, tank: SeenTank) -> Oxygen? {
  (at, level) = try tank.levels.last()
  if @now - at <= @timing.oxygen_silence { level } else { none }
}

// After a pause, it looks back through unbroken readings at the recovered level for a long enough
// run.
fn Referee.should_feed(self, tank: SeenTank) -> Bool {
  if tank.is_fed != false {
    return @oxygen(tank) is some(level) and level >= tank.setup.low_oxygen
  }

  (newest, _) = tank.levels.last() else return false
  var later = @now
  for (at, level) in reverse tank.levels {
    if level < tank.setup.recovered_oxygen or later - at > @timing.oxygen_silence { return false }
    if newest - at >= @timing.oxygen_recovery { return true }
    later = at
  }

  false
}

fn Referee.was_called(self, problem: Problem) -> Bool {
  @last_calls.get(problem) is some(at) and @now - at < @timing.reminder
}

// Looks back from now, through good readings that aren't too far apart, for a long enough run. A
// pump that was proved only needs a good, fresh reading: a late step isn't a silent meter.
fn Referee.is_proved(self, machine: SeenMachine) -> Bool {
  if not machine.is_on or machine.is_faulty() { return false }
  if machine.setup.kind is :aerator { return @now - machine.switched_at >= @timing.proving }

  (newest, _) = machine.flows.last() else return false
  var later = @now
  for (at, flow) in reverse machine.flows {
    if flow < machine.setup.min_flow or later - at > @timing.flow_silence { return false }
    if machine.was_proved_last_step or newest - at >= @timing.steady_flow { return true }
    later = at
  }

  false
}

fn Referee.has_faltered(self, machine: SeenMachine) -> Bool {
  has_had_its_chance =
    machine.was_proved_since_start or @now - machine.switched_at >= @timing.proving
  machine.is_on and not machine.is_faulty() and has_had_its_chance and not @is_proved(machine)
}

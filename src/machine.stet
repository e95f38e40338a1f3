// One pump or aerator: whether it's running, whether it delivers, and how worn it is.

import ./sensor { Sensor }
import ./setup { Flow, Kind, MachineSetup, TankId }
import ./timing { Timing }

pub type Phase =
  | idle
  // It has been started, and hasn't yet shown that it delivers.
  | proving
  | working
  // It's a running pump that didn't prove its flow in time, or has lost it since.
  | failing

// A fault is `clearing` from when the daemon clears it until a step finds the machine stopped. That
// way, one that comes and goes between two steps still stops the machine, whose relay has tripped.
pub type Fault = clear | reported | clearing

// Whose a machine is. One that the keeper has asked for is theirs once a step leaves it stopped.
pub type Custody = in_rota | asked_for | out

// A machine keeps tripping once a fault has stopped it this many times.
const many_trips = 3

pub type Machine {
  pub readonly setup: MachineSetup,
  pub readonly phase: Phase,
  // How long it has run in its life.
  pub readonly running_time: Duration,
  // The time since it was last started or stopped.
  pub readonly since_switch: Duration,
  // While it's idle, the time since it was stopped, or since the first step if it hasn't run.
  pub readonly idle_for: Duration = 0s,
  // Whether it has been failing, and has neither proved its flow nor been mended since.
  pub readonly is_suspect: Bool = false,
  // Whether a fault has stopped it, and it hasn't proved itself since.
  pub readonly has_tripped: Bool = false,
  // How often a fault has stopped it since it was mended, or ran for `trip_free_run`. More than
  // `many_trips` would change nothing, so the count stops there.
  pub readonly trips: Int = 0,
  // Only a running pump's meter is read.
  pub readonly meter: Sensor,
  pub readonly fault: Fault = :clear,
  pub readonly custody: Custody = :in_rota,
  // While it's out, the time since it was released.
  pub readonly out_for: Duration = 0s,
  // Whether it has been given back or chosen for an exercise, and its test run hasn't ended. It may
  // not have begun, either.
  pub readonly is_on_test: Bool = false,
}
  claim @meter.good_level == @setup.min_flow
  // A pump counts as working only while its meter shows enough flow.
  claim if @setup.kind is :pump and @phase is :working {
    @meter.reading is some(flow) and flow >= @setup.min_flow
  }
  claim if @custody is :out { @phase is :idle and not @is_on_test }
  // A test run never starts a machine that keeps tripping.
  claim if @is_on_test { @trips < 3 }

// A machine that's found running is taken to have just started, and an idle one to be rested.
pub fn Machine.new(setup: MachineSetup, timing: Timing) -> Machine {
  Machine {
    setup,
    phase: if setup.is_running { :proving } else { :idle },
    running_time: setup.running_time,
    since_switch: if setup.is_running { 0s } else { timing.rest },
    meter: Sensor(setup.min_flow, timing.flow_silence),
  }
}

pub fn Machine.serves(self, tank: TankId, kind: Kind) -> Bool { @setup.serves(tank, kind) }

pub fn Machine.is_running(self) -> Bool {
  claim result == (@phase is :proving | :working | :failing)

  @phase is not :idle
}

pub fn Machine.has_fault(self) -> Bool {
  claim result == (@fault is :reported | :clearing)

  @fault is not :clear
}

pub fn Machine.can_start(self) -> Bool {
  not @is_running() and not @has_fault() and @custody is :in_rota
}

// Returns whether it's asked for, and still running.
pub fn Machine.is_leaving(self) -> Bool { @custody is :asked_for and @is_running() }

// A machine that has just been started is trusted to come good, unless it failed last time.
pub fn Machine.is_dependable(self) -> Bool {
  @phase is :working or (@phase is :proving and not @is_suspect and not @has_tripped)
}

// Returns whether it's established, or will be if it proves itself and finishes any test run. One
// that keeps tripping is no cover for another, however well it's running now.
pub fn Machine.is_possible_cover(self) -> Bool {
  @phase is :proving | :working and not @keeps_tripping()
}

// Returns whether another machine may be stopped on its account.
pub fn Machine.is_established(self) -> Bool {
  @is_possible_cover() and @phase is :working and not @is_on_test
}

pub fn Machine.keeps_tripping(self) -> Bool { @trips >= many_trips }

pub fn Machine.is_rested(self, timing: Timing) -> Bool {
  @phase is :idle and @since_switch >= timing.rest
}

pub fn Machine.has_done_min_run(self, timing: Timing) -> Bool {
  @phase is :working and @since_switch >= timing.min_run
}

// Returns whether its test run has begun, and hasn't ended.
pub fn Machine.is_running_test(self) -> Bool { @is_on_test and @is_running() }

// One that keeps tripping is started only for a short tank, and one that has been given back gets
// its test anyway.
pub fn Machine.is_due_exercise(self, timing: Timing) -> Bool {
  @can_start()
    and not @keeps_tripping()
    and not @is_on_test
    and @idle_for >= timing.idle_before_exercise
}

pub fn Machine.report_flow(edit self, flow: Flow) { @meter.report(flow) }

pub fn Machine.report_fault(edit self) { @fault = :reported }

pub fn Machine.clear_fault(edit self) {
  if @fault is :reported { @fault = :clearing }
}

pub fn Machine.report_mended(edit self) { (@is_suspect, @trips) = (false, 0) }

pub fn Machine.ask_for(edit self) {
  if @custody is :in_rota { @custody = :asked_for }
}

pub spec fn Machine.is_release_of(self, before: Machine) -> Bool {
  before.phase is :idle
    and identical(self, Machine { ..before, custody: :out, out_for: 0s, is_on_test: false })
}

// Returns whether it has just become the keeper's.
pub fn Machine.release_if_stopped(edit self) -> Bool {
  if @custody is not :asked_for or @is_running() { return false }
  (@custody, @out_for, @is_on_test) = (:out, 0s, false)
  true
}

pub fn Machine.give_back(edit self) {
  proved require if @custody is :out { @trips == 0 }

  if @custody is :out { @is_on_test = true }
  @custody = :in_rota
}

pub spec fn Machine.is_put_on_test(self, before: Machine) -> Bool {
  identical(self, Machine { ..before, is_on_test: true })
}

// Gives it the test run that follows a giving back, but no mend.
pub fn Machine.put_on_test(edit self) {
  proved require @custody is :in_rota and not @keeps_tripping()

  @is_on_test = true
}

// Its count of trips `elapsed` later. A long run wipes the count, even if a fault then ends the
// run.
pub spec fn Machine.trips_after(self, elapsed: Duration, timing: Timing) -> Int {
  if @phase is :idle { return @trips }
  so_far = if @since_switch + elapsed >= timing.trip_free_run { 0 } else { @trips }
  if @fault is :clear or so_far >= 3 { so_far } else { so_far + 1 }
}

// The phase that a running machine has earned, `elapsed` later, if its meter is then `meter`.
pub spec fn Machine.earned_phase(self, meter: Sensor, elapsed: Duration, timing: Timing) -> Phase {
  is_time_up = @since_switch + elapsed >= timing.proving
  match (@setup.kind, @phase) {
    (:aerator, _) => if is_time_up { :working } else { :proving }
    (:pump, :working) => if meter.reading is some(flow) and flow >= @setup.min_flow {
      :working
    } else {
      :failing
    }
    (:pump, _) if meter.good_for is some(span) and span >= timing.steady_flow => :working
    (:pump, :proving) if not is_time_up => :proving
    (:pump, _) => :failing
  }
}

// An aerator has no flow to lose, and counts as working only after the proving time.
pub spec fn Machine.is_judged_by_time(self, timing: Timing) -> Bool {
  not @is_suspect
    and @phase is not :failing
    and (@phase is not :working or @since_switch >= timing.proving)
}

// It's what the time and the reports make of `was`, before the rota starts or stops anything. Only
// a fault stops it, and a fault ends only when it has been cleared.
pub spec fn Machine.follows(self, was: Machine, elapsed: Duration, timing: Timing) -> Bool {
  is_test_unfinished = was.phase is :idle or (@is_running() and @since_switch < timing.min_run)
  @setup == was.setup
    and @meter.patience == was.meter.patience
    and @custody == was.custody
    and @is_running() == (was.is_running() and was.fault is :clear)
    and @fault == (if was.fault is :clearing and not was.is_running() { :clear } else { was.fault })
    and @running_time == was.running_time + (if was.is_running() { elapsed } else { 0s })
    and @since_switch
      == (if @is_running() == was.is_running() { was.since_switch + elapsed } else { 0s })
    and @idle_for == (if was.is_running() { 0s } else { was.idle_for + elapsed })
    and @out_for == (if was.custody is :out { was.out_for + elapsed } else { was.out_for })
    and @has_tripped
      == ((was.is_running() and not @is_running()) or (was.has_tripped and @phase is not :working))
    and @trips == was.trips_after(elapsed, timing)
    and @is_on_test == (was.is_on_test and is_test_unfinished)
    and if @is_running() {
      @meter.follows(was.meter, elapsed)
        and @phase == was.earned_phase(@meter, elapsed, timing)
        and @is_suspect == (@phase is :failing or (@phase is :proving and was.is_suspect))
    } else {
      @meter == was.meter and @is_suspect == was.is_suspect
    }
}

// Accounts for the time and the reports since the last step.
pub fn Machine.advance(edit self, elapsed: Duration, timing: Timing) {
  proved require elapsed >= 0s
  proved require if @setup.kind is :aerator { @is_judged_by_time(timing) }
  claim if @setup.kind is :aerator { @is_judged_by_time(timing) }
  claim @follows(old self, elapsed, timing)

  @since_switch += elapsed
  @idle_for = if @is_running() { 0s } else { @idle_for + elapsed }
  if not @is_running() {
    if @fault is :clearing { @fault = :clear }
    if @custody is :out { @out_for += elapsed }
    return
  }

  @running_time += elapsed
  if @since_switch >= timing.trip_free_run { @trips = 0 }
  if @since_switch >= timing.min_run { @is_on_test = false }
  if @has_fault() {
    @stop()
    @has_tripped = true
    if not @keeps_tripping() { @trips += 1 }
    return
  }

  // It takes a run of good readings to prove a pump, since the surge as it starts could give one.
  // But a single bad reading undoes the proof.
  @meter.advance(elapsed)
  is_delivering = match (@setup.kind, @phase) {
    (:aerator, _) => @since_switch >= timing.proving
    (:pump, :working) => @meter.reaches(@setup.min_flow)
    (:pump, _) => @meter.has_been_good_for(timing.steady_flow)
  }

  if is_delivering {
    (@phase, @is_suspect, @has_tripped) = (:working, false, false)
  } else if @phase is not :proving or @since_switch >= timing.proving {
    (@phase, @is_suspect) = (:failing, true)
  }
}

pub fn Machine.start(edit self) {
  proved require @custody is :in_rota
  claim @meter.pending is none and @meter.reading is none

  (@phase, @since_switch) = (:proving, 0s)
  @meter.forget()  // What it read before the start proves nothing.
}

pub fn Machine.stop(edit self) { (@phase, @since_switch, @is_on_test) = (:idle, 0s, false) }

// Chooses which pumps and aerators serve a trout hatchery's tanks. The daemon that calls it keeps
// the sensors, the relays and the clock.

// A panic would abort the daemon.
must not panic

import ./src/keeper { Pager, Problem }
import ./src/machine { Machine }
import ./src/rota
import ./src/rules
import ./src/setup { BadSetup, Flow, Kind, MachineId, MachineSetup, Oxygen, TankId, TankSetup }
import ./src/tank { OxygenState, Tank }
import ./src/timing { Timing }

// What the daemon has to do. Each is given once, when something changes.
pub type Instruction =
  | start(MachineId)
  | stop(MachineId)
  | pause_feeding(TankId)
  | resume_feeding(TankId)
  | call_keeper(Problem)
  // The machine that was asked for is stopped, and is the keeper's until it's given back. They
  // still have to isolate its motor.
  | release(MachineId)

// The tank or machine that it names is one of so many.
spec fn Instruction.is_in_range(self, tanks: Int, machines: Int) -> Bool {
  match self {
    :start(id) | :stop(id) | :release(id) => 0 <= id < machines
    :pause_feeding(id) | :resume_feeding(id) => 0 <= id < tanks
    :call_keeper(problem) => match problem {
      :low_oxygen(id) | :silent_oxygen_sensor(id) | :still_unfed(id) => 0 <= id < tanks
      :short_of_pumps(id) | :short_of_aerators(id) => 0 <= id < tanks
      :no_flow(id) | :fault(id) | :keeps_tripping(id) => 0 <= id < machines
      :cannot_be_spared(id) | :left_out(id) => 0 <= id < machines
    }
  }
}

pub type ServiceState =
  | in_service
  // It's never started, but it hasn't been released, and may still be running.
  | asked_for
  | out
  // It has been given back, and is on its test run or waiting for it, or it's being exercised.
  | on_test

// Why a report was refused. It changed nothing.
pub type BadReport =
  | no_such_machine
  | no_such_tank
  | not_a_pump
  | impossible_oxygen
  | impossible_flow

// All that the library knows of one hatchery.
pub type Hatchery {
  tanks: List<Tank>,
  machines: List<Machine>,
  timing: Timing,
  pager: Pager,
  last_step: Duration? = none,
}
  claim @pager.baselines.size == @tanks.size
  claim every id, baseline in @pager.baselines {
    every kind: Kind {
      baseline.headcount.get(kind) >= rules.working(@machines, id, kind)
    }
  }
  claim every tank in @tanks { tank.sensor.patience == @timing.oxygen_silence }
  claim every machine in @machines { machine.meter.patience == @timing.flow_silence }
  claim every machine in @machines {
    if machine.setup.kind is :aerator { machine.is_judged_by_time(@timing) }
  }
  // Whatever a pump is judged by, its meter could truly have shown.
  claim every machine in @machines {
    (machine.meter.pending is not some(flow) or machine.setup.can_show(flow))
      and (machine.meter.reading is not some(flow) or machine.setup.can_show(flow))
  }
  // No acknowledgement hushes low oxygen that has fallen by a further 1.00 mg/L.
  claim every id, baseline in @pager.baselines {
    if @pager.last_call(:low_oxygen(id)) is some(:acknowledged) {
      baseline.peak is not none and not baseline.is_far_above(@tanks[id])
    }
  }
  // Until the keeper answers, the peak is the latest reading, so that's what they answer for.
  claim every id, baseline in @pager.baselines {
    reading = @tanks[id].sensor.reading
    if @pager.last_call(:low_oxygen(id)) is some(:unanswered(_)) {
      baseline.peak is not none and (reading is none or reading == baseline.peak)
    }
  }
  // So there's always a reading to measure a fall from, even if the sensor has gone silent.
  claim every id, baseline in @pager.baselines {
    baseline.peak is not none or not @tanks[id].has_read_low
  }
  // No call about a fault outlasts a release, so one that's still there afterward is a new problem.
  claim every id, machine in @machines {
    if machine.custody is :out { @pager.last_call(:fault(id)) is none }
  }
  // Once a call has lapsed, nothing stops the next step from making it again.
  claim every method except [step] {
    every problem: Problem {
      (old @pager).last_call(problem) != some(:lapsed) or @pager.last_call(problem) == some(:lapsed)
    }
  }
  // No other call loses a fault or a low reading before a step has acted on it.
  claim every method except [step, clear_fault] {
    every id, was in old @machines {
      if was.fault is :reported { id < @machines.size and @machines[id].fault is :reported }
    }
  }
  claim every method except [step] {
    every id, was in old @tanks {
      if was.sensor.pending is some(level) {
        id < @tanks.size and @tanks[id].sensor.pending is some(lowest) and lowest <= level
      }
    }
  }
  // Only a step changes what's running or being fed, since only a step can tell the daemon.
  claim every method except [step] {
    @machines.map(machine => machine.phase) == (old @machines).map(machine => machine.phase)
      and @tanks.map(tank => tank.oxygen) == (old @tanks).map(tank => tank.oxygen)
  }
  // Only a step moves the time on.
  claim every method except [step] {
    @last_step == old @last_step
      and @machines.map(machine => (machine.running_time, machine.since_switch, machine.out_for))
        == (old @machines).map(
          machine => (machine.running_time, machine.since_switch, machine.out_for)
        )
      and @machines.map(machine => machine.idle_for)
        == (old @machines).map(machine => machine.idle_for)
  }
  // Between steps, each thing that the library knows is changed only by the call that reports it.
  claim every method except [step] { @pager.baselines == old @pager.baselines }
  claim every method except [step, report_oxygen] { identical(@tanks, old @tanks) }
  claim every method except [step, report_flow] {
    @machines.map(machine => machine.meter) == (old @machines).map(machine => machine.meter)
  }
  claim every method except [step, report_fault, clear_fault] {
    @machines.map(machine => machine.fault) == (old @machines).map(machine => machine.fault)
  }
  claim every method except [step, report_mended, give_back] {
    @machines.map(machine => (machine.is_suspect, machine.trips))
      == (old @machines).map(machine => (machine.is_suspect, machine.trips))
  }
  claim every method except [step] {
    @machines.map(machine => machine.has_tripped)
      == (old @machines).map(machine => machine.has_tripped)
  }
  claim every method except [step, ask_for, give_back] {
    @machines.map(machine => machine.custody) == (old @machines).map(machine => machine.custody)
  }
  claim every method except [step, give_back] {
    @machines.map(machine => machine.is_on_test)
      == (old @machines).map(machine => machine.is_on_test)
  }
  claim every method except [step, acknowledge, report_mended, give_back] {
    identical(@pager, old @pager)
  }
  // No call changes the hatchery's description, which the other claims are stated in terms of.
  claim every method {
    @timing == old @timing
      and @tanks.map(tank => tank.setup) == (old @tanks).map(tank => tank.setup)
      and @machines.map(machine => machine.setup) == (old @machines).map(machine => machine.setup)
  }

// Begins to look after a hatchery. The lists are copied.
export fn Hatchery.new(
  tanks: [TankSetup],
  machines: [MachineSetup],
  timing: Timing = Timing {},
) -> Hatchery fails BadSetup {
  claim succeeds == setup.is_workable(tanks, machines, timing)
  claim if succeeds {
    result.timing == timing
      and result.tanks.map(tank => tank.setup) == tanks
      and result.machines.map(machine => machine.setup) == machines
      and every id, machine in result.machines {
        machine.is_running() == machines[id].is_running
          and machine.running_time == machines[id].running_time
          and machine.phase is :idle | :proving
          and machine.since_switch == (if machine.is_running() { 0s } else { timing.rest })
          and machine.idle_for == 0s
          and machine.fault is :clear
          and not machine.is_suspect
          and not machine.has_tripped
          and machine.trips == 0
          and machine.custody is :in_rota
          and not machine.is_on_test
          and machine.meter.pending is none
          and machine.meter.reading is none
      }
      and every tank in result.tanks {
        tank.oxygen is :unknown
          and not tank.has_read_low
          and tank.sensor.pending is none
          and tank.sensor.reading is none
      }
      and every baseline in result.pager.baselines { baseline.peak is none }
      and result.last_step is none
      and every problem: Problem { result.pager.last_call(problem) is none }
  }

  setup.check(tanks, machines, timing)
  Hatchery {
    tanks: tanks.map(tank => Tank(tank, timing)),
    machines: machines.map(machine => Machine(machine, timing)),
    timing,
    pager: Pager(tanks.size),
  }
}

// Returns how long a machine has run in its life, up to the last step, or none if there's no such
// machine. Save it now and then, for the next setup.
export fn Hatchery.running_time(self, machine: MachineId) -> Duration? {
  claim result
    == if 0 <= machine < @machines.size { some(@machines[machine].running_time) } else { none }

  @machines.get(machine)?.running_time
}

// Reports what a pump's own meter reads now. A reading over its `max_flow` is refused, so a meter
// that gives only those counts as silent.
export fn Hatchery.report_flow(edit self, pump: MachineId, flow: Flow) fails BadReport {
  claim succeeds
    == (0 <= pump < @machines.size
      and @machines[pump].setup.kind is :pump
      and @machines[pump].setup.can_show(flow))

  claim if fails { identical(self, old self) }
  claim rules.changes_only(pump, old @machines, @machines)
  claim if succeeds {
    @machines[pump].meter.has_noted(flow, (old @machines)[pump].meter)
  }

  edit metered = @machines.get(pump) else fail :no_such_machine
  if metered.setup.kind is not :pump { fail :not_a_pump }
  if metered.setup.is_over_limit(flow) { fail :impossible_flow }
  metered.report_flow(flow)
}

// Reports what a tank's oxygen sensor reads now. If it can't be read, report nothing. A reading
// under 0 or over 100 mg/L is refused, so a sensor that gives only those counts as silent.
export fn Hatchery.report_oxygen(edit self, tank: TankId, level: Oxygen) fails BadReport {
  claim succeeds == (0 <= tank < @tanks.size and 0.00 <= level <= 100.00)
  claim if fails { identical(self, old self) }
  claim rules.changes_only(tank, old @tanks, @tanks)
  claim if succeeds {
    was = (old @tanks)[tank]
    @tanks[tank].sensor.has_noted(level.units, was.sensor)
      and @tanks[tank].has_read_low == was.has_read_low
      and @tanks[tank].heard_for == was.heard_for
  }

  edit measured = @tanks.get(tank) else fail :no_such_tank
  if not 0.00 <= level <= setup.max_oxygen { fail :impossible_oxygen }
  measured.report_oxygen(level)
}

// Reports a fault, such as a tripped overload. The next step stops the machine, and it isn't used
// again until `clear_fault`.
export fn Hatchery.report_fault(edit self, machine: MachineId) fails BadReport {
  claim succeeds == (0 <= machine < @machines.size)
  claim if fails { identical(self, old self) }
  claim rules.changes_only(machine, old @machines, @machines)
  claim if succeeds { @machines[machine].fault is :reported }

  edit faulty = @machines.get(machine) else fail :no_such_machine
  faulty.report_fault()
}

// Reports that a machine has no fault now. It does nothing to one that had none, so it can be
// called at every poll.
export fn Hatchery.clear_fault(edit self, machine: MachineId) fails BadReport {
  claim succeeds == (0 <= machine < @machines.size)
  claim if fails { identical(self, old self) }
  claim rules.changes_only(machine, old @machines, @machines)
  claim if succeeds {
    @machines[machine].fault
      == if (old @machines)[machine].fault is :clear { :clear } else { :clearing }
  }

  edit sound = @machines.get(machine) else fail :no_such_machine
  sound.clear_fault()
}

// Reports that the keeper has seen to a machine that lost its flow or tripped, so that it takes its
// turn again, and its count of trips returns to 0. If the next step still finds that a pump has no
// flow, that's a new problem.
export fn Hatchery.report_mended(edit self, machine: MachineId) fails BadReport {
  claim succeeds == (0 <= machine < @machines.size)
  claim if fails { identical(self, old self) }
  claim rules.changes_only(machine, old @machines, @machines)
  claim if succeeds {
    not @machines[machine].is_suspect and @machines[machine].trips == 0
  }

  // Nothing that was said before the mend lets the next step keep quiet about the pump's flow.
  claim if succeeds {
    @pager.last_call(:no_flow(machine))
      == if (old @pager).last_call(:no_flow(machine)) is none { none } else { some(:lapsed) }
  }

  claim every other: Problem {
    other == :no_flow(machine) or @pager.last_call(other) == (old @pager).last_call(other)
  }

  edit mended = @machines.get(machine) else fail :no_such_machine
  mended.report_mended()
  @pager.lapse_after_mend(machine)
}

// Asks for a machine, so that the keeper can service it. It's never started again until
// `give_back`. If it's running, it's replaced, and stopped once its tanks can spare it. The first
// step that leaves it stopped releases it. Asking twice changes nothing.
export fn Hatchery.ask_for(edit self, machine: MachineId) fails BadReport {
  claim succeeds == (0 <= machine < @machines.size)
  claim if fails { identical(self, old self) }
  claim rules.changes_only(machine, old @machines, @machines)
  claim if succeeds {
    @machines[machine].custody
      == if (old @machines)[machine].custody is :out { :out } else { :asked_for }
  }

  edit wanted = @machines.get(machine) else fail :no_such_machine
  wanted.ask_for()
}

// Gives back a machine that's out, which counts as reporting it mended. The first step at which it
// has no fault starts it for a test run. If it's asked for but not yet out, this only withdraws the
// request. It does nothing to any other.
export fn Hatchery.give_back(edit self, machine: MachineId) fails BadReport {
  spec was_out = 0 <= machine < old @machines.size and (old @machines)[machine].custody is :out
  claim succeeds == (0 <= machine < @machines.size)
  claim if fails { identical(self, old self) }
  claim rules.changes_only(machine, old @machines, @machines)
  claim if succeeds {
    was = (old @machines)[machine]
    given = @machines[machine]
    given.custody is :in_rota
      and (given.is_on_test, given.is_suspect, given.trips)
        == if was_out { (true, false, 0) } else { (was.is_on_test, was.is_suspect, was.trips) }
  }

  claim every problem: Problem {
    call = (old @pager).last_call(problem)
    @pager.last_call(problem)
      == if was_out and problem == :no_flow(machine) and call is not none {
        some(:lapsed)
      } else {
        call
      }
  }

  state = @service_state(machine) else fail :no_such_machine
  if state is :out { @report_mended(machine) }
  @machines[machine].give_back()
}

// Returns how far a machine's service has got, or none if there's no such machine.
export fn Hatchery.service_state(self, machine: MachineId) -> ServiceState? {
  claim (result is not none) == (0 <= machine < @machines.size)
  claim if result is some(state) {
    (state is :out) == (@machines[machine].custody is :out)
      and (state is :asked_for) == (@machines[machine].custody is :asked_for)
      and (state is :on_test)
        == (@machines[machine].custody is :in_rota and @machines[machine].is_on_test)
  }

  found = try @machines.get(machine)
  match found.custody {
    :in_rota => if found.is_on_test { :on_test } else { :in_service }
    :asked_for => :asked_for
    :out => :out
  }
}

// Reports that the keeper knows of a problem, so they aren't called about it again unless it ends
// and comes back. They're also called if a shortage gets worse, or if a tank reads low, and 1.00
// mg/L under its highest reading since they acknowledged its low oxygen. It does nothing if the
// problem is already over, or acknowledged.
export fn Hatchery.acknowledge(edit self, problem: Problem) {
  spec call = (old @pager).last_call(problem)
  claim @pager.last_call(problem)
    == if call is some(:unanswered(_)) { some(:acknowledged) } else { call }

  // Answering one call hushes no other.
  claim every other: Problem {
    other == problem or @pager.last_call(other) == (old @pager).last_call(other)
  }

  @pager.acknowledge(problem)
}

// Returns all that was wrong at the last step, whether or not it has been acknowledged.
export fn Hatchery.problems(self) -> List<Problem> {
  claim every problem: Problem {
    result.has(problem) == (@pager.last_call(problem) is not none)
  }

  @pager.problems()
}

// Decides what has to change, and assumes that the daemon does all of it, in order. Call it about
// once a second. `now` is the time on a monotonic clock, from any origin.
export fn Hatchery.step(edit self, now: Duration) -> List<Instruction> {
  spec before = old self
  spec passed = time_between(before.last_step, now)
  claim terminates
  claim @last_step == now and @timing == before.timing
  claim @machines.size == before.machines.size and @tanks.size == before.tanks.size

  // The claims go by subject. One that's marked as a safeguard may follow from the exact ones
  // beside it. It stays because it rules out the harm in other terms, and so would catch a slip in
  // theirs.

  // ---- The instructions ----

  // The daemon can index its arrays by any tank or machine that it's told of.
  claim every told in result { told.is_in_range(@tanks.size, @machines.size) }

  // The instructions say exactly which machines have started and stopped.
  claim every id, machine in @machines {
    was_running = before.machines[id].is_running()
    result.has(:start(id)) == (machine.is_running() and not was_running)
      and result.has(:stop(id)) == (was_running and not machine.is_running())
  }

  // Feeding is paused and resumed exactly as the oxygen becomes low and fine.
  claim every id, tank in @tanks {
    was = before.tanks[id].oxygen
    result.has(:pause_feeding(id)) == (tank.oxygen is :low and was is not :low)
      and result.has(:resume_feeding(id)) == (tank.oxygen is :fine and was is not :fine)
  }

  // ---- Time and wear ----

  // Wear is the time spent running.
  claim every id, machine in @machines {
    was = before.machines[id]
    machine.running_time == was.running_time + if was.is_running() { passed } else { 0s }
  }

  // A rest, a run and a proving time are each counted from the last start or stop.
  claim every id, machine in @machines {
    was = before.machines[id]
    machine.since_switch
      == if machine.is_running() == was.is_running() { was.since_switch + passed } else { 0s }
  }

  // Idle time is counted from the last step that found a machine running, which is the one that
  // stopped it.
  claim every id, machine in @machines {
    was = before.machines[id]
    machine.idle_for == if was.is_running() { 0s } else { was.idle_for + passed }
  }

  // ---- Faults ----

  // A machine with a fault isn't running, even if the fault has come and gone since the last step.
  // A step invents no fault, and ends only one that has been cleared.
  claim every id, machine in @machines {
    was = before.machines[id]
    machine.fault
        == (if was.fault is :clearing and not was.is_running() { :clear } else { was.fault })
      and (machine.fault is :clear or not machine.is_running())
  }

  // A machine has tripped from when a fault stops it until it proves itself again.
  claim every id, machine in @machines {
    was = before.machines[id]
    machine.has_tripped
      == if not was.is_running() {
        was.has_tripped
      } else {
        was.fault is not :clear
          or (was.has_tripped and was.earned_phase(machine.meter, passed, @timing) is not :working)
      }
  }

  // Each stop by a fault is counted, and only a long run wipes the count.
  claim every id, machine in @machines {
    machine.trips == before.machines[id].trips_after(passed, @timing)
  }

  // ---- Flow ----

  // A running pump's meter follows its readings and the clock, and a started pump's begins afresh.
  claim every id, machine in @machines {
    was = before.machines[id]
    if was.is_running() and was.fault is :clear { machine.meter.follows(was.meter, passed) }
  }

  claim every id, machine in @machines {
    if result.has(:start(id)) {
      machine.meter.pending is none and machine.meter.reading is none
    }
  }

  // A pump is suspect from when it fails until it proves its flow, even if this step stops it.
  claim every id, machine in @machines {
    was = before.machines[id]
    if was.is_running() and was.fault is :clear {
      earned = was.earned_phase(machine.meter, passed, @timing)
      (machine.phase == earned or machine.phase is :idle)
        and machine.is_suspect == (earned is :failing or (earned is :proving and was.is_suspect))
    } else {
      machine.phase is :idle | :proving and machine.is_suspect == was.is_suspect
    }
  }

  // Safeguard: a pump comes to count as working only by a steady run of good readings.
  claim every id, machine in @machines {
    if machine.setup.kind is :pump
        and machine.phase is :working
        and before.machines[id].phase is not :working {
      machine.meter.good_for is some(span) and span >= @timing.steady_flow
    }
  }

  // Safeguard: it stops counting at a low reading, or when its meter has been quiet for too long.
  claim every id, machine in @machines {
    meter = before.machines[id].meter
    if machine.setup.kind is :pump and machine.phase is :working {
      match meter.pending {
        some(flow) => flow >= machine.setup.min_flow
        none => meter.age + passed <= @timing.flow_silence
      }
    }
  }

  // Safeguard: a machine can't go on proving for ever.
  claim every id, machine in @machines {
    if before.machines[id].is_running() and machine.phase is :proving {
      machine.since_switch < @timing.proving
    }
  }

  // ---- Oxygen and feeding ----

  // Each sensor's record follows its readings and the clock.
  claim every id, tank in @tanks { tank.sensor.follows(before.tanks[id].sensor, passed) }

  // Feeding stays paused for the whole recovery time, and no longer. Nothing else pauses it.
  claim every id, tank in @tanks {
    tank.oxygen is not :unknown
      and (tank.oxygen is :fine)
        == if before.tanks[id].oxygen is :low {
          tank.sensor.reading is some(level)
            and level >= max(tank.setup.low_oxygen, tank.setup.recovered_oxygen).units
            and tank.sensor.good_for is some(span)
            and span >= @timing.oxygen_recovery
        } else {
          tank.sensor.reading is some(level) and level >= tank.setup.low_oxygen.units
        }
  }

  // Safeguard: a low reading makes the oxygen low, and so does a sensor that has been quiet for too
  // long.
  claim every id, tank in @tanks {
    sensor = before.tanks[id].sensor
    if sensor.pending is some(level) {
      if level < tank.setup.low_oxygen.units { tank.oxygen is :low }
    } else {
      if sensor.age + passed > @timing.oxygen_silence or sensor.reading is none {
        tank.oxygen is :low
      }
    }
  }

  // A tank has read low from a low reading until it's fed again.
  claim every id, tank in @tanks {
    tank.has_read_low
      == ((tank.sensor.reading is some(level) and level < tank.setup.low_oxygen.units)
        or (before.tanks[id].has_read_low and tank.oxygen is :low))
  }

  // It's heard for as long as its sensor isn't silent.
  claim every id, tank in @tanks {
    was = before.tanks[id]
    is_unbroken = was.sensor.reading is not none and tank.sensor.reading is not none
    tank.heard_for == if is_unbroken { was.heard_for + passed } else { 0s }
  }

  // ---- Starts ----

  // No tank is short of machines while one that could serve it stands idle.
  claim every id, tank in @tanks {
    rules.is_served(@machines, id, tank, :pump) and rules.is_served(@machines, id, tank, :aerator)
  }

  // A machine is started only in its turn: in one of its tanks, no rested one that has run less
  // stays idle. A test run doesn't wait its turn.
  claim every id, machine in @machines {
    if result.has(:start(id)) and not machine.is_on_test {
      rules.was_in_turn(machine, before.machines, @machines, @timing)
    }
  }

  // A machine is started only for a tank that would be short, a swap, a handover or its test run. A
  // swap takes a rested, sound machine, and a handover takes no last resort.
  claim every id, machine in @machines {
    is_sound = not machine.is_suspect and not rules.keeps_tripping(machine)
    is_rested = before.machines[id].since_switch + passed >= @timing.rest
    if result.has(:start(id)) {
      rules.was_for_shortage(machine, before.machines, @machines, @tanks)
        or (is_sound
          and is_rested
          and rules.was_for_swap(machine, before.machines, @machines, @timing))
        or (is_sound
          and (is_rested or not machine.has_tripped)
          and rules.was_for_handover(machine, before.machines, @machines, @tanks))
        or machine.is_on_test
    }
  }

  // One that keeps tripping is started only for a tank that would be short even with all of its
  // trusted standbys.
  claim every id, machine in @machines {
    if result.has(:start(id)) and rules.keeps_tripping(machine) {
      rules.was_last_hope(machine, before.machines, @machines, @tanks)
    }
  }

  // ---- Stops and swaps ----

  // No machine is stopped while a tank depends on it, unless it has a fault. Asking for it makes no
  // difference, and one that's on test or keeps tripping is no cover.
  claim every id, machine in @machines {
    if result.has(:stop(id)) {
      machine.has_fault() or rules.is_covered(machine, @machines, @tanks)
    }
  }

  // A sound machine runs for at least `min_run`, unless it's asked for.
  claim every id, machine in @machines {
    if result.has(:stop(id))
        and machine.fault is :clear
        and not machine.is_suspect
        and machine.custody is :in_rota {
      before.machines[id].since_switch + passed >= @timing.min_run
    }
  }

  // It's then stopped as soon as its tanks can spare it, unless a neighbour's swap or handover may
  // be counting on it. One that's asked for doesn't wait.
  claim every machine in @machines { not rules.is_spare(machine, @machines, @tanks, @timing) }

  // Wear is shared in every tank. A swap that's due is left for the next step only if this one has
  // just started or stopped a machine of that kind in one of the same tanks.
  claim every worn in @machines {
    if rules.is_overdue(worn, @machines, @tanks, @timing) {
      any id, other in @machines {
        rules.are_neighbours(worn.setup, other.setup)
          and (result.has(:start(id)) or result.has(:stop(id)))
      }
    }
  }

  // ---- Service ----

  // A machine that's asked for is released by the first step that leaves it stopped, and by no
  // other.
  claim every id, machine in @machines {
    was = before.machines[id]
    result.has(:release(id)) == (was.custody is :asked_for and not machine.is_running())
      and machine.custody == (if result.has(:release(id)) { :out } else { was.custody })
  }

  // Its time out is counted from that step.
  claim every id, machine in @machines {
    was = before.machines[id]
    if machine.custody is :out {
      machine.out_for == if was.custody is :out { was.out_for + passed } else { 0s }
    }
  }

  // No motor starts under the keeper's hands.
  claim every id, was in before.machines {
    if was.custody is not :in_rota { not result.has(:start(id)) }
  }

  // A request never stalls in silence. Unless a problem says that the machine can't be spared, each
  // of its tanks has a replacement, and one of those is still proving or on test. One that keeps
  // tripping is no replacement.
  claim every id, machine in @machines {
    if machine.custody is :asked_for and @pager.last_call(:cannot_be_spared(id)) is none {
      rules.is_replaced(machine, @machines, @tanks) and rules.is_waiting_on_another(id, @machines)
    }
  }

  // ---- Test runs and exercise ----

  // A test run begins at the first step with no fault.
  claim every machine in @machines {
    if machine.is_on_test and machine.fault is :clear { machine.is_running() }
  }

  // Only `min_run`, a stop or a release ends it. A step puts a machine on test just when its
  // exercise is next.
  claim every id, machine in @machines {
    was = before.machines[id]
    has_ended =
      was.is_running() and (not machine.is_running() or machine.since_switch >= @timing.min_run)
    machine.is_on_test
      == ((was.is_on_test and not has_ended and not result.has(:release(id)))
        or rules.is_next_exercise(id, before.machines, passed, @timing))
  }

  // Safeguard: no machine is exercised before it has stood for the whole time. Nor are two at once:
  // as one begins, any other that's on test was given back, and hadn't started before this step.
  claim every id, machine in @machines {
    was = before.machines[id]
    if machine.is_on_test and not was.is_on_test {
      result.has(:start(id))
        and was.idle_for + passed >= @timing.idle_before_exercise
        and every other_id, other in @machines {
          earlier = before.machines[other_id]
          other_id == id or not other.is_on_test or (earlier.is_on_test and earlier.phase is :idle)
        }
    }
  }

  // ---- Calls ----

  // `problems` lists the real ones, so one that has ended is new if it comes back.
  claim every problem: Problem {
    (@pager.last_call(problem) is not none) == problem.is_real(@tanks, @machines, @timing)
  }

  // The keeper is called about each problem, unless they know of it or have just been called, and
  // about nothing else. What they know doesn't cover a further fall in oxygen, or a shortage that's
  // worse than the step before left it.
  claim every problem: Problem {
    result.has(:call_keeper(problem))
      == (problem.is_real(@tanks, @machines, @timing)
        and (before.pager.has_worsened(problem, @tanks, @pager.headcounts())
          or not before.pager.can_wait(problem, passed, @timing.reminder)))
  }

  // The record of calls is true: a step notes each call that it makes, and acknowledges none.
  claim every problem: Problem {
    @pager.call_follows(before.pager, problem, result.has(:call_keeper(problem)), passed)
  }

  claim @pager.baselines_follow(before.pager, @tanks, @machines)

  // Safeguard: no tank is left short of machines that were working, in silence, whatever was
  // acknowledged.
  claim every id, tank in @tanks {
    every kind: Kind {
      expected = min(tank.setup.duty(kind), rules.working(before.machines, id, kind))
      if rules.dependable(@machines, id, kind) < expected {
        result.has(:call_keeper(keeper.shortage(kind, id)))
      }
    }
  }

  // Safeguard: fish never go unfed with no problem listed, once their sensor has had time to show a
  // recovery.
  claim every id, tank in @tanks {
    tank.oxygen is :fine
      or (tank.sensor.reading is not none
        and tank.heard_for < @timing.oxygen_recovery + @timing.oxygen_silence)
      or @pager.last_call(:low_oxygen(id)) is not none
      or @pager.last_call(:silent_oxygen_sensor(id)) is not none
      or @pager.last_call(:still_unfed(id)) is not none
  }

  // ---- The work ----

  elapsed = time_between(@last_step, now)
  @last_step = now

  was_running = @machines.map(machine => machine.is_running())
  was_testing = @machines.any(machine => machine.is_running_test())
  old_oxygen = @tanks.map(tank => tank.oxygen)

  for edit tank in @tanks { tank.advance(elapsed, @timing) }
  advance_machines(edit @machines, elapsed, @timing)
  spec advanced = @machines
  rota.choose_exercise(edit @machines, was_testing, @timing)
  spec chosen = @machines
  rota.update(edit @machines, @tanks, @timing)
  spec switched = @machines
  releases = release_stopped(edit @machines)
  calls = @pager.update(@tanks, @machines, elapsed, @timing)

  // The stages' claims are about what each was given, and the step's are about `before`.
  proof {
    rules.next_exercise_is_longest_idle(before.machines, advanced, passed, @timing)
    rules.releases_change_no_count(switched, @machines, @tanks)
    rules.releases_change_no_verdict(switched, @machines, @tanks, @timing)
    rules.turns_still_show(before.machines, chosen, @machines, @timing)
    rules.requests_are_waiting(@machines, @tanks, @timing)
    rules.still_counts_are_no_greater(before.machines, chosen, switched, @machines, @tanks)

    // The rota's reasons for a start still show afterward.
    prove every id, machine in @machines {
      if rules.is_for_swap(chosen[id], chosen, @timing) {
        rules.was_for_swap(machine, before.machines, @machines, @timing)
      }
    }

    prove every id, machine in @machines {
      if rules.is_for_shortage(chosen[id], chosen, @tanks) {
        rules.was_for_shortage(machine, before.machines, @machines, @tanks)
      }
    }

    prove every id, machine in @machines {
      if rules.was_for_handover(chosen[id], chosen, switched, @tanks) {
        rules.was_for_handover(machine, before.machines, @machines, @tanks)
      }
    }

    // The daemon is told of whatever put off a swap.
    prove every at, worn in @machines {
      if rules.is_overdue(worn, @machines, @tanks, @timing) {
        any id, other in @machines {
          rules.are_neighbours(worn.setup, other.setup)
            and other.is_running() != before.machines[id].is_running()
        }
      }
    } by {
      prove rules.is_overdue(switched[at], switched, @tanks, @timing)
      prove not rules.is_undisturbed(switched[at], chosen, switched)
    }
  }

  switches(was_running, @machines)
    + releases
    + feeding_changes(old_oxygen, @tanks)
    + calls.map(problem => Instruction.call_keeper(problem))
}

fn advance_machines(edit machines: [Machine], elapsed: Duration, timing: Timing) {
  proved require elapsed >= 0s
  proved require every machine in machines {
    if machine.setup.kind is :aerator { machine.is_judged_by_time(timing) }
  }

  claim machines.size == old machines.size
  claim every id, machine in machines { machine.follows((old machines)[id], elapsed, timing) }

  for edit machine in machines { machine.advance(elapsed, timing) }
}

// Lists the starts before the stops, so that a tank's water is interrupted as little as it can be.
fn switches(was_running: [Bool], machines: [Machine]) -> List<Instruction> {
  require was_running.size == machines.size
  claim every told in result { told is :start(id) | :stop(id) and 0 <= id < machines.size }
  claim every id, machine in machines {
    result.has(:start(id)) == (machine.is_running() and not was_running[id])
      and result.has(:stop(id)) == (was_running[id] and not machine.is_running())
  }

  var starts = List<Instruction>(), stops = List<Instruction>()
  for id, machine in machines {
    if machine.is_running() and not was_running[id] { starts.push(:start(id)) }
    if was_running[id] and not machine.is_running() { stops.push(:stop(id)) }
  }

  starts + stops
}

// Puts out each machine that's asked for and stopped.
fn release_stopped(edit machines: [Machine]) -> List<Instruction> {
  claim rules.only_releases(old machines, machines)
  claim every told in result { told is :release(id) and 0 <= id < machines.size }
  claim every id, was in old machines {
    result.has(:release(id)) == (was.custody is :asked_for and was.phase is :idle)
  }

  var releases = List<Instruction>()
  for id, edit machine in machines {
    if machine.release_if_stopped() { releases.push(:release(id)) }
  }

  releases
}

fn feeding_changes(old_oxygen: [OxygenState], tanks: [Tank]) -> List<Instruction> {
  require old_oxygen.size == tanks.size
  claim every told in result {
    told is :pause_feeding(id) | :resume_feeding(id) and 0 <= id < tanks.size
  }

  claim every id, tank in tanks {
    result.has(:pause_feeding(id)) == (tank.oxygen is :low and old_oxygen[id] is not :low)
      and result.has(:resume_feeding(id)) == (tank.oxygen is :fine and old_oxygen[id] is not :fine)
  }

  var changes = List<Instruction>()
  for id, tank in tanks {
    if tank.oxygen is :low and old_oxygen[id] is not :low { changes.push(:pause_feeding(id)) }
    if tank.oxygen is :fine and old_oxygen[id] is not :fine { changes.push(:resume_feeding(id)) }
  }

  changes
}

// If the clock is set back, that step takes no time. Refusing it would leave the fish unwatched
// until the clock caught up.
fn time_between(last_step: Duration?, now: Duration) -> Duration {
  claim result == max(now - (last_step else now), 0s)

  if last_step is some(last) and last <= now { now - last } else { 0s }
}

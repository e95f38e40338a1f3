// Runs random hatcheries through random mishaps, under the referee's eye.

import random
import /src/keeper { Problem }
import /src/samples { aerator, pump, tank }
import /src/setup { Kind, MachineSetup, Oxygen, TankSetup }
import /src/timing { Timing }
import ./rig { Rig }
import ./trial { Trial }

// Short times, so that a few hundred steps see many swaps.
const brisk = Timing {
  proving: 5s,
  steady_flow: 2s,
  flow_silence: 2s,
  oxygen_silence: 3s,
  oxygen_recovery: 6s,
  min_run: 7s,
  rest: 8s,
  swap_lead: 10s,
  reminder: 9s,
  trip_free_run: 25s,
  left_out: 12s,
}

// Each tank gets the machines that its duty needs, and there are a few more. Any may be shared.
fn random_hatchery(edit rng: random.Rng) -> (List<TankSetup>, List<MachineSetup>) {
  tanks = List.filled_by(1 + rng.below(3), _ => tank(1 + rng.below(2), rng.below(2)))
  var machines = List<MachineSetup>()
  for id, setup in tanks {
    pumps = setup.duty_pumps + rng.below(3)
    for number in 0..pumps + setup.duty_aerators + rng.below(2) {
      var served = List<Int>()
      for other in 0..tanks.size {
        if other == id or rng.below(3) == 0 { served.push(other) }
      }

      worn = rng.below(30) * 1s
      machine = if number < pumps { pump(worn, served) } else { aerator(worn, served) }
      max_flow = [0, 100, 150][rng.below(3)]
      machines.push(MachineSetup { ..machine, is_running: rng.below(4) == 0, max_flow })
    }
  }

  (tanks, machines)
}

const flows: [Int?] = [none, 0, 99, 100, 100, 150, 151, 65535]

const oxygen_levels: [Oxygen?] = [
  none,
  -0.01,
  0.00,
  5.99,
  6.00,
  6.00,
  7.00,
  7.00,
  7.00,
  9.00,
  100.00,
  100.01,
]

// Steps that come late, twice at one time, or after the clock has been set back or forward.
const odd_ticks = [4s, 4s, 0s, -1s, -1h, 20s]

fn random_tick(edit rng: random.Rng) -> Duration {
  if rng.below(10) == 0 { odd_ticks[rng.below(odd_ticks.size)] } else { 1s }
}

fn Trial.cause_mishap(edit self, edit rng: random.Rng) {
  id = rng.below(@referee.machines.size)
  tank_id = rng.below(@referee.tanks.size)
  is_pump = @referee.machines[id].setup.kind is :pump
  flow = flows[rng.below(flows.size)]
  level = oxygen_levels[rng.below(oxygen_levels.size)]
  match rng.below(11) {
    0 => @set_fault(id, rng.below(2) == 0)
    1 => for has_fault in [true, false] { @set_fault(id, has_fault) }
    2 => @mend(id)
    // A stray reading, beside the regular one.
    3 => @report_oxygen(tank_id, level)
    4 => if is_pump { @report_flow(id, flow) }
    5 => if rng.choice(@rig.hatchery.problems()) is some(problem) { @acknowledge(problem) }
    // This one may not have begun, or may be about a machine that doesn't exist.
    6 => {
      guesses = [
        Problem.low_oxygen(tank_id),
        :short_of_pumps(tank_id),
        :no_flow(id),
        :fault(id - 1),
      ]
      @acknowledge(guesses[rng.below(guesses.size)])
    }
    // A lasting change.
    7 => @rig.oxygen[tank_id] = level
    else => if is_pump { @rig.flows[id] = flow }
  }
}

fn Trial.suffer_mishaps(edit self, edit rng: random.Rng, steps: Int) {
  calm = 2 + rng.below(14)
  for _ in 0..steps {
    // Mishaps come both before and after the regular readings.
    while rng.below(calm) == 0 { @cause_mishap(edit rng) }
    @read_sensors()
    while rng.below(calm) == 0 { @cause_mishap(edit rng) }
    @step(random_tick(edit rng))
  }
}

fn Trial.put_all_right(edit self) {
  for edit level in @rig.oxygen { level = 9.00 }
  for id in 0..@referee.machines.size {
    @set_fault(id, false)
    if @referee.machines[id].setup.kind is :pump { @rig.flows[id] = 100 }
  }

  for _ in 0..20 { @read_and_step() }
}

test "the rules hold through any mishaps, and all is well once they're put right" (seed: Int) {
  var rng = random.new(seed)
  (tanks, machines) = random_hatchery(edit rng)
  var trial = Trial(tanks, machines, brisk)
  trial.suffer_mishaps(edit rng, 200)
  trial.put_all_right()
  expect trial.referee.tanks.all(seen => seen.is_fed == true)

  // Pumps that were stopped for lack of flow wait for the keeper. So do machines that kept
  // tripping, unless they get a long run.
  for problem in trial.rig.hatchery.problems() {
    expect problem is :keeps_tripping(_)
      or (problem is :no_flow(id) and not trial.referee.machines[id].is_on)
  }

  for id in 0..machines.size { trial.mend(id) }
  trial.read_and_step()
  expect trial.rig.hatchery.problems() == []
}

fn Trial.ask_or_give_back(edit self, edit rng: random.Rng) {
  id = rng.below(@referee.machines.size)
  if rng.below(3) == 0 { @ask_for(id) } else { @give_back(id) }
}

test "the rules hold while machines are asked for and given back, through any mishaps" (seed: Int) {
  var rng = random.new(seed)
  (tanks, machines) = random_hatchery(edit rng)
  var trial = Trial(tanks, machines, brisk)
  (patience, calm) = (2 + rng.below(8), 2 + rng.below(30))
  for _ in 0..200 {
    while rng.below(patience) == 0 { trial.ask_or_give_back(edit rng) }
    while rng.below(calm) == 0 { trial.cause_mishap(edit rng) }
    trial.read_and_step(random_tick(edit rng))
  }

  for id in 0..machines.size { trial.give_back(id) }
  trial.put_all_right()
  for id in 0..machines.size { expect trial.rig.hatchery.service_state(id) == :in_service }
}

test "each request ends in a release or a problem, and then the hatchery settles" (seed: Int) {
  var rng = random.new(seed)
  for _ in 0..10 {
    (tanks, machines) = random_hatchery(edit rng)
    var rig = Rig(tanks, machines, Timing { ..brisk, swap_lead: 1h })
    for _ in 0..6 {
      id = rng.below(machines.size)
      if rng.below(3) == 0 { rig.hatchery.give_back(id) } else { rig.hatchery.ask_for(id) }
      rig.run_until(rig.now + rng.below(10) * 1s)
    }

    rig.run_until(2m)
    expect rig.switches_until(3m) == []
    for id in 0..machines.size {
      expect (rig.hatchery.service_state(id) == :asked_for)
        == rig.hatchery.problems().has(:cannot_be_spared(id))
    }
  }
}

// What goes wrong with a machine each time it has run for so long. Stopping it puts that right.
type Ailment = sound | trips(Duration) | loses_flow(Duration)

const latest_onset = 6s

fn random_ailment(kind: Kind, edit rng: random.Rng) -> Ailment {
  onset = rng.below(latest_onset.seconds() + 1) * 1s
  match rng.below(3) {
    0 => :trips(onset)
    1 if kind is :pump => :loses_flow(onset)
    else => :sound
  }
}

fn Trial.show_ailment(edit self, id: Int, ailment: Ailment) {
  is_on = @referee.machines[id].is_on
  run = @referee.now - @referee.machines[id].switched_at
  match ailment {
    :sound => {}
    :trips(onset) => @set_fault(id, is_on and run >= onset)
    :loses_flow(onset) => @rig.flows[id] = if run >= onset { 0 } else { 100 }
  }
}

// Sound machines make up the tank's duty, or all that it has are running.
fn Trial.has_sound_machines(self, ailments: [Ailment], tank_id: Int, kind: Kind) -> Bool {
  var running = 0, idle = 0
  for id, machine in @referee.machines {
    if ailments[id] is not :sound or not machine.setup.serves(tank_id, kind) { continue }
    if machine.is_on { running += 1 } else { idle += 1 }
  }

  idle == 0 or running >= @referee.tanks[tank_id].setup.duty(kind)
}

test "however the other machines fail, no tank waits long for its sound ones" (seed: Int) {
  var rng = random.new(seed)
  (tanks, machines) = random_hatchery(edit rng)
  timing = Timing { ..brisk, rest: 1h }
  var trial = Trial(tanks, machines, timing)
  trial.suffer_mishaps(edit rng, 40)  // This leaves some unrested or suspect.
  trial.put_all_right()

  ailments = machines.map(machine => random_ailment(machine.kind, edit rng))
  var last_served = List.filled(tanks.size, trial.referee.now)
  for _ in 0..200 {
    for id, ailment in ailments { trial.show_ailment(id, ailment) }
    trial.read_and_step()
    for id in 0..tanks.size {
      if Kind.all.all(kind => trial.has_sound_machines(ailments, id, kind)) {
        last_served[id] = trial.referee.now
      }

      // That's time for each machine to be tried, and to fail.
      expect trial.referee.now - last_served[id] <= machines.size * (latest_onset + 1s)
    }
  }
}

test "machines that trip now and then lose their turns, and win them back" (seed: Int) {
  var rng = random.new(seed)
  (tanks, machines) = random_hatchery(edit rng)
  var trial = Trial(tanks, machines, brisk)
  for _ in 0..3 {
    // Some trip as they start, and some at about the end of a trip-free run.
    onsets = machines.map(_ => [0s, 3s, 6s, 9s, 24s, 25s, 26s, 1h][rng.below(8)])
    for _ in 0..80 {
      for id, onset in onsets { trial.show_ailment(id, :trips(onset)) }
      if rng.below(20) == 0 { trial.cause_mishap(edit rng) }
      trial.read_and_step()
    }
  }
}

test "beside machines that keep tripping, requests end and the sound machines settle" (seed: Int) {
  var rng = random.new(seed)
  (tanks, fresh) = random_hatchery(edit rng)
  machines = fresh.map(machine => MachineSetup { ..machine, running_time: rng.below(9) * 10h })
  timing = Timing { ..brisk, swap_lead: 1h }
  var trial = Trial(tanks, machines, timing)

  // Some trip before they've proved themselves, and some after a minimum run.
  ailments =
    machines.map(_ => if rng.below(2) == 0 { Ailment.trips(rng.below(10) * 1s) } else { :sound })

  while trial.rig.now < 5m {
    if trial.rig.now < 2m and rng.below(20) == 0 { trial.ask_or_give_back(edit rng) }
    for id, ailment in ailments { trial.show_ailment(id, ailment) }
    trial.read_and_step()
    if trial.rig.now < 4m { continue }

    for id, machine in trial.referee.machines {
      expect ailments[id] is not :sound or machine.switched_at < 4m
      expect (trial.rig.hatchery.service_state(id) == :asked_for)
        == trial.rig.hatchery.problems().has(:cannot_be_spared(id))
    }
  }
}

// The idle time may be shorter than a rest, or than a test run.
fn with_exercise(edit rng: random.Rng) -> Timing {
  Timing { ..brisk, idle_before_exercise: 1s + rng.below(40) * 1s }
}

test "the rules hold while machines are exercised, through services, trips and mishaps" (
  seed: Int,
) {
  var rng = random.new(seed)
  (tanks, machines) = random_hatchery(edit rng)
  timing = with_exercise(edit rng)
  var trial = Trial(tanks, machines, timing)
  ailments = machines.map(machine => if rng.below(2) == 0 {
    random_ailment(machine.kind, edit rng)
  } else {
    :sound
  })

  (patience, calm) = (2 + rng.below(30), 2 + rng.below(30))
  for _ in 0..250 {
    for id, ailment in ailments { trial.show_ailment(id, ailment) }
    while rng.below(patience) == 0 { trial.ask_or_give_back(edit rng) }
    while rng.below(calm) == 0 { trial.cause_mishap(edit rng) }
    trial.read_and_step(random_tick(edit rng))
  }
}

test "however worn it is, no machine is left standing, even one with no flow" (seed: Int) {
  var rng = random.new(seed)
  (tanks, machines) = random_hatchery(edit rng)
  timing = Timing { ..with_exercise(edit rng), swap_lead: 1h }
  var rig = Rig(tanks, machines, timing)
  for edit flow in rig.flows {
    if flow is not none and rng.below(4) == 0 { flow = 0 }
  }

  // At worst, it waits for each of the others to be exercised once.
  longest = timing.idle_before_exercise + (machines.size - 1) * (timing.min_run + 1s)
  var idle_since = machines.map(machine => if machine.is_running { none } else { some(0s) })
  while rig.now < 10m {
    for (at, told) in rig.switches_until(rig.now + 1s) {
      if told is :start(id) { idle_since[id] = none }
      if told is :stop(id) { idle_since[id] = at }
    }

    expect idle_since.all(since => rig.now - (since else rig.now) <= longest)
  }
}

test "whatever its sensor does, a tank isn't left unfed with no problem listed" (seed: Int) {
  var rng = random.new(seed)
  var trial = Trial([tank()], [pump()], brisk)
  var unexplained = 0s
  for _ in 0..10 {
    level = oxygen_levels[rng.below(oxygen_levels.size)]
    period = 1 + rng.below(5)
    for second in 0..rng.below(30) {
      trial.rig.oxygen[0] = if second % period == 0 { level } else { none }
      trial.read_and_step()
      is_unexplained =
        trial.referee.tanks[0].is_fed == false and trial.rig.hatchery.problems().is_empty()
      unexplained = if is_unexplained { unexplained + 1s } else { 0s }

      // That's the longest that a recovery can take, if nothing interrupts it.
      expect unexplained <= brisk.oxygen_recovery + brisk.oxygen_silence
    }
  }
}

// Steps that add up to just under, just on and well over a fall of 1.00.
const drifts: [Oxygen] = [0.00, 0.01, -0.01, 0.50, -0.50, 0.99, -0.99, 2.00, -2.00]

test "however oxygen drifts, no acknowledgement hushes a further fall of 1.00" (seed: Int) {
  var rng = random.new(seed)
  var trial = Trial([tank()], [pump()], brisk)
  var level: Oxygen = 5.90, last_taken = level, answered_for = level
  for _ in 0..200 {
    if rng.below(4) == 0 {
      trial.acknowledge(:low_oxygen(0))
      answered_for = last_taken
    }

    level = min(level + drifts[rng.below(drifts.size)], 8.00)
    trial.rig.oxygen[0] = if rng.below(3) == 0 { none } else { level }
    if trial.rig.oxygen[0] is not none and level >= 0.00 { last_taken = level }
    trial.read_and_step(if rng.below(5) == 0 { 4s } else { 1s })
    if last_taken < 6.00 and last_taken <= answered_for - 1.00 {
      // The next reminder is still to come.
      var later = copy trial.rig.hatchery
      expect later.step(trial.rig.now + brisk.reminder).has(:call_keeper(:low_oxygen(0)))
    }
  }
}

test "a hatchery with nothing wrong doesn't keep switching machines" (seed: Int) {
  var rng = random.new(seed)
  (tanks, machines) = random_hatchery(edit rng)
  var rig = Rig(tanks, machines, Timing { ..brisk, swap_lead: 1h })
  rig.run_until(30s)
  expect rig.all_until(2m) == []
}

test "every swap comes to an end, whatever the times and the wear" (seed: Int) {
  var rng = random.new(seed)
  for _ in 0..10 {
    (tanks, fresh) = random_hatchery(edit rng)
    machines = fresh.map(machine => MachineSetup { ..machine, running_time: rng.below(9) * 10h })
    (min_run, rest) = (brisk.proving + rng.below(5) * 1s, 1s + rng.below(10) * 1s)
    var rig = Rig(tanks, machines, Timing { ..brisk, min_run, rest, swap_lead: 1h })
    rig.run_until(3m)
    expect rig.all_until(4m) == []
  }
}

test "swaps average no more than one start a machine in each swap_lead" (seed: Int) {
  var rng = random.new(seed)
  (tanks, machines) = random_hatchery(edit rng)
  var rig = Rig(tanks, machines, Timing { ..brisk, swap_lead: 100s })
  starts = rig.switches_until(1000s, tick: 2s).count(((_, told)) => told is :start(_))
  expect starts <= machines.size * 10
}

// No machine has run for more than `lead` longer than another of its kind that serves the same
// tanks.
fn expect_even_wear(rig: Rig, machines: [MachineSetup], lead: Duration) {
  for id, machine in machines {
    for other_id, other in machines {
      if machine.kind != other.kind or machine.tanks != other.tanks { continue }
      expect rig.hatchery.running_time(id) is some(worn)
        and rig.hatchery.running_time(other_id) is some(other_worn)
        and worn - other_worn <= lead
    }
  }
}

test "wear evens out in every tank whose machines are its own" (seed: Int) {
  var rng = random.new(seed)
  tanks = List.filled_by(3, _ => tank(1 + rng.below(2), 1 + rng.below(2)))
  var machines = List<MachineSetup>()
  for id, setup in tanks {
    for _ in 0..setup.duty_pumps + 1 + rng.below(2) {
      machines.push(pump(rng.below(300) * 1s, [id]))
    }

    for _ in 0..setup.duty_aerators + 1 + rng.below(2) {
      machines.push(aerator(rng.below(300) * 1s, [id]))
    }
  }

  rng.shuffle(edit machines)
  var rig = Rig(tanks, machines, Timing { ..brisk, swap_lead: 30s })
  rig.run_until(1500s)

  // The lead can grow while a standby rests, and while it proves itself.
  expect_even_wear(rig, machines, 30s + brisk.rest + brisk.proving)
}

test "machines that serve the same tanks don't drift apart, whatever shares them" (seed: Int) {
  var rng = random.new(seed)
  (tanks, machines) = random_hatchery(edit rng)
  var rig = Rig(tanks, machines, Timing { ..brisk, swap_lead: 30s })
  rig.run_until(1500s)

  // A swap may also wait for a minimum run, and for the other machines' swaps.
  slack = brisk.rest + brisk.min_run + machines.size * brisk.proving
  expect_even_wear(rig, machines, 30s + slack)
}

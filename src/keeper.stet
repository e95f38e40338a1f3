// Decides what the keeper is called about, and when.

import ./machine { Machine }
import ./rota
import ./rules
import ./setup { MachineId, TankId }
import ./tank { Tank }
import ./timing { Timing }

pub type Problem =
  // Its sensor has read low, and it hasn't recovered yet.
  | low_oxygen(TankId)
  | silent_oxygen_sensor(TankId)
  // It has fewer pumps than its duty, and there's no standby left to try. One that failed last time
  // doesn't count until it has proved itself.
  | short_of_pumps(TankId)
  | short_of_aerators(TankId)
  // It didn't prove its flow, or lost it, or its meter went silent.
  | no_flow(MachineId)
  | fault(MachineId)
  // Its silent sensor has come back, but with readings too low or too far apart to resume feeding.
  | still_unfed(TankId)
  // A fault has stopped it three times or more, with no mend or `trip_free_run` since the first.
  | keeps_tripping(MachineId)
  // It's asked for, and a tank that depends on it has no standby but a last resort. The request
  // stands.
  | cannot_be_spared(MachineId)
  // It was released at least `left_out` ago, and hasn't been given back.
  | left_out(MachineId)

// The machine that it's about, or none if it's about a tank.
spec fn Problem.machine(self) -> MachineId? {
  match self {
    :no_flow(id) | :fault(id) | :keeps_tripping(id) | :cannot_be_spared(id) | :left_out(id) => id
    else => none
  }
}

// The machine exists, and the keeper doesn't have it out.
spec fn is_watched(machines: [Machine], id: MachineId) -> Bool {
  0 <= id < machines.size and machines[id].custody is not :out
}

// Its tank or machine exists, and has that problem now.
pub spec fn Problem.is_real(self, tanks: [Tank], machines: [Machine], timing: Timing) -> Bool {
  match self {
    :low_oxygen(id) => 0 <= id < tanks.size and tanks[id].has_read_low
    :silent_oxygen_sensor(id) => 0 <= id < tanks.size and tanks[id].sensor.reading is none
    :short_of_pumps(id) =>
      0 <= id < tanks.size and rules.dependable(machines, id, :pump) < tanks[id].setup.duty_pumps
    :short_of_aerators(id) => 0 <= id < tanks.size
      and rules.dependable(machines, id, :aerator) < tanks[id].setup.duty_aerators
    :no_flow(id) => is_watched(machines, id) and machines[id].is_suspect
    :fault(id) => is_watched(machines, id) and machines[id].fault is not :clear
    :still_unfed(id) => 0 <= id < tanks.size
      and tanks[id].oxygen is :low
      and not tanks[id].has_read_low
      and tanks[id].heard_for >= timing.oxygen_recovery + timing.oxygen_silence
    :keeps_tripping(id) => is_watched(machines, id) and rules.keeps_tripping(machines[id])
    :cannot_be_spared(id) =>
      0 <= id < machines.size and rules.cannot_be_spared(machines[id], machines, tanks, timing)
    :left_out(id) => 0 <= id < machines.size
      and machines[id].custody is :out
      and machines[id].out_for >= timing.left_out
  }
}

// How many machines count toward a tank's duty.
pub data Headcount { pumps: Size = 0, aerators: Size = 0 }

pub spec fn are_headcounts(counts: [Headcount], tanks: [Tank], machines: [Machine]) -> Bool {
  counts.size == tanks.size and every id, count in counts {
    count.pumps == rules.dependable(machines, id, :pump)
      and count.aerators == rules.dependable(machines, id, :aerator)
  }
}

pub fn take_headcounts(tanks: [Tank], machines: [Machine]) -> List<Headcount> {
  claim are_headcounts(result, tanks, machines)

  List.filled_by(tanks.size, id => Headcount {
    pumps: rota.count_dependable(machines, id, :pump),
    aerators: rota.count_dependable(machines, id, :aerator),
  })
}

// It's a shortage, in a tank that has fewer of that kind `now` than it had `before`.
pub spec fn Problem.has_worsened(self, before: [Headcount], now: [Headcount]) -> Bool {
  before.size == now.size and match self {
    :short_of_pumps(id) => 0 <= id < now.size and now[id].pumps < before[id].pumps
    :short_of_aerators(id) => 0 <= id < now.size and now[id].aerators < before[id].aerators
    else => false
  }
}

// Lists what's wrong, once the standbys have been started. The tanks come first, as they're more
// urgent.
pub fn find_problems(
  tanks: [Tank],
  machines: [Machine],
  counts: [Headcount],
  timing: Timing,
) -> List<Problem> {
  proved require are_headcounts(counts, tanks, machines)
  claim every problem: Problem {
    result.has(problem) == problem.is_real(tanks, machines, timing)
  }

  var problems = List<Problem>()
  for id, tank in tanks {
    if tank.has_read_low { problems.push(:low_oxygen(id)) }
    if tank.sensor.reading is none { problems.push(:silent_oxygen_sensor(id)) }
    if tank.is_still_unfed(timing) { problems.push(:still_unfed(id)) }
    if counts[id].pumps < tank.setup.duty_pumps { problems.push(:short_of_pumps(id)) }
    if counts[id].aerators < tank.setup.duty_aerators { problems.push(:short_of_aerators(id)) }
  }

  for id, machine in machines {
    invariant every problem in problems { problem.is_real(tanks, machines, timing) }
    invariant every problem: Problem {
      if problem.is_real(tanks, machines, timing)
          and (problem.machine() is not some(at) or at < id) {
        problems.has(problem)
      }
    }

    if machine.custody is :out {
      if machine.out_for >= timing.left_out { problems.push(:left_out(id)) }
      continue
    }

    if machine.is_suspect { problems.push(:no_flow(id)) }
    if machine.has_fault() { problems.push(:fault(id)) }
    if machine.keeps_tripping() { problems.push(:keeps_tripping(id)) }
    if rota.cannot_be_spared(machine, machines, tanks, timing) {
      problems.push(:cannot_be_spared(id))
    }
  }

  problems
}

pub type Call =
  // It holds how long ago it was made.
  | unanswered(Duration)
  | acknowledged
  // It no longer covers its problem, which is as good as new.
  | lapsed

pub spec fn Call.aged(self, elapsed: Duration) -> Call {
  match self {
    :unanswered(ago) => :unanswered(ago + elapsed)
    :acknowledged | :lapsed => self
  }
}

// The last call about each problem that's still going on.
pub type Pager { calls: Map<Problem, Call> }

pub fn Pager.new() -> Pager { Pager { calls: Map() } }

pub spec fn Pager.last_call(self, problem: Problem) -> Call? { @calls.get(problem) }

pub fn Pager.problems(self) -> List<Problem> { @calls.keys() }

// A lapsed call can't be answered, since the keeper hasn't yet heard what the next step finds.
pub fn Pager.acknowledge(edit self, problem: Problem) {
  if @calls.get(problem) is some(:unanswered(_)) { @calls[problem] = :acknowledged }
}

pub fn Pager.is_acknowledged(self, problem: Problem) -> Bool {
  @calls.get(problem) is some(:acknowledged)
}

// Has the next `advance` call about a problem, if it's still going on.
pub fn Pager.lapse(edit self, problem: Problem) {
  if edit @calls.get(problem) is some(call) { call = :lapsed }
}

// Ends each acknowledgement of low oxygen that a further fall has overtaken.
pub fn Pager.lapse_where_fallen(edit self, tanks: [Tank]) {
  claim every problem: Problem {
    @last_call(problem)
      == if (old self).is_overtaken(problem, tanks) {
        some(:lapsed)
      } else {
        (old self).last_call(problem)
      }
  }

  for id, tank in tanks {
    if tank.has_fallen_further() and @is_acknowledged(:low_oxygen(id)) { @lapse(:low_oxygen(id)) }
  }
}

// It's acknowledged low oxygen, in a tank that reads low and at least 1.00 mg/L under its peak.
pub spec fn Pager.is_overtaken(self, problem: Problem, tanks: [Tank]) -> Bool {
  @calls.get(problem) is some(:acknowledged)
    and problem is :low_oxygen(id)
    and 0 <= id < tanks.size
    and tanks[id].is_far_under(tanks[id].peak)
}

// Makes a new problem of each shortage that has got worse, whether or not it was acknowledged.
pub fn Pager.lapse_where_worse(edit self, before: [Headcount], now: [Headcount]) {
  require before.size == now.size
  claim every problem: Problem {
    call = (old self).last_call(problem)
    @last_call(problem)
      == if call is not none and problem.has_worsened(before, now) { some(:lapsed) } else { call }
  }

  for id, count in now {
    invariant every problem: Problem {
      call = (old self).last_call(problem)
      has_lapsed = call is not none and problem.has_worsened(before[..id], now[..id])
      @last_call(problem) == if has_lapsed { some(:lapsed) } else { call }
    }

    if count.pumps < before[id].pumps { @lapse(:short_of_pumps(id)) }
    if count.aerators < before[id].aerators { @lapse(:short_of_aerators(id)) }
  }
}

// The keeper has acknowledged the problem, or was called about it less than `reminder` ago.
pub spec fn Pager.can_wait(self, problem: Problem, elapsed: Duration, reminder: Duration) -> Bool {
  match @calls.get(problem) {
    some(:acknowledged) => true
    some(:unanswered(ago)) => ago + elapsed < reminder
    some(:lapsed) | none => false
  }
}

// Returns the problems to call about now: the new ones, and those whose call has gone unanswered
// for `reminder`. A problem that has ended is forgotten, so it's new if it comes back.
pub fn Pager.advance(
  edit self,
  problems: [Problem],
  elapsed: Duration,
  reminder: Duration,
) -> List<Problem> {
  claim every problem: Problem {
    result.has(problem)
      == (problems.has(problem) and not (old self).can_wait(problem, elapsed, reminder))
  }

  claim every problem: Problem {
    match @last_call(problem) {
      none => not problems.has(problem)
      some(call) if result.has(problem) => call == :unanswered(0s)
      some(call) => problems.has(problem)
        and (old self).last_call(problem) is some(earlier)
        and call == earlier.aged(elapsed)
    }
  }

  var calls = Map<Problem, Call>(), due = List<Problem>()
  for problem in problems {
    match @calls.get(problem) {
      some(:acknowledged) => calls[problem] = :acknowledged
      some(:unanswered(ago)) if ago + elapsed < reminder =>
        calls[problem] = :unanswered(ago + elapsed)
      else => {
        calls[problem] = :unanswered(0s)
        due.push(problem)
      }
    }
  }

  @calls = calls
  due
}

// Brings each tank's peak up to date, once a step's calls have been made.
pub fn update_peaks(edit tanks: [Tank], pager: Pager) {
  claim tanks.size == old tanks.size
  claim every id, tank in tanks {
    was = (old tanks)[id]
    is_acknowledged = pager.last_call(:low_oxygen(id)) is some(:acknowledged)
    tank.peak == was.peak_after(was.peak, is_acknowledged)
      and (tank.setup, tank.sensor, tank.oxygen) == (was.setup, was.sensor, was.oxygen)
      and (tank.has_read_low, tank.heard_for) == (was.has_read_low, was.heard_for)
  }

  for id, edit tank in tanks { tank.update_peak(pager.is_acknowledged(:low_oxygen(id))) }
}

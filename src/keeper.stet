// Decides what the keeper is called about, and when.

import ./baseline { Baseline, Headcount }
import ./machine { Machine }
import ./rota
import ./rules
import ./setup { Kind, MachineId, TankId }
import ./tank { Tank }
import ./timing { Timing }

pub type Problem =
  // Its sensor has read low, and it hasn't recovered yet.
  | low_oxygen(TankId)
  | silent_oxygen_sensor(TankId)
  // It has fewer pumps than its duty, and there's no standby left to try. One that failed last time
  // doesn't count until it has proved itself.
  | short_of_pumps(TankId)
  | short_of_aerators(TankId)
  // It didn't prove its flow, or lost it, or its meter went silent.
  | no_flow(MachineId)
  | fault(MachineId)
  // Its silent sensor has come back, but with readings too low or too far apart to resume feeding.
  | still_unfed(TankId)
  // A fault has stopped it three times or more, with no mend or `trip_free_run` since the first.
  | keeps_tripping(MachineId)
  // It's asked for, and a tank that depends on it has no standby but a last resort. The request
  // stands.
  | cannot_be_spared(MachineId)
  // It was released at least `left_out` ago, and hasn't been given back.
  | left_out(MachineId)

// The machine that it's about, or none if it's about a tank.
spec fn Problem.machine(self) -> MachineId? {
  match self {
    :no_flow(id) | :fault(id) | :keeps_tripping(id) | :cannot_be_spared(id) | :left_out(id) => id
    else => none
  }
}

// The machine exists, and the keeper doesn't have it out.
spec fn is_watched(machines: [Machine], id: MachineId) -> Bool {
  0 <= id < machines.size and machines[id].custody is not :out
}

// Its tank or machine exists, and has that problem now.
pub spec fn Problem.is_real(self, tanks: [Tank], machines: [Machine], timing: Timing) -> Bool {
  match self {
    :low_oxygen(id) => 0 <= id < tanks.size and tanks[id].has_read_low
    :silent_oxygen_sensor(id) => 0 <= id < tanks.size and tanks[id].sensor.reading is none
    :short_of_pumps(id) =>
      0 <= id < tanks.size and rules.dependable(machines, id, :pump) < tanks[id].setup.duty_pumps
    :short_of_aerators(id) => 0 <= id < tanks.size
      and rules.dependable(machines, id, :aerator) < tanks[id].setup.duty_aerators
    :no_flow(id) => is_watched(machines, id) and machines[id].is_suspect
    :fault(id) => is_watched(machines, id) and machines[id].fault is not :clear
    :still_unfed(id) => 0 <= id < tanks.size
      and tanks[id].oxygen is :low
      and not tanks[id].has_read_low
      and tanks[id].heard_for >= timing.oxygen_recovery + timing.oxygen_silence
    :keeps_tripping(id) => is_watched(machines, id) and rules.keeps_tripping(machines[id])
    :cannot_be_spared(id) =>
      0 <= id < machines.size and rules.cannot_be_spared(machines[id], machines, tanks, timing)
    :left_out(id) => 0 <= id < machines.size
      and machines[id].custody is :out
      and machines[id].out_for >= timing.left_out
  }
}

pub table shortage(kind: Kind, tank: TankId) -> Problem {
  :pump    | _ => :short_of_pumps(tank)
  :aerator | _ => :short_of_aerators(tank)
}

spec fn are_headcounts(counts: [Headcount], tanks: [Tank], machines: [Machine]) -> Bool {
  counts.size == tanks.size and every id, count in counts { count.is_true_of(machines, id) }
}

// Lists what's wrong, once the standbys have been started. The tanks come first, as they're more
// urgent.
fn find_problems(
  tanks: [Tank],
  machines: [Machine],
  counts: [Headcount],
  timing: Timing,
) -> List<Problem> {
  proved require are_headcounts(counts, tanks, machines)
  claim every problem: Problem {
    result.has(problem) == problem.is_real(tanks, machines, timing)
  }

  var problems = List<Problem>()
  for id, tank in tanks {
    if tank.has_read_low { problems.push(:low_oxygen(id)) }
    if tank.sensor.reading is none { problems.push(:silent_oxygen_sensor(id)) }
    if tank.is_still_unfed(timing) { problems.push(:still_unfed(id)) }
    for kind in Kind.all {
      if counts[id].get(kind) < tank.setup.duty(kind) { problems.push(shortage(kind, id)) }
    }
  }

  for id, machine in machines {
    invariant every problem in problems { problem.is_real(tanks, machines, timing) }
    invariant every problem: Problem {
      if problem.is_real(tanks, machines, timing)
          and (problem.machine() is not some(at) or at < id) {
        problems.has(problem)
      }
    }

    if machine.custody is :out {
      if machine.out_for >= timing.left_out { problems.push(:left_out(id)) }
      continue
    }

    if machine.is_suspect { problems.push(:no_flow(id)) }
    if machine.has_fault() { problems.push(:fault(id)) }
    if machine.keeps_tripping() { problems.push(:keeps_tripping(id)) }
    if rota.cannot_be_spared(machine, machines, tanks, timing) {
      problems.push(:cannot_be_spared(id))
    }
  }

  problems
}

pub type Call =
  // It holds how long ago it was made.
  | unanswered(Duration)
  | acknowledged
  // It no longer covers its problem, which is as good as new.
  | lapsed

pub spec fn Call.aged(self, elapsed: Duration) -> Call {
  match self {
    :unanswered(ago) => :unanswered(ago + elapsed)
    :acknowledged | :lapsed => self
  }
}

// Remembers the last call about each problem that's still going on.
//
// A call covers its problem until a reminder is due, or for good once it's acknowledged. But if
// there's news that the keeper hasn't heard, the call lapses, and is made again. There are three
// kinds of news:
// - Low oxygen that they acknowledged has fallen further.
// - A shortage has got worse.
// - A pump that they mended still has no flow.
// A step finds the first two by comparing each tank with its baseline, in `lapse_where_worse`. The
// third needs no comparison, so `lapse_after_mend` doesn't wait for a step.
pub type Pager { calls: Map<Problem, Call>, pub readonly baselines: List<Baseline> }

pub fn Pager.new(tanks: Size) -> Pager {
  Pager { calls: Map(), baselines: List.filled(tanks, Baseline()) }
}

pub spec fn Pager.last_call(self, problem: Problem) -> Call? { @calls.get(problem) }

pub fn Pager.problems(self) -> List<Problem> { @calls.keys() }

// A lapsed call can't be answered, since the keeper hasn't yet heard what the next step finds.
pub fn Pager.acknowledge(edit self, problem: Problem) {
  if @calls.get(problem) is some(:unanswered(_)) { @calls[problem] = :acknowledged }
}

pub spec fn Pager.headcounts(self) -> [Headcount] { @baselines.map(baseline => baseline.headcount) }

// If a problem is going on, its last call is the one just made, or else the one from `before`.
pub spec fn Pager.call_follows(
  self,
  before: Pager,
  problem: Problem,
  is_called: Bool,
  elapsed: Duration,
) -> Bool {
  match @last_call(problem) {
    none => true
    some(call) if is_called => call == :unanswered(0s)
    some(call) => before.last_call(problem) is some(earlier) and call == earlier.aged(elapsed)
  }
}

// Each baseline has its tank's true headcount. Its peak can only rise while its low oxygen stays
// acknowledged, and otherwise follows the readings. A silence leaves it alone.
pub spec fn Pager.baselines_follow(
  self,
  before: Pager,
  tanks: [Tank],
  machines: [Machine],
) -> Bool {
  @baselines.size == tanks.size
    and before.baselines.size == tanks.size
    and every id, baseline in @baselines {
      is_acknowledged = @last_call(:low_oxygen(id)) is some(:acknowledged)
      baseline.headcount.is_true_of(machines, id)
        and baseline.peak == before.baselines[id].peak_after(tanks[id], is_acknowledged)
    }
}

// Finds a step's problems, and returns those that the keeper has to be called about now.
pub fn Pager.update(
  edit self,
  tanks: [Tank],
  machines: [Machine],
  elapsed: Duration,
  timing: Timing,
) -> List<Problem> {
  proved require @baselines.size == tanks.size
  spec before = old self
  claim @baselines_follow(before, tanks, machines)
  claim every problem: Problem {
    is_real = problem.is_real(tanks, machines, timing)
    is_news = before.has_worsened(problem, tanks, @headcounts())
      or not before.can_wait(problem, elapsed, timing.reminder)

    result.has(problem) == (is_real and is_news)
      and (@last_call(problem) is not none) == is_real
      and @call_follows(before, problem, result.has(problem), elapsed)
  }

  counts = List.filled_by(tanks.size, id => Headcount(machines, id))
  problems = find_problems(tanks, machines, counts, timing)

  // Calls lapse first, so that this very step makes them again. The baselines move last, since the
  // lapses go by the old ones, and a peak is held only while its acknowledgement still stands.
  @lapse_where_worse(tanks, counts)
  due = @advance(problems, elapsed, timing.reminder)
  @update_baselines(tanks, counts)
  due
}

fn Pager.is_acknowledged(self, problem: Problem) -> Bool {
  @calls.get(problem) is some(:acknowledged)
}

// Has the next `advance` call about a problem, if it's still going on.
fn Pager.lapse(edit self, problem: Problem) {
  if edit @calls.get(problem) is some(call) { call = :lapsed }
}

// Makes a new problem of any lack of flow that the next step finds.
pub fn Pager.lapse_after_mend(edit self, machine: MachineId) { @lapse(:no_flow(machine)) }

// It's acknowledged low oxygen that has fallen far under its peak, or a shortage in a tank that has
// fewer of that kind than the last step left.
pub spec fn Pager.has_worsened(self, problem: Problem, tanks: [Tank], counts: [Headcount]) -> Bool {
  match problem {
    :low_oxygen(id) => 0 <= id < min(tanks.size, @baselines.size)
      and @calls.get(problem) is some(:acknowledged)
      and @baselines[id].is_far_above(tanks[id])
    :short_of_pumps(id) => @has_fewer(id, :pump, counts)
    :short_of_aerators(id) => @has_fewer(id, :aerator, counts)
    else => false
  }
}

spec fn Pager.has_fewer(self, id: TankId, kind: Kind, counts: [Headcount]) -> Bool {
  0 <= id < min(counts.size, @baselines.size)
    and counts[id].get(kind) < @baselines[id].headcount.get(kind)
}

fn Pager.lapse_where_worse(edit self, tanks: [Tank], counts: [Headcount]) {
  proved require @baselines.size == tanks.size and counts.size == tanks.size
  claim @baselines == old @baselines
  claim every problem: Problem {
    call = (old self).last_call(problem)
    has_lapsed = call is not none and (old self).has_worsened(problem, tanks, counts)
    @last_call(problem) == if has_lapsed { some(:lapsed) } else { call }
  }

  for id, tank in tanks {
    invariant every problem: Problem {
      call = (old self).last_call(problem)
      has_lapsed = call is not none and (old self).has_worsened(problem, tanks[..id], counts[..id])
      @last_call(problem) == if has_lapsed { some(:lapsed) } else { call }
    }

    if @baselines[id].has_oxygen_fallen(tank) and @is_acknowledged(:low_oxygen(id)) {
      @lapse(:low_oxygen(id))
    }

    for kind in Kind.all {
      if @baselines[id].has_headcount_fallen(counts[id], kind) { @lapse(shortage(kind, id)) }
    }
  }
}

fn Pager.update_baselines(edit self, tanks: [Tank], counts: [Headcount]) {
  proved require @baselines.size == tanks.size and counts.size == tanks.size
  claim identical(@calls, old @calls) and @baselines.size == tanks.size
  claim every id, baseline in @baselines {
    is_acknowledged = @last_call(:low_oxygen(id)) is some(:acknowledged)
    baseline.headcount == counts[id]
      and baseline.peak == (old @baselines)[id].peak_after(tanks[id], is_acknowledged)
  }

  for id, tank in tanks {
    is_acknowledged = @is_acknowledged(:low_oxygen(id))
    @baselines[id].update(tank, counts[id], is_acknowledged)
  }
}

// The keeper has acknowledged the problem, or was called about it less than `reminder` ago.
pub spec fn Pager.can_wait(self, problem: Problem, elapsed: Duration, reminder: Duration) -> Bool {
  match @calls.get(problem) {
    some(:acknowledged) => true
    some(:unanswered(ago)) => ago + elapsed < reminder
    some(:lapsed) | none => false
  }
}

// Returns the problems to call about now: the new ones, and those whose call has gone unanswered
// for `reminder`. A problem that has ended is forgotten, so it's new if it comes back.
fn Pager.advance(
  edit self,
  problems: [Problem],
  elapsed: Duration,
  reminder: Duration,
) -> List<Problem> {
  claim every problem: Problem {
    result.has(problem)
      == (problems.has(problem) and not (old self).can_wait(problem, elapsed, reminder))
  }

  claim every problem: Problem {
    match @last_call(problem) {
      none => not problems.has(problem)
      some(call) if result.has(problem) => call == :unanswered(0s)
      some(call) => problems.has(problem)
        and (old self).last_call(problem) is some(earlier)
        and call == earlier.aged(elapsed)
    }
  }

  var calls = Map<Problem, Call>(), due = List<Problem>()
  for problem in problems {
    match @calls.get(problem) {
      some(:acknowledged) => calls[problem] = :acknowledged
      some(:unanswered(ago)) if ago + elapsed < reminder =>
        calls[problem] = :unanswered(ago + elapsed)
      else => {
        calls[problem] = :unanswered(0s)
        due.push(problem)
      }
    }
  }

  @calls = calls
  due
}

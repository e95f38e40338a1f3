import ./src/samples { aerator, pump, running, tank }

// Takes a step with good oxygen in every tank, and returns just its starts and stops.
fn Hatchery.switches(edit self, now: Duration) -> List<Instruction> {
  for id in 0..@tanks.size { @report_oxygen(id, 9.00) }
  @step(now).filter(instruction => instruction is :start(_) | :stop(_))
}

test "the machines with the fewest running minutes start first" {
  machines = [pump(30m), pump(10m), pump(20m), aerator(2m), aerator(1m)]
  var hatchery = Hatchery([tank(2, 1)], machines)
  expect hatchery.switches(0s) == [:start(1), :start(2), :start(4)]
  expect hatchery.switches(1s) == []
}

test "a tie goes to the pump that's listed first" {
  var hatchery = Hatchery([tank()], [pump(2h), pump(1h), pump(1h)])
  expect hatchery.switches(0s) == [:start(1)]
}

test "one pump can be the duty pump of two tanks" {
  var hatchery = Hatchery([tank(), tank()], [pump(1h, [0, 1]), pump(0h, [0, 1])])
  expect hatchery.switches(0s) == [:start(1)]
}

test "a pump that's already running is left to run" {
  var hatchery = Hatchery([tank()], [pump(), running(pump(1h))])
  expect hatchery.switches(0s) == []
}

test "a hatchery with no tanks has nothing to do" {
  var hatchery = Hatchery([], [])
  expect hatchery.step(0s) == []
}

test "only a running machine wears" {
  var hatchery = Hatchery([tank()], [pump(1h), pump(2h)])
  for now in [500s, 501s, 510s] { _ = hatchery.switches(now) }
  expect hatchery.running_time(0) == 1h + 10s and hatchery.running_time(1) == 2h
  expect hatchery.running_time(each(-1, 2)) is none
}

test "time goes on from wherever the clock is set back to" {
  var hatchery = Hatchery([tank()], [pump()])
  for now in [1h, 1h + 3s, -5s, -1s] { _ = hatchery.switches(now) }
  expect hatchery.running_time(0) == 7s
}

test "a machine with a fault is stopped, and a standby takes over" {
  var hatchery = Hatchery([tank(1, 1)], [pump(), pump(1h), aerator(), aerator(1h)])
  expect hatchery.switches(0s) == [:start(0), :start(2)]
  for machine in [0, 2] { hatchery.report_fault(machine) }
  expect hatchery.switches(1s) == [:start(1), :start(3), :stop(0), :stop(2)]
}

test "even a tank's only pump stays off until its fault is cleared" {
  var hatchery = Hatchery([tank()], [pump()])
  hatchery.report_fault(0)
  expect hatchery.switches(0s) == []
  hatchery.clear_fault(0)
  expect hatchery.switches(1s) == [:start(0)]
}

test "a fault that comes and goes between two steps restarts the machine" {
  var hatchery = Hatchery([tank()], [pump()])
  _ = hatchery.switches(0s)
  hatchery.report_fault(0)
  hatchery.clear_fault(0)
  expect hatchery.switches(1s) == [:stop(0)]
  expect hatchery.switches(2s) == [:start(0)]
}

test "clearing a fault that wasn't reported doesn't disturb a machine" {
  var hatchery = Hatchery([tank()], [pump()])
  _ = hatchery.switches(0s)
  hatchery.clear_fault(0)
  expect hatchery.switches(1s) == []
}

test "a report about a machine that doesn't exist is refused" {
  var hatchery = Hatchery([tank()], [pump()])
  machine = each(-1, 1)
  expect hatchery.report_flow(machine, 100) fails :no_such_machine
  expect hatchery.report_fault(machine) fails :no_such_machine
  expect hatchery.clear_fault(machine) fails :no_such_machine
  expect hatchery.report_mended(machine) fails :no_such_machine
  expect hatchery.ask_for(machine) fails :no_such_machine
  expect hatchery.give_back(machine) fails :no_such_machine
  expect hatchery.service_state(machine) is none
}

test "an aerator has no flow to report, but can be mended" {
  var hatchery = Hatchery([tank()], [pump(), aerator()])
  expect hatchery.report_flow(1, 100) fails :not_a_pump
  expect hatchery.report_mended(1) succeeds
}

test "oxygen for a tank that doesn't exist is refused" {
  var hatchery = Hatchery([tank()], [pump()])
  expect hatchery.report_oxygen(each(-1, 1), 9.00) fails :no_such_tank
}

test "an impossible oxygen reading doesn't get the fish fed" {
  var hatchery = Hatchery([tank()], [pump()])
  expect hatchery.report_oxygen(0, 100.01) fails :impossible_oxygen
  expect hatchery.step(0s).has(:pause_feeding(0))
}

test "oxygen is refused under 0.00 as it is over 100.00, but a negative flow is taken" {
  var hatchery = Hatchery([tank()], [pump()])
  expect hatchery.report_oxygen(0, each<Oxygen>(-0.01, 100.01)) fails :impossible_oxygen
  expect hatchery.report_oxygen(0, each<Oxygen>(0.00, 100.00)) succeeds
  expect hatchery.report_flow(0, -5) succeeds
}

test "a flow is refused only if it's over its own pump's limit" {
  var hatchery = Hatchery([tank()], [pump(), MachineSetup { ..pump(), max_flow: 500 }])
  expect hatchery.report_flow(0, Int.max_value()) succeeds
  expect hatchery.report_flow(1, 500) succeeds
  expect hatchery.report_flow(1, 501) fails :impossible_flow
}

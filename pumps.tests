import ./src/samples { aerator, pump, tank }

test "the machines with the fewest running minutes start first" {
  machines = [pump(30m), pump(10m), pump(20m), aerator(2m), aerator(1m)]
  var hatchery = Hatchery([tank(2, 1)], machines)
  expect hatchery.step(0s) == [:start(1), :start(2), :start(4)]
  expect hatchery.step(1s) == []
}

test "a tie goes to the pump that's listed first" {
  var hatchery = Hatchery([tank()], [pump(2h), pump(1h), pump(1h)])
  expect hatchery.step(0s) == [:start(1)]
}

test "one pump can be the duty pump of two tanks" {
  var hatchery = Hatchery([tank(), tank()], [pump(1h, [0, 1]), pump(0h, [0, 1])])
  expect hatchery.step(0s) == [:start(1)]
}

test "a pump that's already running is left to run" {
  var hatchery = Hatchery([tank()], [pump(), MachineSetup { ..pump(1h), is_running: true }])
  expect hatchery.step(0s) == []
}

test "a hatchery with no tanks has nothing to do" {
  var hatchery = Hatchery([], [])
  expect hatchery.step(0s) == []
}

test "only a running machine wears" {
  var hatchery = Hatchery([tank()], [pump(1h), pump(2h)])
  for now in [500s, 501s, 510s] { _ = hatchery.step(now) }
  expect hatchery.running_time(0) == 1h + 10s and hatchery.running_time(1) == 2h
  expect hatchery.running_time(each(-1, 2)) is none
}

test "time goes on from wherever the clock is set back to" {
  var hatchery = Hatchery([tank()], [pump()])
  for now in [1h, 1h + 3s, -5s, -1s] { _ = hatchery.step(now) }
  expect hatchery.running_time(0) == 7s
}

test "a machine with a fault is stopped, and a standby takes over" {
  var hatchery = Hatchery([tank(1, 1)], [pump(), pump(1h), aerator(), aerator(1h)])
  expect hatchery.step(0s) == [:start(0), :start(2)]
  for machine in [0, 2] { hatchery.report_fault(machine) }
  expect hatchery.step(1s) == [:start(1), :start(3), :stop(0), :stop(2)]
}

test "even a tank's only pump stays off until its fault is cleared" {
  var hatchery = Hatchery([tank()], [pump()])
  hatchery.report_fault(0)
  expect not hatchery.step(0s).has(:start(0))
  hatchery.clear_fault(0)
  expect hatchery.step(1s) == [:start(0)]
}

test "a fault that comes and goes between two steps restarts the machine" {
  var hatchery = Hatchery([tank()], [pump()])
  _ = hatchery.step(0s)
  hatchery.report_fault(0)
  hatchery.clear_fault(0)
  expect hatchery.step(1s).has(:stop(0))
  expect hatchery.step(2s) == [:start(0)]
}

test "clearing a fault that wasn't reported doesn't disturb a machine" {
  var hatchery = Hatchery([tank()], [pump()])
  _ = hatchery.step(0s)
  hatchery.clear_fault(0)
  expect hatchery.step(1s) == []
}

test "a report about a machine that doesn't exist is refused" {
  var hatchery = Hatchery([tank()], [pump()])
  machine = each(-1, 1)
  expect hatchery.report_flow(machine, 100) fails :no_such_machine
  expect hatchery.report_fault(machine) fails :no_such_machine
  expect hatchery.clear_fault(machine) fails :no_such_machine
}

test "an aerator has no flow to report" {
  var hatchery = Hatchery([tank()], [pump(), aerator()])
  expect hatchery.report_flow(1, 100) fails :not_a_pump
}

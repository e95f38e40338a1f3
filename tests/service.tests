import /src/samples { aerator, pump, running, tank }
import /src/timing { Timing }
import ./rig { Rig }

test "a machine that's out stays off for a short tank, and its fault waits until it's back" {
  var rig = Rig([tank()], [pump(), pump(1h)])
  rig.hatchery.ask_for(0)
  expect rig.all_but_feeding_until(5m) == [(0s, :start(1)), (0s, :release(0))]
  rig.hatchery.report_fault(0)
  expect rig.all_but_feeding_until(6m) == [] and rig.hatchery.problems() == []
  rig.hatchery.clear_fault(0)
  expect rig.all_but_feeding_until(20m) == []
  rig.hatchery.report_fault(1)
  expect rig.all_but_feeding_until(22m)
    == [(20m, :stop(1)), (20m, :call_keeper(:short_of_pumps(0))), (20m, :call_keeper(:fault(1)))]

  rig.hatchery.report_fault(0)
  expect rig.all_but_feeding_until(25m) == []
  rig.hatchery.give_back(0)
  expect rig.all_but_feeding_until(27m) == [(25m, :call_keeper(:fault(0)))]
  expect rig.hatchery.service_state(0) == :on_test
  rig.hatchery.clear_fault(0)
  expect rig.all_but_feeding_through(27m) == [(27m, :start(0))]
}

test "a fault that stops an asked machine releases it, and it doesn't restart" {
  var rig = Rig([tank()], [pump()])
  rig.run_until(1m)
  rig.hatchery.ask_for(0)
  rig.hatchery.report_fault(0)
  rig.hatchery.clear_fault(0)
  expect rig.all_but_feeding_until(5m)
    == [(1m, :stop(0)), (1m, :release(0)), (1m, :call_keeper(:short_of_pumps(0)))]
}

test "a fault that was acknowledged before a service is called again after it" {
  var rig = Rig([tank()], [pump(), pump(1h)])
  rig.hatchery.report_fault(1)
  rig.run_until(1m)
  rig.hatchery.acknowledge(:fault(1))
  rig.hatchery.ask_for(1)
  expect rig.all_but_feeding_through(1m) == [(1m, :release(1))]
  rig.hatchery.give_back(1)
  rig.hatchery.acknowledge(:fault(1))
  expect rig.all_but_feeding_until(2m) == [(1m + 1s, :call_keeper(:fault(1)))]
}

test "giving a pump back mends it only if it was out" {
  var rig = Rig([tank()], [pump(), pump(1h)])
  rig.flows[0] = 0
  rig.run_until(1m)
  if each(false, true) { rig.hatchery.ask_for(0) }
  rig.hatchery.give_back(0)
  expect rig.all_but_feeding_until(2m) == [] and rig.hatchery.problems() == [:no_flow(0)]
  rig.hatchery.ask_for(0)
  expect rig.all_but_feeding_until(3m) == [(2m, :release(0))] and rig.hatchery.problems() == []
  rig.hatchery.give_back(0)
  rig.run_until(3m + 1s)
  expect rig.hatchery.problems() == []
}

test "a running pump is replaced, released, given back and tested" {
  var rig = Rig([tank()], [pump(), pump(100h)])
  expect rig.all_but_feeding_until(1m) == [(0s, :start(0))]
  rig.hatchery.ask_for(0)
  expect rig.all_but_feeding_through(1m + 5s) == [(1m, :start(1))]
  expect rig.hatchery.service_state(0) == :asked_for
  expect rig.all_but_feeding_through(1m + 6s) == [(1m + 6s, :stop(0)), (1m + 6s, :release(0))]
  expect rig.hatchery.service_state(0) == :out
  expect rig.all_but_feeding_until(2m) == []
  rig.hatchery.ask_for(0)
  expect rig.all_but_feeding_until(1h) == []
  rig.hatchery.give_back(0)
  expect rig.all_but_feeding_until(1h + 5m) == [(1h, :start(0))]
  expect rig.hatchery.service_state(0) == :on_test
  expect rig.all_but_feeding_through(1h + 5m) == [(1h + 5m, :stop(1))]
  expect rig.hatchery.service_state(0) == :in_service
}

test "if a replacement fails, the next is tried" {
  var rig = Rig([tank()], [pump(), pump(1h), pump(2h)])
  rig.flows[1] = 0
  expect rig.all_but_feeding_until(10m) == [(0s, :start(0))]
  rig.hatchery.ask_for(0)
  expect rig.all_but_feeding_through(10m + 36s) == [
    (10m, :start(1)),
    (10m + 30s, :start(2)),
    (10m + 30s, :stop(1)),
    (10m + 30s, :call_keeper(:no_flow(1))),
    (10m + 36s, :stop(0)),
    (10m + 36s, :release(0)),
  ]
}

test "two pumps that are asked for are replaced in turn, with no step between" {
  var rig = Rig([tank(2)], [pump(), pump(1h), pump(2h), pump(3h)])
  rig.run_until(10m)
  for id in [1, 0] { rig.hatchery.ask_for(id) }
  expect rig.all_but_feeding_until(1h) == [
    (10m, :start(2)),
    (10m + 6s, :start(3)),
    (10m + 6s, :stop(0)),
    (10m + 6s, :release(0)),
    (10m + 12s, :stop(1)),
    (10m + 12s, :release(1)),
  ]
}

test "a swap's replacement that's asked for is stopped even while it's proving" {
  var rig = Rig([tank()], [running(pump(100h)), pump()])
  expect rig.all_but_feeding_through(5m) == [(5m, :start(1))]
  rig.hatchery.ask_for(1)
  expect rig.all_but_feeding_until(1h) == [(5m + 1s, :stop(1)), (5m + 1s, :release(1))]
}

test "a pump that's asked for while it's proving is replaced like any other" {
  var rig = Rig([tank()], [running(pump()), pump(1h)])
  rig.hatchery.ask_for(0)
  expect rig.all_but_feeding_until(1h) == [(0s, :start(1)), (6s, :stop(0)), (6s, :release(0))]
}

test "a spare in one tank runs on while another tank's replacement is proving" {
  machines = [running(pump(0h, [0, 1])), running(pump(1h, [0])), pump(1h, [1])]
  var rig = Rig([tank(), tank()], machines)
  expect rig.all_but_feeding_until(5m) == []
  rig.hatchery.ask_for(0)
  expect rig.all_but_feeding_until(1h)
    == [(5m, :start(2)), (5m + 6s, :stop(0)), (5m + 6s, :release(0))]
}

test "if a request is withdrawn, its replacement runs on, and nothing is released" {
  var rig = Rig([tank()], [pump(), pump(1h)])
  rig.run_until(10m)
  rig.hatchery.ask_for(0)
  expect rig.all_but_feeding_through(10m) == [(10m, :start(1))]
  rig.hatchery.give_back(0)
  expect rig.all_but_feeding_until(1h) == [(10m + 6s, :stop(0))]
}

test "a last resort is no replacement, so the pump can't be spared" {
  var rig = Rig([tank()], [pump(), pump(1h)])
  rig.flows[1] = 0
  expect rig.all_but_feeding_until(10m) == [(0s, :start(0))]
  rig.hatchery.ask_for(0)
  expect rig.all_but_feeding_through(20m + 30s) == [
    (10m, :start(1)),
    (10m + 30s, :stop(1)),
    (10m + 30s, :call_keeper(:cannot_be_spared(0))),
    (10m + 30s, :call_keeper(:no_flow(1))),
    (20m + 30s, :call_keeper(:cannot_be_spared(0))),
    (20m + 30s, :call_keeper(:no_flow(1))),
  ]
}

test "a tank's only pump can't be spared, even with no flow" {
  var rig = Rig([tank()], [pump()])
  rig.flows[0] = 0
  rig.run_until(1m)
  rig.hatchery.ask_for(0)
  expect rig.all_but_feeding_until(5m) == [(1m, :call_keeper(:cannot_be_spared(0)))]
}

test "no tank starts a replacement until all that need one have one" {
  var rig = Rig([tank(), tank()], [pump(0h, [0, 1]), pump(1h, [0]), pump(1h, [1])])
  expect rig.all_but_feeding_until(5m) == [(0s, :start(0))]
  rig.hatchery.ask_for(2)
  expect rig.all_but_feeding_until(10m) == [(5m, :release(2))]
  rig.hatchery.ask_for(0)
  expect rig.all_but_feeding_until(25m)
    == [(10m, :call_keeper(:cannot_be_spared(0))), (20m, :call_keeper(:cannot_be_spared(0)))]

  rig.hatchery.give_back(2)
  expect rig.all_but_feeding_through(25m) == [(25m, :start(1)), (25m, :start(2))]
  expect rig.hatchery.problems() == []
  expect rig.all_but_feeding_through(30m) == [(30m, :stop(0)), (30m, :release(0))]
}

test "no aerator can be spared in low oxygen, and afterward the asked one stops first" {
  var rig = Rig([tank(1, 1)], [pump(), aerator(), aerator(1h)])
  expect rig.all_but_feeding_until(10m) == [(0s, :start(0)), (0s, :start(1))]
  rig.oxygen[0] = 5.00
  expect rig.all_but_feeding_until(12m) == [(10m, :start(2)), (10m, :call_keeper(:low_oxygen(0)))]
  rig.hatchery.ask_for(1)
  expect rig.all_but_feeding_until(13m) == [(12m, :call_keeper(:cannot_be_spared(1)))]
  rig.acknowledge_all()
  expect rig.all_but_feeding_until(15m) == []
  rig.oxygen[0] = 9.00
  expect rig.all_until(1h) == [(25m, :stop(1)), (25m, :release(1)), (25m, :resume_feeding(0))]
}

test "of two that are asked for, the one that's listed first gets the only standby" {
  var rig = Rig([tank(2)], [pump(), pump(1h), pump(2h)])
  expect rig.all_but_feeding_until(10m) == [(0s, :start(0)), (0s, :start(1))]
  for id in [1, 0] { rig.hatchery.ask_for(id) }
  expect rig.all_but_feeding_until(15m) == [
    (10m, :start(2)),
    (10m + 6s, :stop(0)),
    (10m + 6s, :release(0)),
    (10m + 6s, :call_keeper(:cannot_be_spared(1))),
  ]

  rig.hatchery.give_back(1)
  expect rig.all_but_feeding_through(15m) == []
  expect rig.hatchery.service_state(1) == :in_service and rig.hatchery.problems() == []
  expect rig.all_but_feeding_through(1h) == []
}

test "a replacement needn't have rested, and one on test takes over only when the test ends" {
  var rig = Rig([tank()], [pump(), pump(1h)])
  expect rig.all_but_feeding_until(10m) == [(0s, :start(0))]
  rig.hatchery.ask_for(0)
  expect rig.all_but_feeding_until(20m)
    == [(10m, :start(1)), (10m + 6s, :stop(0)), (10m + 6s, :release(0))]
  rig.hatchery.give_back(0)
  expect rig.all_but_feeding_until(26m) == [(20m, :start(0)), (25m, :stop(1))]
  rig.hatchery.ask_for(0)
  expect rig.all_but_feeding_until(30m)
    == [(26m, :start(1)), (26m + 6s, :stop(0)), (26m + 6s, :release(0))]
  rig.hatchery.give_back(0)
  rig.hatchery.ask_for(1)
  expect rig.all_but_feeding_through(35m) == [(30m, :start(0)), (35m, :stop(1)), (35m, :release(1))]
}

// Pump 0 is on duty. Pump 1, which is far more worn, is given back before the step at 10 minutes.
fn worn_pump_given_back() -> Rig {
  var rig = Rig([tank()], [pump(), pump(100h)])
  rig.hatchery.ask_for(1)
  rig.run_until(10m)
  rig.hatchery.give_back(1)
  rig
}

test "after its test, a machine is stopped like any other spare" {
  var rig = worn_pump_given_back()
  expect rig.all_but_feeding_until(1h) == [(10m, :start(1)), (15m, :stop(1))]
}

test "a fault ends a test, which isn't begun again" {
  var rig = worn_pump_given_back()
  rig.run_until(11m)
  rig.hatchery.report_fault(1)
  rig.hatchery.clear_fault(1)
  expect rig.all_but_feeding_until(1h) == [(11m, :stop(1)), (11m, :call_keeper(:fault(1)))]
  expect rig.hatchery.service_state(1) == :in_service
}

test "not even a pump with no flow is stopped on account of one that's on test" {
  var rig = worn_pump_given_back()
  rig.run_until(11m)
  rig.flows[0] = 0
  expect rig.all_but_feeding_until(20m) == [(11m, :call_keeper(:no_flow(0))), (15m, :stop(0))]
}

test "a test outlasts a request that's withdrawn, and a second giving back" {
  var rig = worn_pump_given_back()
  earlier = rig.all_but_feeding_until(each(10m, 11m))
  if each(false, true) { rig.hatchery.ask_for(1) }
  rig.hatchery.give_back(1)
  expect rig.hatchery.service_state(1) == :on_test
  expect earlier + rig.all_but_feeding_until(1h) == [(10m, :start(1)), (15m, :stop(1))]
}

test "a machine that's asked for again before its test is released, and not started" {
  var rig = worn_pump_given_back()
  rig.hatchery.ask_for(1)
  expect rig.hatchery.service_state(1) == :asked_for
  expect rig.all_but_feeding_until(1h) == [(10m, :release(1))]
}

test "a test run begins before a standby is chosen" {
  var rig = Rig([tank()], [pump(), pump(1h), pump(2h)])
  rig.hatchery.ask_for(2)
  rig.run_until(10m)
  rig.hatchery.report_fault(0)
  rig.hatchery.give_back(2)
  expect rig.switches_until(1h) == [(10m, :start(2)), (10m, :stop(0))]
}

test "a pump is left out after eight hours, and if it fails its test the other runs on" {
  var rig = Rig([tank()], [pump(), pump(100h)])
  rig.flows[1] = 0
  expect rig.all_but_feeding_until(1m) == [(0s, :start(0))]
  rig.hatchery.ask_for(1)
  expect rig.all_but_feeding_until(8h + 15m) == [
    (1m, :release(1)),
    (8h + 1m, :call_keeper(:left_out(1))),
    (8h + 11m, :call_keeper(:left_out(1))),
  ]

  rig.hatchery.give_back(1)
  expect rig.all_but_feeding_until(8h + 25m) == [
    (8h + 15m, :start(1)),
    (8h + 15m + 30s, :stop(1)),
    (8h + 15m + 30s, :call_keeper(:no_flow(1))),
  ]
}

test "the daemon sets the time for being left out, and each release begins it afresh" {
  var rig = Rig([tank()], [pump(), aerator()], Timing { left_out: 1m })
  rig.hatchery.ask_for(1)
  rig.run_until(30s)
  rig.hatchery.ask_for(1)
  expect rig.all_but_feeding_until(2m) == [(1m, :call_keeper(:left_out(1)))]
  rig.hatchery.acknowledge(:left_out(1))
  expect rig.all_but_feeding_until(30m) == [] and rig.hatchery.problems() == [:left_out(1)]
  rig.hatchery.give_back(1)
  rig.hatchery.ask_for(1)
  expect rig.all_but_feeding_until(35m) == [(30m, :release(1)), (31m, :call_keeper(:left_out(1)))]
}

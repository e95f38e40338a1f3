import /src/samples { aerator, pump, running, tank }
import /src/setup { MachineSetup, TankSetup }
import /src/timing { Timing }
import ./rig { Rig }

// A healthy hatchery that exercises a machine once it has stood for an hour.
fn hourly(machines: [MachineSetup], tanks: [TankSetup] = [tank()]) -> Rig {
  Rig.healthy(tanks, machines, Timing { idle_before_exercise: 1h })
}

test "a pump that has stood for seven days runs for five minutes" {
  var rig = Rig.healthy([tank()], [pump(), pump(8000h)])
  expect rig.all_but_feeding_until(168h) == [(0s, :start(0))]
  expect rig.hatchery.service_state(1) == :in_service
  expect rig.all_but_feeding_through(168h) == [(168h, :start(1))]
  expect rig.hatchery.service_state(1) == :on_test
  expect rig.all_but_feeding_until(168h + 5m) == []
  expect rig.hatchery.service_state(1) == :on_test
  expect rig.all_but_feeding_through(168h + 5m) == [(168h + 5m, :stop(1))]
  expect rig.hatchery.service_state(1) == :in_service
  expect rig.hatchery.running_time(1) == 8000h + 5m
}

test "machines are exercised one at a time, and a tie goes to the one that's listed first" {
  var rig = hourly([pump(), pump(200h), pump(100h), aerator()])
  expect rig.all_but_feeding_through(1h + 5m)
    == [(0s, :start(0)), (1h, :start(1)), (1h + 5m, :stop(1))]
  for id in 0..4 { expect rig.hatchery.service_state(id) == :in_service }
  expect rig.all_but_feeding_through(2h + 10m) == [
    (1h + 5m + 1s, :start(2)),
    (1h + 10m + 1s, :stop(2)),
    (1h + 10m + 2s, :start(3)),
    (1h + 15m + 2s, :stop(3)),
    (2h + 5m, :start(1)),
    (2h + 10m, :stop(1)),
  ]
}

test "an exercise is no mend, so a lack of flow stands until the pump proves its flow" {
  var rig = hourly([pump(), pump(100h)])
  rig.flows[1] = 0
  var history = rig.all_but_feeding_until(1h + 30s)
  while rig.now <= 3h + 1m + 5s {
    if rig.now == 1h + 1m { rig.hatchery.acknowledge(:no_flow(1)) }
    if rig.now == 3h { rig.flows[1] = 150 }
    history += rig.all_but_feeding_through(rig.now)
    expect rig.hatchery.problems() == [:no_flow(1)]
  }

  history += rig.all_but_feeding_through(3h + 1m + 6s)
  expect rig.hatchery.problems() == []
  expect history + rig.all_but_feeding_through(3h + 6m) == [
    (0s, :start(0)),
    (1h, :start(1)),
    (1h + 30s, :stop(1)),
    (1h + 30s, :call_keeper(:no_flow(1))),
    (2h + 30s, :start(1)),
    (2h + 1m, :stop(1)),
    (3h + 1m, :start(1)),
    (3h + 6m, :stop(1)),
  ]
}

test "after an exercise the more worn pump stops, wherever the clock began" {
  origin = each(0h, 500h, -500h)
  var rig = hourly([pump(), pump()])
  rig.now = origin
  expect rig.all_but_feeding_through(origin + 2h)
    == [(origin, :start(0)), (origin + 1h, :start(1)), (origin + 1h + 5m, :stop(0))]
}

test "the machine that has stood longest goes first, in whichever tank it is" {
  found_running = running(aerator())
  machines = [found_running, pump(), pump(100h), pump(0h, [1]), pump(100h, [1])]
  var rig = hourly(machines, [tank(), tank()])
  expect rig.all_but_feeding_through(1h + 15m + 2s) == [
    (0s, :start(1)),
    (0s, :start(3)),
    (5m, :stop(0)),
    (1h, :start(2)),
    (1h + 5m, :stop(2)),
    (1h + 5m + 1s, :start(4)),
    (1h + 10m + 1s, :stop(4)),
    (1h + 10m + 2s, :start(0)),
    (1h + 15m + 2s, :stop(0)),
  ]
}

test "an exercise waits for the test of a machine that was given back" {
  var rig = hourly([pump(), pump(100h), pump(200h)])
  expect rig.all_but_feeding_until(10m) == [(0s, :start(0))]
  rig.hatchery.ask_for(2)
  expect rig.all_but_feeding_until(58m) == [(10m, :release(2))]
  rig.hatchery.give_back(2)
  expect rig.all_but_feeding_through(1h + 8m + 1s)
    == [(58m, :start(2)), (1h + 3m, :stop(2)), (1h + 3m + 1s, :start(1)), (1h + 8m + 1s, :stop(1))]
}

test "a pump that's being exercised counts toward the duty, and is swapped only afterward" {
  var rig = hourly([pump(), pump(200h), pump(100h)])
  expect rig.all_but_feeding_until(1h + 2m) == [(0s, :start(0)), (1h, :start(1))]
  rig.hatchery.report_fault(0)
  expect rig.all_but_feeding_until(1h + 3m)
    == [(1h + 2m, :stop(0)), (1h + 2m, :call_keeper(:fault(0)))]
  rig.hatchery.acknowledge(:fault(0))
  expect rig.all_but_feeding_through(1h + 5m) == [(1h + 5m, :start(2))]
  expect rig.hatchery.service_state(2) == :in_service
  expect rig.all_but_feeding_through(1h + 30m) == [(1h + 5m + 6s, :stop(1))]
}

// Pump 1 is on duty, and aerator 2 is idle. Pump 0 has just tripped `count` times, a second apart.
fn after_trips(count: Int) -> Rig {
  var rig = hourly([pump(100h), pump(), aerator()])
  rig.hatchery.report_fault(1)
  for trip in 1..=count {
    expect rig.switches_until(rig.now + 1s).any(((_, told)) => told == :start(0))
    if trip == count { rig.hatchery.clear_fault(1) }
    rig.hatchery.report_fault(0)
    rig.hatchery.clear_fault(0)
    rig.run_until(rig.now + 1s)
  }

  rig
}

test "a machine that keeps tripping isn't exercised until it's mended, and holds up no other" {
  var rig = after_trips(3)
  expect rig.switches_until(3h)
    == [(1h, :start(2)), (1h + 5m, :stop(2)), (2h + 5m, :start(2)), (2h + 10m, :stop(2))]

  rig.hatchery.report_mended(0)
  expect rig.all_but_feeding_through(3h + 5m) == [(3h, :start(0)), (3h + 5m, :stop(0))]
}

test "an exercise leaves the count of trips standing, and a fault during it adds one" {
  var rig = after_trips(2)
  expect rig.all_but_feeding_until(1h + 6m)
    == [(1h, :start(2)), (1h + 5m, :stop(2)), (1h + 5m + 1s, :start(0))]
  rig.hatchery.report_fault(0)
  expect rig.all_but_feeding_through(1h + 6m) == [
    (1h + 6m, :stop(0)),
    (1h + 6m, :call_keeper(:fault(0))),
    (1h + 6m, :call_keeper(:keeps_tripping(0))),
  ]

  expect rig.hatchery.service_state(0) == :in_service
}

test "a machine with a fault is passed over, and exercised as soon as that's cleared" {
  var rig = hourly([pump(), pump(100h), aerator()])
  rig.hatchery.report_fault(1)
  expect rig.switches_until(90m) == [(0s, :start(0)), (1h, :start(2)), (1h + 5m, :stop(2))]
  rig.hatchery.clear_fault(1)
  expect rig.all_but_feeding_until(2h) == [(90m, :start(1)), (95m, :stop(1))]
}

test "a machine that's asked for or out is passed over" {
  var rig = hourly([pump(), pump(100h), aerator()])
  rig.run_until(each(10m, 1h))
  rig.hatchery.ask_for(1)
  expect rig.switches_until(2h) == [(1h, :start(2)), (1h + 5m, :stop(2))]
}

test "a machine that's given back never waits for an exercise, and one step may begin both" {
  back = each(1h, 1h + 2m)
  var rig = hourly([pump(), pump(100h), pump(200h)])
  rig.hatchery.ask_for(1)
  rig.run_until(1h)
  earlier = rig.all_but_feeding_until(back)
  rig.hatchery.give_back(1)
  expect Set.of(earlier + rig.all_but_feeding_until(2h))
    == Set.of([(1h, :start(2)), (1h + 5m, :stop(2)), (back, :start(1)), (back + 5m, :stop(1))])
}

test "a machine whose test is waiting for its fault to clear holds up no exercise" {
  var rig = hourly([pump(), pump(100h), aerator()])
  rig.hatchery.ask_for(1)
  rig.run_until(10m)
  rig.hatchery.report_fault(1)
  rig.hatchery.give_back(1)
  expect rig.switches_until(2h) == [(1h, :start(2)), (1h + 5m, :stop(2))]
  expect rig.hatchery.service_state(1) == :on_test
}

test "a pump that's asked for runs until the exercise of its replacement has ended" {
  var rig = hourly([pump(), pump(100h)])
  rig.run_until(1h + 1m)
  rig.hatchery.ask_for(0)
  expect rig.all_but_feeding_until(2h) == [(1h + 5m, :stop(0)), (1h + 5m, :release(0))]
}

test "a pump that's asked for can't be spared again once a last resort has failed its exercise" {
  var rig = hourly([pump(), pump(100h)])
  rig.flows[1] = 0
  rig.run_until(90m)
  rig.hatchery.ask_for(0)
  rig.run_until(90m + 1s)
  rig.acknowledge_all()
  expect rig.all_but_feeding_through(2h + 5m)
    == [(2h + 30s, :start(1)), (2h + 1m, :stop(1)), (2h + 1m, :call_keeper(:cannot_be_spared(0)))]
}

test "a clock that's set back adds no idle time, and a jump forward begins one exercise" {
  var rig = hourly([pump(), pump(100h), aerator()])
  rig.run_until(30m)
  rig.now = -10h
  expect rig.all_but_feeding_until(-10h + 30m) == []
  rig.now = 1000h
  expect rig.all_but_feeding_through(1000h) == [(1000h, :start(1))]
}

test "a pump that low oxygen keeps running after its exercise holds up no other" {
  var rig = hourly([pump(), pump(100h), pump(200h)])
  expect rig.switches_until(1h + 2m) == [(0s, :start(0)), (1h, :start(1))]
  rig.oxygen[0] = 5.00
  expect rig.switches_until(1h + 20m) == [(1h + 5m + 1s, :start(2)), (1h + 10m + 1s, :stop(2))]
  rig.oxygen[0] = 9.00
  expect rig.all_until(2h + 1s) == [
    (1h + 22m, :call_keeper(:low_oxygen(0))),
    (1h + 30m, :stop(1)),
    (1h + 30m, :resume_feeding(0)),
  ]
}

import /src/keeper { Problem }
import /src/samples { aerator, pump, tank }
import ./rig { Rig, times_of }

test "a routine swap doesn't wake the keeper" {
  var rig = Rig([tank(1, 1)], [pump(), pump(), aerator(), aerator()])
  expect rig.calls_until(7h) == []
}

test "a call is repeated until it's acknowledged" {
  var rig = Rig([tank()], [pump(), pump()])
  rig.hatchery.report_fault(1)
  expect rig.calls_until(25m) == [(0m, :fault(1)), (10m, :fault(1)), (20m, :fault(1))]
  rig.hatchery.acknowledge(:fault(1))
  expect rig.calls_until(2h) == []
  expect rig.hatchery.problems() == [:fault(1)]
}

test "answering a call about a pump doesn't stop the reminders of low oxygen elsewhere" {
  var rig = Rig([tank(), tank()], [pump(0h, [0]), pump(0h, [0]), pump(0h, [1])])
  rig.hatchery.report_fault(1)
  rig.oxygen[1] = 4.00
  expect rig.calls_until(1m) == [(0m, :low_oxygen(1)), (0m, :fault(1))]
  rig.hatchery.acknowledge(:fault(1))
  expect rig.calls_until(25m) == [(10m, :low_oxygen(1)), (20m, :low_oxygen(1))]
}

test "a problem that ends and comes back gets a new call" {
  var rig = Rig([tank()], [pump(), pump()])
  rig.hatchery.report_fault(1)
  rig.run_until(1m)
  rig.hatchery.acknowledge(:fault(1))
  rig.hatchery.clear_fault(1)
  expect rig.calls_until(2m) == [] and rig.hatchery.problems() == []
  rig.hatchery.report_fault(1)
  expect rig.calls_until(3m) == [(2m, :fault(1))]
}

test "a problem can't be acknowledged before it begins" {
  var rig = Rig([tank()], [pump()])
  rig.hatchery.acknowledge(:low_oxygen(0))
  rig.oxygen[0] = 4.00
  expect rig.calls_until(1m) == [(0s, :low_oxygen(0))]
}

test "a pump's loss of flow is a problem even after a standby has taken over" {
  var rig = Rig([tank()], [pump(), pump()])
  rig.flows[0] = 0
  expect rig.calls_until(11m) == [(30s, :no_flow(0)), (10m + 30s, :no_flow(0))]
  rig.hatchery.report_mended(0)
  expect rig.calls_until(1h) == []
}

test "the keeper hears when a tank has run out of standbys" {
  var rig = Rig([tank(1, 1)], [pump(), pump(), aerator()])
  rig.flows = [0, 0, none]
  rig.hatchery.report_fault(2)
  expect rig.calls_until(5m) == [
    (0s, :short_of_aerators(0)),
    (0s, :fault(2)),
    (30s, :no_flow(0)),
    (60s, :short_of_pumps(0)),
    (60s, :no_flow(1)),
  ]
}

test "acknowledging a silent sensor doesn't hush the low reading that it comes back with" {
  var rig = Rig([tank()], [pump()])
  rig.oxygen[0] = none
  expect rig.calls_until(1m) == [(0s, :silent_oxygen_sensor(0))]
  rig.acknowledge_all()
  rig.oxygen[0] = 3.00
  expect rig.calls_until(2m) == [(1m, :low_oxygen(0))]
}

test "acknowledging a probe's negative error code doesn't hush real low oxygen afterward" {
  var rig = Rig([tank()], [pump(), pump()])
  rig.run_until(10m)
  rig.oxygen[0] = -99.99
  expect rig.all_until(12m)
    == [(11m, :start(1)), (11m, :pause_feeding(0)), (11m, :call_keeper(:silent_oxygen_sensor(0)))]

  rig.acknowledge_all()
  expect rig.all_until(1h) == [] and rig.refused_levels == 50 * 60
  rig.oxygen[0] = 1.50
  expect rig.all_but_feeding_through(1h) == [(1h, :call_keeper(:low_oxygen(0)))]
}

test "a sensor that comes back with good readings raises no new alarm" {
  var rig = Rig([tank()], [pump()])
  rig.oxygen[0] = none
  rig.run_until(each(1m, 30m))
  rig.oxygen[0] = 9.00
  expect rig.all_until(1h, tick: each(1s, 59s, 1m)).map(((_, told)) => told) == [:resume_feeding(0)]
}

test "oxygen that hovers around the low level is one problem" {
  var rig = Rig([tank()], [pump()])
  var calls = List<(Duration, Problem)>()
  for minute in 1..=9 {
    rig.oxygen[0] = if minute % 2 == 1 { 5.99 } else { 6.01 }
    calls += rig.calls_until(minute * 1m)
  }

  expect calls == [(0s, :low_oxygen(0))]
}

test "the keeper hears if a sensor comes back with readings too low for feeding to resume" {
  var rig = Rig([tank()], [pump()])
  rig.oxygen[0] = none
  rig.run_until(1m)
  rig.oxygen[0] = 6.50
  expect rig.calls_until(30m) == [(12m, :still_unfed(0)), (22m, :still_unfed(0))]

  // Answering that doesn't hush a real shortage.
  rig.hatchery.acknowledge(:still_unfed(0))
  rig.oxygen[0] = 3.00
  expect rig.calls_until(31m) == [(30m, :low_oxygen(0))]
}

test "the keeper hears if a sensor comes back too slow for feeding to resume" {
  var rig = Rig([tank()], [pump()])
  var calls = List<(Duration, Problem)>()
  for second in 0..15 * 60 {
    rig.oxygen[0] = if second % 61 == 1 { 9.00 } else { none }
    calls += rig.calls_until(rig.now + 1s)
  }

  expect calls == [(0s, :silent_oxygen_sensor(0)), (11m + 1s, :still_unfed(0))]
}

// Runs until `time`, and has the keeper acknowledge a problem then. Returns the calls on the way.
fn Rig.acknowledge_at(edit self, time: Duration, problem: Problem) -> List<(Duration, Problem)> {
  calls = @calls_until(time)
  @hatchery.acknowledge(problem)
  calls
}

// The keeper has been called about 5.90 mg/L, and acknowledges it a minute later, which is now.
fn with_low_oxygen_acknowledged() -> Rig {
  var rig = Rig([tank()], [pump()])
  rig.oxygen[0] = 5.90
  expect rig.acknowledge_at(1m, :low_oxygen(0)) == [(0s, :low_oxygen(0))]
  rig
}

test "an acknowledgement lapses when the oxygen is 1.00 under its highest reading since" {
  var rig = with_low_oxygen_acknowledged()
  expect rig.calls_until(20m) == []
  rig.oxygen[0] = 6.80
  expect rig.calls_until(7h) == []
  rig.oxygen[0] = 5.81
  expect rig.calls_until(8h) == []
  rig.oxygen[0] = 5.80
  expect rig.calls_until(8h + 15m) == [(8h, :low_oxygen(0)), (8h + 10m, :low_oxygen(0))]
}

test "acknowledging low oxygen starts the comparison afresh only if it answers a call" {
  var rig = with_low_oxygen_acknowledged()
  expect rig.calls_until(5m) == []
  rig.oxygen[0] = 4.91
  expect rig.acknowledge_at(6m, :low_oxygen(0)) == []
  expect rig.calls_until(8m) == []
  rig.oxygen[0] = 4.90
  expect rig.acknowledge_at(9m, :low_oxygen(0)) == [(8m, :low_oxygen(0))]
  expect rig.calls_until(2h) == []
}

test "a fall doesn't end an acknowledgement until the reading is low" {
  var rig = with_low_oxygen_acknowledged()
  expect rig.calls_until(2m) == []
  rig.oxygen[0] = 9.00
  expect rig.calls_until(3m) == []
  rig.oxygen[0] = 6.00
  expect rig.calls_until(1h) == []
  rig.oxygen[0] = 5.99
  expect rig.calls_until(1h + 1m) == [(1h, :low_oxygen(0))]
}

test "an acknowledgement doesn't cover a fall that no step has seen yet" {
  var rig = Rig([tank()], [pump()])
  rig.oxygen[0] = 5.90
  rig.run_until(1m)
  rig.hatchery.report_oxygen(0, 4.90)
  rig.hatchery.acknowledge(:low_oxygen(0))
  expect rig.calls_until(2m) == [(1m, :low_oxygen(0))]
}

test "if the sensor is silent at the acknowledgement, a fall counts from its last reading" {
  var rig = Rig([tank()], [pump()])
  rig.oxygen[0] = 5.90
  rig.run_until(1m)
  rig.oxygen[0] = none
  expect rig.acknowledge_at(5m, :low_oxygen(0)) == [(2m, :silent_oxygen_sensor(0))]
  expect rig.calls_until(6m) == []
  rig.oxygen[0] = 4.90
  expect rig.calls_until(7m) == [(6m, :low_oxygen(0))]
}

test "a fall to the lowest reading that there is calls the keeper once" {
  var rig = with_low_oxygen_acknowledged()
  rig.oxygen[0] = 0.00
  expect rig.acknowledge_at(2m, :low_oxygen(0)) == [(1m, :low_oxygen(0))]
  expect rig.calls_until(1h) == []
}

// The tank's only pump has never given water, and the keeper acknowledges that now, at a minute.
fn with_no_flow_acknowledged() -> Rig {
  var rig = Rig([tank()], [pump()])
  rig.flows[0] = 0
  expect rig.acknowledge_at(1m, :no_flow(0)) == [(30s, :short_of_pumps(0)), (30s, :no_flow(0))]
  rig.hatchery.acknowledge(:short_of_pumps(0))
  rig
}

test "a pump that still has no flow after a mend is a new problem" {
  var rig = with_no_flow_acknowledged()
  expect rig.calls_until(20m) == []
  rig.hatchery.report_mended(0)
  expect rig.calls_until(35m) == [(20m, :no_flow(0)), (30m, :no_flow(0))]
}

test "a mend that didn't work can't be acknowledged before a step has found that out" {
  var rig = with_no_flow_acknowledged()
  rig.hatchery.report_mended(0)
  expect rig.hatchery.problems() == [:short_of_pumps(0), :no_flow(0)]
  rig.hatchery.acknowledge(:no_flow(0))
  expect rig.acknowledge_at(2m, :no_flow(0)) == [(1m, :no_flow(0))]
  expect rig.calls_until(1h) == []
}

test "a mend that didn't work doesn't wait for a reminder that's on its way" {
  var rig = Rig([tank()], [pump()])
  rig.flows[0] = 0
  rig.run_until(1m)
  rig.hatchery.report_mended(0)
  expect rig.calls_until(12m)
    == [(1m, :no_flow(0)), (10m + 30s, :short_of_pumps(0)), (11m, :no_flow(0))]
}

test "the keeper is called when a tank that they knew was short loses its last pump" {
  var rig = Rig([tank(2)], [pump(), pump()])
  rig.run_until(10m)
  rig.hatchery.ask_for(0)
  rig.run_until(20m)
  rig.hatchery.report_fault(1)
  rig.run_until(21m)
  expect rig.hatchery.problems() == [:short_of_pumps(0), :cannot_be_spared(0), :fault(1)]
  rig.acknowledge_all()
  expect rig.all_but_feeding_until(30m) == []
  rig.hatchery.report_fault(0)
  expect rig.all_but_feeding_through(40m) == [
    (30m, :stop(0)),
    (30m, :release(0)),
    (30m, :call_keeper(:short_of_pumps(0))),
    (40m, :call_keeper(:short_of_pumps(0))),
  ]
}

test "a shortage is called each time it gets worse, even if it had eased, and not as it eases" {
  var rig = Rig([tank(1, 3)], [pump(), aerator(), aerator(), aerator()])
  var history = rig.all_but_feeding_until(10m)
  rig.hatchery.report_fault(1)
  history += rig.all_but_feeding_until(12m)
  rig.hatchery.report_fault(2)
  history += rig.all_but_feeding_until(13m)
  rig.acknowledge_all()
  history += rig.all_but_feeding_until(20m)
  rig.hatchery.clear_fault(1)
  expect rig.all_but_feeding_until(30m) == [(20m, :start(1))]
  rig.hatchery.report_fault(3)
  history += rig.all_but_feeding_until(31m)
  rig.acknowledge_all()
  history += rig.all_but_feeding_through(1h)
  expect times_of(:call_keeper(:short_of_aerators(0)), history) == [10m, 12m, 30m]
}

test "a mend that the next step undoes doesn't make a shortage worse" {
  var rig = Rig([tank()], [pump(), pump(1h)])
  rig.flows[0] = 0
  rig.run_until(1m)
  rig.hatchery.report_fault(1)
  expect rig.switches_until(1m + 30s) == [(1m, :start(0)), (1m, :stop(1))]
  expect rig.hatchery.problems() == [:short_of_pumps(0), :no_flow(0), :fault(1)]
  rig.acknowledge_all()
  rig.hatchery.report_mended(0)
  expect rig.calls_until(2m) == [(1m + 30s, :no_flow(0))]
}

test "a shortage's reminders run from when it got worse, and a fault's from its own call" {
  var rig = Rig.healthy([tank(3)], [pump(), pump(), pump()])
  var history = rig.all_until(10m)
  rig.hatchery.report_fault(0)
  history += rig.all_until(14m)
  rig.hatchery.report_fault(1)
  history += rig.all_but_feeding_through(35m)
  expect times_of(:call_keeper(:short_of_pumps(0)), history) == [10m, 14m, 24m, 34m]
  expect times_of(:call_keeper(:fault(0)), history) == [10m, 20m, 30m]
}

test "after an acknowledged 0.00, a fall is measured from the true reading that follows" {
  var rig = Rig.healthy([tank()], [pump()])
  expect rig.calls_until(10m) == []
  rig.oxygen[0] = 0.00
  expect rig.acknowledge_at(11m, :low_oxygen(0)) == [(10m, :low_oxygen(0))]
  expect rig.calls_until(20m) == []
  rig.oxygen[0] = 1.50
  expect rig.calls_until(30m) == []
  rig.oxygen[0] = 0.51
  expect rig.calls_until(40m) == []
  rig.oxygen[0] = 0.50
  expect rig.calls_until(40m + 1s) == [(40m, :low_oxygen(0))]
}

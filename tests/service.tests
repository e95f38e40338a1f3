import /src/samples { pump, tank }
import ./rig { History, Rig }

// Steps up to and including `last`, and returns every start, stop, release and call.
fn Rig.through(edit self, last: Duration) -> History {
  @history_until(last + 1s)
    .filter(((_, told)) => told is not :pause_feeding(_) | :resume_feeding(_))
}

// The same, leaving the step at `time` to come next.
fn Rig.until(edit self, time: Duration) -> History { @through(time - 1s) }

test "a machine that's out stays off for a short tank, and its fault waits until it's back" {
  var rig = Rig([tank()], [pump(), pump(1h)])
  rig.hatchery.ask_for(0)
  expect rig.until(5m) == [(0s, :start(1)), (0s, :release(0))]
  rig.hatchery.report_fault(0)
  expect rig.until(6m) == [] and rig.hatchery.problems() == []
  rig.hatchery.clear_fault(0)
  expect rig.until(20m) == []
  rig.hatchery.report_fault(1)
  expect rig.until(22m)
    == [(20m, :stop(1)), (20m, :call_keeper(:short_of_pumps(0))), (20m, :call_keeper(:fault(1)))]

  rig.hatchery.report_fault(0)
  expect rig.until(25m) == []
  rig.hatchery.give_back(0)
  expect rig.until(27m) == [(25m, :call_keeper(:fault(0)))]
  rig.hatchery.clear_fault(0)
  expect rig.through(27m) == [(27m, :start(0))]
}

test "a fault that stops an asked machine releases it, and it doesn't restart" {
  var rig = Rig([tank()], [pump()])
  _ = rig.until(1m)
  rig.hatchery.ask_for(0)
  rig.hatchery.report_fault(0)
  rig.hatchery.clear_fault(0)
  expect rig.until(5m)
    == [(1m, :stop(0)), (1m, :release(0)), (1m, :call_keeper(:short_of_pumps(0)))]
}

test "a fault that was acknowledged before a service is called again after it" {
  var rig = Rig([tank()], [pump(), pump(1h)])
  rig.hatchery.report_fault(1)
  _ = rig.until(1m)
  rig.hatchery.acknowledge(:fault(1))
  rig.hatchery.ask_for(1)
  expect rig.through(1m) == [(1m, :release(1))]
  rig.hatchery.give_back(1)
  rig.hatchery.acknowledge(:fault(1))
  expect rig.until(2m) == [(1m + 1s, :call_keeper(:fault(1)))]
}

test "giving a pump back mends it only if it was out" {
  var rig = Rig([tank()], [pump(), pump(1h)])
  rig.flows[0] = 0
  _ = rig.until(1m)
  if each(false, true) { rig.hatchery.ask_for(0) }
  rig.hatchery.give_back(0)
  expect rig.until(2m) == [] and rig.hatchery.problems() == [:no_flow(0)]
  rig.hatchery.ask_for(0)
  expect rig.until(3m) == [(2m, :release(0))] and rig.hatchery.problems() == []
  rig.hatchery.give_back(0)
  _ = rig.through(3m)
  expect rig.hatchery.problems() == []
}

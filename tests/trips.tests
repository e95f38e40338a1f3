import /src/samples { aerator, pump, tank }
import /src/timing { Timing }
import ./rig { History, Rig }

// A hatchery in which one machine trips 20 s after each start, and resets itself 10 s later.
data Tripper { rig: Rig, machine: Int, started_at: Duration? = none }

fn Tripper.all_until(edit self, end: Duration) -> History {
  var history = History()
  while @rig.now < end {
    now = @rig.now
    if @started_at == now - 20s { @rig.hatchery.report_fault(@machine) }
    if @started_at == now - 30s { @rig.hatchery.clear_fault(@machine) }
    told = @rig.all_until(now + 1s)
    if told.has((now, :start(@machine))) { @started_at = now }
    history += told
  }

  history
}

// The same, with just the times at which that machine is started.
fn Tripper.starts_until(edit self, end: Duration) -> List<Duration> {
  @all_until(end).filter(((_, told)) => told == :start(@machine)).map(((time, _)) => time)
}

// Returns whether it's listed as keeping tripping after the step at `time`.
fn Tripper.is_listed_at(edit self, time: Duration) -> Bool {
  _ = @all_until(time + 1s)
  @rig.hatchery.problems().has(:keeps_tripping(@machine))
}

// Pump 0 trips, and pump 1 is sound and far more worn.
fn tripping_pump() -> Tripper {
  Tripper { rig: Rig([tank()], [pump(), pump(100h)]), machine: 0 }
}

// The same, of aerators 1 and 2.
fn tripping_aerator() -> Tripper {
  Tripper { rig: Rig([tank(1, 1)], [pump(), aerator(), aerator(100h)]), machine: 1 }
}

test "a pump that has tripped three times gets no more turns until it's mended" {
  var tripper = tripping_pump()
  expect tripper.all_until(8h).filter(((_, told)) => told is :start(_) | :stop(_)) == [
    (0s, :start(0)),
    (20s, :start(1)),
    (20s, :stop(0)),
    (15m + 20s, :start(0)),
    (15m + 26s, :stop(1)),
    (15m + 40s, :start(1)),
    (15m + 40s, :stop(0)),
    (30m + 40s, :start(0)),
    (30m + 46s, :stop(1)),
    (31m, :start(1)),
    (31m, :stop(0)),
  ]

  tripper.rig.hatchery.report_mended(0)
  expect tripper.starts_until(8h + 1s) == [8h]
}

test "an aerator loses its turns in the same way, and a mend begins its count again" {
  var tripper = tripping_aerator()
  expect tripper.starts_until(1h) == [0s, 15m + 20s, 30m + 40s]
  tripper.rig.hatchery.report_mended(1)
  expect tripper.starts_until(3h) == [1h, 1h + 15m + 20s, 1h + 30m + 40s]
}

test "a pump that keeps tripping goes behind a standby that hasn't rested" {
  machines = [pump(), pump(100h), pump(101h)]
  var tripper = Tripper { rig: Rig([tank()], machines), machine: 0 }
  expect tripper.starts_until(2h).size == 3

  // Low oxygen brings in the other sound pump, and the first one stands down afterward.
  var rig = tripper.rig
  rig.oxygen[0] = 5.00
  expect rig.switches_until(2h + 1m) == [(2h, :start(2))]
  rig.oxygen[0] = 9.00
  expect rig.switches_until(2h + 12m) == [(2h + 11m, :stop(1))]
  rig.hatchery.report_fault(2)
  expect rig.switches_until(3h) == [(2h + 12m, :start(1)), (2h + 12m, :stop(2))]
}

test "low oxygen still brings in a machine that keeps tripping" {
  var tripper = tripping_pump()
  _ = tripper.all_until(1h)
  tripper.rig.oxygen[0] = 5.00
  expect tripper.starts_until(1h + 61s) == [1h, 1h + 30s, 1h + 60s]
}

test "the keeper is called about a pump that keeps tripping, until they answer" {
  var tripper = tripping_pump()
  expect tripper.all_until(55m).filter(((_, told)) => told is :call_keeper(_)) == [
    (20s, :call_keeper(:fault(0))),
    (15m + 40s, :call_keeper(:fault(0))),
    (31m, :call_keeper(:fault(0))),
    (31m, :call_keeper(:keeps_tripping(0))),
    (41m, :call_keeper(:keeps_tripping(0))),
    (51m, :call_keeper(:keeps_tripping(0))),
  ]

  tripper.rig.hatchery.acknowledge(:keeps_tripping(0))
  expect tripper.all_until(8h) == []
  expect tripper.rig.hatchery.problems() == [:keeps_tripping(0)]
  tripper.rig.hatchery.report_mended(0)
  expect not tripper.is_listed_at(8h)
}

test "a short tank starts a pump that keeps tripping, and an unbroken hour clears its name" {
  var tripper = tripping_pump()
  _ = tripper.all_until(1h)
  var rig = tripper.rig  // It trips no more.
  expect rig.switches_until(2h) == []
  rig.hatchery.report_fault(1)
  expect rig.switches_until(3h) == [(2h, :start(0)), (2h, :stop(1))]
  expect rig.hatchery.problems() == [:keeps_tripping(0), :fault(1)]
  expect rig.switches_until(3h + 1s) == []
  expect rig.hatchery.problems() == [:fault(1)]
}

test "an aerator that's mended keeps tripping again after three more trips" {
  var tripper = tripping_aerator()
  expect not tripper.is_listed_at(31m - 1s)
  expect tripper.is_listed_at(31m)
  expect tripper.is_listed_at(1h - 1s)
  tripper.rig.hatchery.report_mended(1)
  expect not tripper.is_listed_at(1h)
  expect not tripper.is_listed_at(1h + 31m - 1s)
  expect tripper.is_listed_at(1h + 31m)
}

test "a trip that ends a long enough run is the first of a new count" {
  trip_free_run = each(20s, 21s)
  var tripper = Tripper { rig: Rig([tank()], [pump()], Timing { trip_free_run }), machine: 0 }
  expect tripper.is_listed_at(10m) == (trip_free_run > 20s)
}

test "only a fault that stops a machine is a trip" {
  var rig = Rig([tank()], [pump(), pump(1h)])
  for _ in 0..3 {
    rig.hatchery.report_fault(1)
    rig.run_until(rig.now + 5s)
    rig.hatchery.clear_fault(1)
    rig.run_until(rig.now + 5s)
  }

  rig.hatchery.report_fault(0)
  rig.run_until(1m)
  expect rig.hatchery.problems() == [:fault(0)]
}

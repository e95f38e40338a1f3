import /src/samples { aerator, pump, tank }
import /src/setup { MachineId }
import /src/timing { Timing }
import ./rig { Rig, times_of }

// Has one machine trip 20 s after each start, and reset itself 10 s later.
fn with_trips(id: MachineId, take rig: Rig) -> Rig {
  Rig { ..rig, tripping: [id], reset_time: 10s }
}

// Returns the times at which the machine that trips is started.
fn Rig.starts_until(edit self, end: Duration) -> List<Duration> {
  times_of(:start(@tripping[0]), @all_until(end))
}

// Returns whether it's listed as keeping tripping after the step at `time`.
fn Rig.is_listed_at(edit self, time: Duration) -> Bool {
  @run_until(time + 1s)
  @hatchery.problems().has(:keeps_tripping(@tripping[0]))
}

// Pump 0 trips, and pump 1 is sound and far more worn.
fn tripping_pump() -> Rig { with_trips(0, Rig([tank()], [pump(), pump(100h)])) }

// The same, of aerators 1 and 2.
fn tripping_aerator() -> Rig {
  with_trips(1, Rig([tank(1, 1)], [pump(), aerator(), aerator(100h)]))
}

test "a pump that has tripped three times gets no more turns until it's mended" {
  var rig = tripping_pump()
  expect rig.switches_until(8h) == [
    (0s, :start(0)),
    (20s, :start(1)),
    (20s, :stop(0)),
    (15m + 20s, :start(0)),
    (15m + 26s, :stop(1)),
    (15m + 40s, :start(1)),
    (15m + 40s, :stop(0)),
    (30m + 40s, :start(0)),
    (30m + 46s, :stop(1)),
    (31m, :start(1)),
    (31m, :stop(0)),
  ]

  rig.hatchery.report_mended(0)
  expect rig.starts_until(8h + 1s) == [8h]
}

test "an aerator loses its turns in the same way, and a mend begins its count again" {
  var rig = tripping_aerator()
  expect rig.starts_until(1h) == [0s, 15m + 20s, 30m + 40s]
  rig.hatchery.report_mended(1)
  expect rig.starts_until(3h) == [1h, 1h + 15m + 20s, 1h + 30m + 40s]
}

test "a pump that keeps tripping goes behind a standby that hasn't rested" {
  machines = [pump(), pump(100h), pump(101h)]
  var rig = with_trips(0, Rig([tank()], machines))
  expect rig.starts_until(2h).size == 3

  // Low oxygen brings in the other sound pump, and the first one stands down afterward.
  rig.tripping = []
  rig.oxygen[0] = 5.00
  expect rig.switches_until(2h + 1m) == [(2h, :start(2))]
  rig.oxygen[0] = 9.00
  expect rig.switches_until(2h + 12m) == [(2h + 11m, :stop(1))]
  rig.hatchery.report_fault(2)
  expect rig.switches_until(3h) == [(2h + 12m, :start(1)), (2h + 12m, :stop(2))]
}

test "low oxygen still brings in a machine that keeps tripping" {
  var rig = tripping_pump()
  rig.run_until(1h)
  rig.oxygen[0] = 5.00
  expect rig.starts_until(1h + 61s) == [1h, 1h + 30s, 1h + 60s]
}

test "the keeper is called about a pump that keeps tripping, until they answer" {
  var rig = tripping_pump()
  expect rig.all_until(55m).filter(((_, told)) => told is :call_keeper(_)) == [
    (20s, :call_keeper(:fault(0))),
    (15m + 40s, :call_keeper(:fault(0))),
    (31m, :call_keeper(:fault(0))),
    (31m, :call_keeper(:keeps_tripping(0))),
    (41m, :call_keeper(:keeps_tripping(0))),
    (51m, :call_keeper(:keeps_tripping(0))),
  ]

  rig.hatchery.acknowledge(:keeps_tripping(0))
  expect rig.all_until(8h) == []
  expect rig.hatchery.problems() == [:keeps_tripping(0)]
  rig.hatchery.report_mended(0)
  expect not rig.is_listed_at(8h)
}

test "a short tank starts a pump that keeps tripping, and an unbroken hour clears its name" {
  var rig = tripping_pump()
  rig.run_until(1h)
  rig.tripping = []
  expect rig.switches_until(2h) == []
  rig.hatchery.report_fault(1)
  expect rig.switches_until(3h) == [(2h, :start(0)), (2h, :stop(1))]
  expect rig.hatchery.problems() == [:keeps_tripping(0), :fault(1)]
  expect rig.switches_until(3h + 1s) == []
  expect rig.hatchery.problems() == [:fault(1)]
}

test "an aerator that's mended keeps tripping again after three more trips" {
  var rig = tripping_aerator()
  expect not rig.is_listed_at(31m - 1s)
  expect rig.is_listed_at(31m)
  expect rig.is_listed_at(1h - 1s)
  rig.hatchery.report_mended(1)
  expect not rig.is_listed_at(1h)
  expect not rig.is_listed_at(1h + 31m - 1s)
  expect rig.is_listed_at(1h + 31m)
}

test "a trip that ends a long enough run is the first of a new count" {
  trip_free_run = each(20s, 21s)
  var rig = with_trips(0, Rig([tank()], [pump()], Timing { trip_free_run }))
  expect rig.is_listed_at(10m) == (trip_free_run > 20s)
}

test "only a fault that stops a machine is a trip" {
  var rig = Rig([tank()], [pump(), pump(1h)])
  for _ in 0..3 {
    rig.hatchery.report_fault(1)
    rig.run_until(rig.now + 5s)
    rig.hatchery.clear_fault(1)
    rig.run_until(rig.now + 5s)
  }

  rig.hatchery.report_fault(0)
  rig.run_until(1m)
  expect rig.hatchery.problems() == [:fault(0)]
}

import /src/samples { aerator, pump, tank }
import ./rig { History, Rig }

// A hatchery in which one machine trips 20 s after each start, and resets itself 10 s later.
data Tripper { rig: Rig, machine: Int, started_at: Duration? = none }

fn Tripper.history_until(edit self, end: Duration) -> History {
  var history = History()
  while @rig.now < end {
    now = @rig.now
    if @started_at == now - 20s { @rig.hatchery.report_fault(@machine) }
    if @started_at == now - 30s { @rig.hatchery.clear_fault(@machine) }
    told = @rig.history_until(now + 1s)
    if told.has((now, :start(@machine))) { @started_at = now }
    history += told
  }

  history
}

// The same, with just the times at which that machine is started.
fn Tripper.starts_until(edit self, end: Duration) -> List<Duration> {
  @history_until(end).filter(((_, told)) => told == :start(@machine)).map(((time, _)) => time)
}

// Pump 0 trips, and pump 1 is sound and far more worn.
fn tripping_pump() -> Tripper {
  Tripper { rig: Rig([tank()], [pump(), pump(100h)]), machine: 0 }
}

test "a pump that has tripped three times gets no more turns until it's mended" {
  var tripper = tripping_pump()
  expect tripper.history_until(8h).filter(((_, told)) => told is :start(_) | :stop(_)) == [
    (0s, :start(0)),
    (20s, :start(1)),
    (20s, :stop(0)),
    (15m + 20s, :start(0)),
    (15m + 26s, :stop(1)),
    (15m + 40s, :start(1)),
    (15m + 40s, :stop(0)),
    (30m + 40s, :start(0)),
    (30m + 46s, :stop(1)),
    (31m, :start(1)),
    (31m, :stop(0)),
  ]

  tripper.rig.hatchery.report_mended(0)
  expect tripper.starts_until(8h + 1s) == [8h]
}

test "an aerator loses its turns in the same way, and a mend begins its count again" {
  machines = [pump(), aerator(), aerator(100h)]
  var tripper = Tripper { rig: Rig([tank(1, 1)], machines), machine: 1 }
  expect tripper.starts_until(1h) == [0s, 15m + 20s, 30m + 40s]
  tripper.rig.hatchery.report_mended(1)
  expect tripper.starts_until(3h) == [1h, 1h + 15m + 20s, 1h + 30m + 40s]
}

test "a pump that keeps tripping goes behind a standby that hasn't rested" {
  machines = [pump(), pump(100h), pump(101h)]
  var tripper = Tripper { rig: Rig([tank()], machines), machine: 0 }
  expect tripper.starts_until(2h).size == 3

  // Low oxygen brings in the other sound pump, and the first one stands down afterward.
  var rig = tripper.rig
  rig.oxygen[0] = 5.00
  expect rig.run_until(2h + 1m) == [(2h, :start(2))]
  rig.oxygen[0] = 9.00
  expect rig.run_until(2h + 12m) == [(2h + 11m, :stop(1))]
  rig.hatchery.report_fault(2)
  expect rig.run_until(3h) == [(2h + 12m, :start(1)), (2h + 12m, :stop(2))]
}

test "low oxygen still brings in a machine that keeps tripping" {
  var tripper = tripping_pump()
  _ = tripper.history_until(1h)
  tripper.rig.oxygen[0] = 5.00
  expect tripper.starts_until(1h + 61s) == [1h, 1h + 30s, 1h + 60s]
}

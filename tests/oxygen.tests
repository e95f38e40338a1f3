import /src/samples { aerator, pump, tank }
import /src/setup { Oxygen }
import ./rig { Rig }

// One tank that has run well for a minute, on pump 0 and aerator 3.
fn settled() -> Rig {
  machines = [pump(), pump(1h), pump(2h), aerator(), aerator(1h), aerator(2h)]
  var rig = Rig([tank(1, 1)], machines)
  rig.run_until(1m)
  rig
}

test "the first step says for each tank whether to feed it" {
  var rig = Rig([tank(), tank(), tank()], [pump(0h, [0, 1, 2])])
  rig.oxygen = [6.00, 5.99, none]
  expect rig.feeding_until(1m)
    == [(0s, :resume_feeding(0)), (0s, :pause_feeding(1)), (0s, :pause_feeding(2))]
}

test "a low reading pauses feeding at once" {
  var rig = settled()
  rig.oxygen[0] = each<Oxygen>(5.99, 0.00)
  expect rig.feeding_until(1h) == [(1m, :pause_feeding(0))]
}

test "low oxygen brings in one more pump and every aerator" {
  var rig = settled()
  rig.oxygen[0] = 5.99
  expect rig.switches_until(1h) == [(1m, :start(1)), (1m, :start(4)), (1m, :start(5))]
}

test "a silent sensor does all that a low reading does, and so does one that gives error codes" {
  var rig = settled()
  rig.oxygen[0] = each<Oxygen?>(none, -0.02, Oxygen.units(Int.min_value()), 100.01)
  history = rig.all_until(1h)
  expect history[..4]
    == [(2m, :start(1)), (2m, :start(4)), (2m, :start(5)), (2m, :pause_feeding(0))]
}

test "one tank's low oxygen leaves another alone" {
  var rig = Rig([tank(), tank()], [pump(0h, [0, 1]), aerator(0h, [0]), aerator(0h, [1])])
  rig.run_until(1m)
  rig.oxygen[1] = 3.00
  expect rig.all_until(61s)[..2] == [(1m, :start(2)), (1m, :pause_feeding(1))]
}

test "feeding resumes after ten unbroken minutes at the recovered level" {
  var rig = settled()
  rig.oxygen[0] = 5.00
  rig.run_until(2m)
  rig.oxygen[0] = 7.00
  expect rig.feeding_until(11m) == []
  rig.oxygen[0] = 6.99
  expect rig.feeding_until(1h) == []
  rig.oxygen[0] = 7.00
  expect rig.feeding_until(2h) == [(1h + 10m, :resume_feeding(0))]
}

test "the most worn machines stand down when the oxygen has recovered" {
  var rig = settled()
  rig.oxygen[0] = 5.00
  rig.run_until(2m)
  rig.oxygen[0] = 8.00
  expect rig.switches_until(1h) == [(12m, :stop(1)), (12m, :stop(4)), (12m, :stop(5))]
}

test "a swap that's under way doesn't stop the old pump if the oxygen falls" {
  var rig = Rig([tank()], [pump(), pump()])
  rig.run_until(6h + 1s)
  rig.oxygen[0] = 5.00
  expect rig.switches_until(7h) == []
}

import /src/samples { aerator, pump, tank }
import ./rig { Rig }

test "machines that deliver need no standby" {
  var rig = Rig([tank(1, 1)], [pump(), pump(), aerator(), aerator()])
  expect rig.run_until(10m) == [(0s, :start(0)), (0s, :start(2))]
}

test "a standby starts when a pump hasn't proved its flow in time" {
  var rig = Rig([tank()], [pump(), pump(1h)])
  rig.flows[0] = each<Int?>(99, -5, none)
  expect rig.run_until(31s) == [(0s, :start(0)), (30s, :start(1))]
}

test "a standby starts as soon as the flow falls" {
  var rig = Rig([tank()], [pump(), pump(1h)])
  _ = rig.run_until(1m)
  rig.flows[0] = 99
  expect rig.run_until(61s) == [(60s, :start(1))]
}

test "a standby starts when the meter has gone silent" {
  var rig = Rig([tank()], [pump(), pump(1h)])
  _ = rig.run_until(1m)
  rig.flows[0] = none
  expect rig.run_until(76s) == [(75s, :start(1))]
}

test "a surge at the start doesn't prove a pump" {
  var rig = Rig([tank()], [pump(), pump(1h)])
  _ = rig.run_until(6s)
  rig.flows[0] = 0
  expect rig.run_until(31s) == [(30s, :start(1))]
}

test "a standby has to replace a shared pump in each of its tanks" {
  var rig = Rig([tank(), tank()], [pump(0h, [0, 1]), pump(1h, [0]), pump(1h, [1])])
  _ = rig.run_until(1m)
  rig.flows[0] = 0
  expect rig.run_until(61s) == [(60s, :start(1)), (60s, :start(2))]
}

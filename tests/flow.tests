import /src/samples { aerator, pump, running, tank }
import /src/setup { MachineSetup }
import ./rig { Rig }

test "machines that deliver need no standby" {
  var rig = Rig([tank(1, 1)], [pump(), pump(), aerator(), aerator()])
  expect rig.switches_until(10m) == [(0s, :start(0)), (0s, :start(2))]
}

test "a standby starts when a pump hasn't proved its flow in time" {
  var rig = Rig([tank()], [pump(), pump(1h)])
  rig.flows[0] = each<Int?>(99, -5, none)
  expect rig.switches_until(31s) == [(0s, :start(0)), (30s, :start(1))]
}

test "a standby starts as soon as the flow falls" {
  var rig = Rig([tank()], [pump(), pump(1h)])
  rig.run_until(1m)
  rig.flows[0] = 99
  expect rig.switches_until(61s) == [(60s, :start(1))]
}

test "a standby starts when the meter has gone silent" {
  var rig = Rig([tank()], [pump(), pump(1h)])
  rig.run_until(1m)
  rig.flows[0] = none
  expect rig.switches_until(76s) == [(75s, :start(1))]
}

test "a surge at the start doesn't prove a pump" {
  var rig = Rig([tank()], [pump(), pump(1h)])
  rig.run_until(6s)
  rig.flows[0] = 0
  expect rig.switches_until(31s) == [(30s, :start(1))]
}

test "a standby has to replace a shared pump in each of its tanks" {
  var rig = Rig([tank(), tank()], [pump(0h, [0, 1]), pump(1h, [0]), pump(1h, [1])])
  rig.run_until(1m)
  rig.flows[0] = 0
  expect rig.switches_until(61s) == [(60s, :start(1)), (60s, :start(2))]
}

test "a weak pump runs until its standby has proved its flow" {
  var rig = Rig([tank()], [pump(), pump(1h)])
  rig.run_until(1m)
  rig.flows[0] = 60
  expect rig.switches_until(10m) == [(60s, :start(1)), (66s, :stop(0))]
}

test "a reading from before a pump's start isn't part of its proof" {
  var rig = Rig([tank()], [pump(), pump(1h)])
  rig.run_until(1m)
  rig.flows = [0, 100]
  rig.run_until(61s)
  rig.flows[1] = none
  rig.run_until(66s)
  rig.flows[1] = 100
  expect rig.switches_until(10m) == [(71s, :stop(0))]
}

test "while no pump delivers, all of them run" {
  var rig = Rig([tank()], [pump(), pump(1h), pump(2h)])
  rig.flows = [0, 0, 0]
  expect rig.switches_until(10m) == [(0s, :start(0)), (30s, :start(1)), (60s, :start(2))]

  rig.flows[1] = 100
  expect rig.switches_until(20m) == [(605s, :stop(0)), (605s, :stop(2))]
}

test "a shared pump runs on while any of its tanks lacks a replacement" {
  var rig = Rig([tank(), tank()], [pump(0h, [0, 1]), pump(1h, [0])])
  rig.run_until(1m)
  rig.flows[0] = 60
  expect rig.switches_until(10m) == [(60s, :start(1))]
}

test "after a brief dip, both pumps run until one has done its minimum run" {
  var rig = Rig([tank()], [pump(), pump(1h)])
  rig.run_until(1m)
  rig.flows[0] = 0
  rig.run_until(61s)
  rig.flows[0] = 100
  expect rig.switches_until(5m) == []
  expect rig.switches_until(10m) == [(5m, :stop(0))]
}

// Pump 0 never delivered. Pump 1 took over, and has now failed in its turn.
fn with_suspect_pump() -> Rig {
  var rig = Rig([tank()], [pump(), pump(1h), pump(2h)])
  rig.flows[0] = 0
  rig.run_until(1h)
  rig.hatchery.report_fault(1)
  rig
}

test "a pump that lost its flow is passed over, however little it has run" {
  var rig = with_suspect_pump()
  rig.hatchery.clear_fault(0)  // A quiet fault line says nothing about its flow.
  expect rig.switches_until(1h + 1s) == [(1h, :start(2)), (1h, :stop(1))]
}

test "a pump that lost its flow is tried when there's no other" {
  var rig = with_suspect_pump()
  rig.hatchery.report_fault(2)
  expect rig.switches_until(1h + 1s) == [(1h, :start(0)), (1h, :stop(1))]
}

test "two pumps that trip as soon as they start don't keep a sound one idle" {
  var rig = Rig([tank()], [running(pump(9h)), pump(), pump(1h)])
  expect rig.switches_until(6m) == [(300s, :start(1)), (306s, :stop(0))]
  rig.hatchery.report_fault(1)
  expect rig.switches_until(361s) == [(360s, :start(2)), (360s, :stop(1))]
  rig.hatchery.clear_fault(1)  // Its fault shows only while it's switched on.
  rig.hatchery.report_fault(2)
  expect rig.switches_until(362s) == [(361s, :start(0)), (361s, :stop(2))]
}

test "a shared pump that's tried again for one tank doesn't keep another's standby idle" {
  var rig = Rig([tank(), tank()], [pump(0h, [0, 1]), pump(1h, [0, 1]), pump(2h, [1])])
  rig.run_until(1m)
  rig.hatchery.report_fault(0)
  expect rig.switches_until(61s) == [(60s, :start(1)), (60s, :stop(0))]
  rig.hatchery.clear_fault(0)
  rig.hatchery.report_fault(1)
  expect rig.all_until(62s) == [
    (61s, :start(0)),
    (61s, :start(2)),
    (61s, :stop(1)),
    (61s, :call_keeper(:short_of_pumps(0))),
    (61s, :call_keeper(:fault(1))),
  ]
}

test "two pumps that keep losing their flow don't keep a third from another try" {
  var rig = Rig([tank()], [running(pump(2h)), pump(), pump(1h)])
  rig.run_until(1m)
  rig.flows = [0, 100, 100]
  expect rig.switches_until(2m) == [(60s, :start(1)), (66s, :stop(0))]
  rig.flows = [100, 0, 100]
  expect rig.switches_until(3m) == [(120s, :start(2)), (126s, :stop(1))]
  rig.flows = [100, 100, 0]
  expect rig.switches_until(4m) == [(180s, :start(0)), (180s, :start(1)), (186s, :stop(2))]
}

test "a pump that has been mended gets its turn again" {
  var rig = with_suspect_pump()
  rig.hatchery.report_mended(0)
  expect rig.switches_until(1h + 1s) == [(1h, :start(0)), (1h, :stop(1))]
}

test "mending one pump leaves another out of the rota" {
  var rig = Rig([tank()], [pump(), pump(1h), pump(2h)])
  rig.flows = [0, 0, 100]
  rig.run_until(1h)
  rig.hatchery.report_mended(1)
  rig.hatchery.report_fault(2)
  expect rig.switches_until(1h + 1s) == [(1h, :start(1)), (1h, :stop(2))]
  expect rig.hatchery.problems() == [:no_flow(0), :fault(2)]
}

test "reporting a pump mended doesn't hide a dip while it's proving its flow" {
  var rig = Rig([tank()], [pump(), pump(1h)])
  rig.run_until(1m)
  rig.flows[0] = 0
  rig.run_until(61s)
  rig.hatchery.report_flow(1, 99)
  rig.hatchery.report_mended(1)
  expect rig.switches_until(10m) == [(67s, :stop(0))]  // Without the dip, that's at 66s.
}

test "of the machines that a restart finds running, the most worn extra ones stop" {
  machines = [pump(2h), pump(1h), pump(3h), aerator()]
  var rig = Rig([tank()], machines.map(machine => running(machine)))
  expect rig.switches_until(10m) == [(5m, :stop(0)), (5m, :stop(2)), (5m, :stop(3))]
}

test "a late step that brings good readings doesn't count against a pump" {
  var rig = Rig([tank()], [pump(), pump(1h)])
  rig.run_until(1m)
  expect rig.all_until(1h, tick: 5m) == []
}

test "a meter's error code doesn't prove a replacement" {
  var rig = Rig([tank()], [pump(), MachineSetup { ..pump(), max_flow: 500 }])
  rig.flows = [150, 0]
  expect rig.switches_until(6h + 1s) == [(0s, :start(0)), (6h, :start(1))]
  rig.flows[1] = 65535
  expect rig.all_until(6h + 31s) == [(6h + 30s, :stop(1)), (6h + 30s, :call_keeper(:no_flow(1)))]

  expect rig.refused_flows == 30
  expect rig.switches_until(13h) == []
}

test "a working pump's meter that turns to error codes has gone silent" {
  var rig = Rig([tank()], [MachineSetup { ..pump(), max_flow: 500 }, pump(1h)])
  rig.run_until(1m)
  rig.flows[0] = 501
  expect rig.switches_until(76s) == [(75s, :start(1))]
}

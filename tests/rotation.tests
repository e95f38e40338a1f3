import /src/samples { aerator, pump, running, tank }
import /src/setup { MachineSetup }
import /src/timing { Timing }
import ./rig { Rig }

test "a pump is swapped when it's six hours ahead, and runs until the new one has proved its flow" {
  var rig = Rig([tank()], [pump(), pump()])
  expect rig.switches_until(7h) == [(0s, :start(0)), (6h, :start(1)), (6h + 6s, :stop(0))]
}

test "each tank's own machines take turns, whichever tank it is" {
  worn = each(0..3)
  var machines = List<MachineSetup>()
  for id in 0..3 {
    machines += [running(pump(0h, [id])), running(aerator(0h, [id]))]
  }

  machines[2 * worn].running_time = 6h
  machines[2 * worn + 1].running_time = 6h
  machines += [pump(0h, [worn]), aerator(0h, [worn])]
  var rig = Rig([tank(1, 1), tank(1, 1), tank(1, 1)], machines)
  expect rig.switches_until(1h)
    == [(300s, :start(6)), (300s, :start(7)), (306s, :stop(2 * worn)), (330s, :stop(2 * worn + 1))]
}

test "an aerator runs until its replacement has run for the proving time" {
  var rig = Rig([tank(1, 1)], [running(pump()), running(aerator(6h)), aerator()])
  expect rig.switches_until(1h) == [(5m, :start(2)), (5m + 30s, :stop(1))]
}

test "a replacement that doesn't deliver is stopped, and the old pump carries on" {
  var rig = Rig([tank()], [running(pump(6h)), pump()])
  rig.flows[1] = each<Int?>(99, none)
  expect rig.switches_until(2h) == [(5m, :start(1)), (5m + 30s, :stop(1))]
}

test "if a replacement doesn't deliver, the next one is tried" {
  var rig = Rig([tank()], [running(pump(9h)), pump(2h), pump(1h)])
  rig.flows[2] = 0
  expect rig.switches_until(1h)
    == [(300s, :start(2)), (330s, :start(1)), (330s, :stop(2)), (336s, :stop(0))]
}

test "a replacement's fault during a swap leaves the old pump running" {
  var rig = Rig([tank()], [running(pump(6h)), pump()])
  rig.run_until(306s)
  rig.hatchery.report_fault(1)
  expect rig.switches_until(1h) == [(306s, :stop(1))]
}

test "two duty pumps are swapped one at a time" {
  var rig = Rig([tank(2)], [running(pump(8h)), running(pump(9h)), pump(1h), pump()])
  expect rig.switches_until(1h)
    == [(300s, :start(3)), (306s, :stop(1)), (307s, :start(2)), (313s, :stop(0))]
}

test "a shared pump runs until the replacements for all its tanks have proved their flow" {
  var rig = Rig([tank(), tank()], [running(pump(6h, [0, 1])), pump(0h, [0]), pump(0h, [1])])
  rig.flows[2] = 0
  expect rig.switches_until(320s) == [(300s, :start(1)), (300s, :start(2))]
  rig.flows[2] = 100
  expect rig.switches_until(1h) == [(325s, :stop(0))]
}

test "a spare that a shared pump's swap is counting on runs until the swap is done" {
  machines = [running(pump(100h, [0, 1])), running(pump(0h, [0])), pump(0h, [1])]
  var rig = Rig([tank(), tank()], machines, Timing { min_run: 10m, rest: 10m })
  expect rig.switches_until(1h) == [(10m, :start(2)), (10m + 6s, :stop(0))]
}

test "no swap begins unless all of a shared pump's tanks have a replacement" {
  var rig = Rig([tank(), tank()], [running(pump(100h, [0, 1])), pump(0h, [0])])
  expect rig.switches_until(1h) == []
}

test "a swap waits for the standby to rest" {
  var rig = Rig([tank()], [pump(), pump()], Timing { swap_lead: 1m })
  expect rig.switches_until(1207s)
    == [(0s, :start(0)), (300s, :start(1)), (306s, :stop(0)), (1206s, :start(0))]
}

test "a rested pump starts before a less worn one that has just stopped, which is next in line" {
  var rig = Rig([tank()], [running(pump()), running(pump(1h)), pump(2h)])
  expect rig.switches_until(6m) == [(5m, :stop(1))]
  rig.hatchery.report_fault(0)
  expect rig.switches_until(7m) == [(6m, :start(2)), (6m, :stop(0))]
  rig.hatchery.report_fault(2)
  expect rig.switches_until(8m) == [(7m, :start(1)), (7m, :stop(2))]
}

test "wear evens out over a month, without needless starts" {
  var rig = Rig([tank(each(1, 2))], [pump(0h), pump(40h), pump(100h)])
  history = rig.switches_until(30 * 24h, tick: 10s)
  expect history.count(((_, instruction)) => instruction is :start(_)) <= 30 * 6
  worn = [0, 1, 2].filter_map(id => rig.hatchery.running_time(id)).sorted()
  expect worn[2] - worn[0] <= 6h + 1m
}

test "if the daemon stalls as a swap begins, a good replacement is taken to have no flow" {
  var rig = Rig.healthy([tank()], [pump(), pump()])
  expect rig.all_but_feeding_through(6h) == [(0s, :start(0)), (6h, :start(1))]
  rig.now = 6h + 30s
  expect rig.all_until(6h + 10m) == [(6h + 30s, :stop(1)), (6h + 30s, :call_keeper(:no_flow(1)))]
}

test "a pump that lists its tank twice counts once" {
  var rig = Rig.healthy([tank(2)], [pump(0h, [0, 0]), pump(1h), pump(2h)])
  expect rig.switches_until(9h + 1s)
    == [(0s, :start(0)), (0s, :start(1)), (7h, :start(2)), (7h + 6s, :stop(1))]
}

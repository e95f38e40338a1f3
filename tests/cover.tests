// A machine that keeps tripping is no cover for another.

import /src/samples { aerator, pump, running, tank }
import /src/setup { MachineId, MachineSetup }
import ./rig { History, Rig }

// Is like `all_but_feeding_through`, and expects each step to list a machine as one that can't be
// spared.
fn Rig.stuck_through(edit self, last: Duration, id: MachineId) -> History {
  var history = History()
  while @now <= last {
    history += @all_but_feeding_through(@now)
    expect @hatchery.problems().has(:cannot_be_spared(id))
  }

  history
}

// Pump 0 is asked for, and pump 1 keeps tripping. One low reading has just had pump 1 started, at
// 20 minutes.
fn after_one_low_reading() -> Rig {
  var rig = Rig { ..Rig([tank()], [pump(), pump()]), tripping: [1] }
  rig.hatchery.report_fault(0)
  rig.run_until(1m)
  rig.hatchery.clear_fault(0)
  expect rig.all_but_feeding_until(10m) == [
    (70s, :start(0)),
    (70s, :stop(1)),
    (70s, :call_keeper(:fault(1))),
    (70s, :call_keeper(:keeps_tripping(1))),
  ]

  rig.hatchery.ask_for(0)
  expect rig.stuck_through(11m - 1s, 0) == [(10m, :call_keeper(:cannot_be_spared(0)))]
  rig.acknowledge_all()
  expect rig.stuck_through(20m - 1s, 0) == []
  rig.hatchery.report_flow(0, 99)
  expect rig.stuck_through(20m, 0)
    == [(20m, :start(1)), (20m, :call_keeper(:short_of_pumps(0))), (20m, :call_keeper(:no_flow(0)))]

  rig
}

test "a sound pump isn't released on the word of one that keeps tripping" {
  var rig = after_one_low_reading()
  expect rig.stuck_through(1h, 0) == [(20m + 20s, :stop(1)), (20m + 20s, :call_keeper(:fault(1)))]
}

test "a pump that kept tripping is cover again from the step after its mend" {
  var rig = after_one_low_reading()
  expect rig.all_but_feeding_until(20m + 10s) == []
  rig.hatchery.report_mended(1)
  expect rig.all_but_feeding_through(20m + 10s) == [(20m + 10s, :stop(0)), (20m + 10s, :release(0))]
}

test "a pump that keeps tripping is still stopped as the spare" {
  var rig = after_one_low_reading()
  rig.tripping = []
  expect rig.stuck_through(1h, 0) == [(25m, :stop(1))]
}

test "a pump with no flow runs on beside one that keeps tripping, until that has had a long run" {
  var rig = after_one_low_reading()
  rig.tripping = []
  rig.flows[0] = 0
  rig.hatchery.give_back(0)
  expect rig.all_but_feeding_until(21m) == []
  expect rig.hatchery.problems() == [:no_flow(0), :keeps_tripping(1)]
  rig.acknowledge_all()
  expect rig.all_but_feeding_through(80m) == [(80m, :stop(0))]
}

// Aerator 1 is on duty in the first tank, and 2 is its standby. Aerators 3 and 4 are the second
// tank's only ones. They serve the first as well, and trip in turn.
fn with_two_tripping(standby_wear: Duration) -> Rig {
  shared = aerator(200h, [0, 1])
  machines = [pump(0h, [0, 1]), aerator(), aerator(standby_wear), shared, shared]
  Rig { ..Rig([tank(1, 1), tank(1, 1)], machines), tripping: [3, 4] }
}

// Leaves out the calls, and the starts and stops of the machines that trip.
fn Rig.others_through(edit self, last: Duration) -> History {
  @all_but_feeding_through(last).filter(((_, told)) => match told {
    :start(id) | :stop(id) | :release(id) => not @tripping.has(id)
    else => false
  })
}

test "machines that keep tripping don't stall a request" {
  var rig = with_two_tripping(100h)
  expect rig.others_through(10m - 1s) == [(0s, :start(0)), (0s, :start(1))]
  rig.hatchery.ask_for(1)
  expect rig.others_through(1h)
    == [(10m, :start(2)), (10m + 30s, :stop(1)), (10m + 30s, :release(1))]
}

test "machines that keep tripping don't stall a swap" {
  var rig = with_two_tripping(0h)
  expect rig.others_through(12h)
    == [(0s, :start(0)), (0s, :start(1)), (6h, :start(2)), (6h + 30s, :stop(1))]
}

test "no swap is begun if one tank has only a machine that keeps tripping to take over" {
  worn = running(aerator(100h, [0, 1]))
  machines = [pump(0h, [0, 1, 2]), worn, aerator(0h, [1]), aerator(200h, [0, 2])]
  var rig = Rig { ..Rig(List.filled(3, tank(1, 1)), machines), tripping: [3] }
  expect rig.others_through(24h) == [(0s, :start(0))]
}

// The first tank has a duty of two, made up by pump 0 and pump 1. That one keeps tripping, but is
// running well now, and the second tank can't spare it. The standbys' faults have just cleared.
fn with_one_sound_of_two(standbys: [MachineSetup]) -> Rig {
  machines = List.filled(1, pump(100h, [0, 2])) + [pump(0h, [0, 1])] + standbys
  var rig = Rig { ..Rig([tank(2), tank(), tank()], machines), tripping: [1] }
  for id in 2..machines.size { rig.hatchery.report_fault(id) }
  rig.run_until(80s)
  rig.tripping = []
  rig.run_until(10m)
  rig.acknowledge_all()
  for id in 2..machines.size { rig.hatchery.clear_fault(id) }
  rig
}

test "a tank that's leaning on a pump that keeps tripping starts two replacements at once" {
  var rig = with_one_sound_of_two([pump(0h, [0, 2]), pump()])
  is_asked_for = each(false, true)
  if is_asked_for { rig.hatchery.ask_for(0) }
  expect rig.switches_until(1h) == [(10m, :start(2)), (10m, :start(3)), (10m + 6s, :stop(0))]
  expect rig.hatchery.service_state(0) == if is_asked_for { :out } else { :in_service }
}

test "if it has only one replacement, that's started, and the pump still can't be spared" {
  var rig = with_one_sound_of_two([pump(0h, [0, 2])])
  rig.hatchery.ask_for(0)
  expect rig.all_but_feeding_until(20m)
    == [(10m, :start(2)), (10m, :call_keeper(:cannot_be_spared(0)))]
}

test "a swap's second replacement also has to be well behind in wear" {
  var rig = with_one_sound_of_two([pump(0h, [0, 2]), pump(99h)])
  expect rig.switches_until(1h) == [(10m, :start(2))]
}

test "a swap begins even if one tank needs two standbys and has one" {
  machines = [running(pump(100h, [0, 2])), pump(200h, [0, 1]), pump(0h, [0]), pump(0h, [2])]
  var rig = Rig { ..Rig.healthy([tank(2), tank(), tank()], machines), tripping: [1] }
  cleared = 10m + 10s
  for id in [2, 3] { rig.hatchery.report_fault(id) }
  expect rig.others_through(cleared - 1s) == []
  for id in [2, 3] { rig.hatchery.clear_fault(id) }
  expect rig.others_through(6h)
    == [(cleared, :start(2)), (cleared, :start(3)), (cleared + 5m, :stop(3))]
}

test "a pump with no flow gets no standby while one that keeps tripping makes up the duty" {
  machines = [pump(), pump(1h), pump(200h, [0, 1])]
  var rig = Rig { ..Rig.healthy([tank(), tank()], machines), tripping: [2] }
  rig.run_until(10m + 7s)
  rig.flows[0] = 0
  expect rig.all_until(10m + 20s) == [(10m + 7s, :call_keeper(:no_flow(0)))]
  expect rig.switches_until(10m + 27s) == [
    (10m + 20s, :start(1)),
    (10m + 20s, :stop(2)),
    (10m + 25s, :start(2)),
    (10m + 26s, :stop(0)),
  ]
}

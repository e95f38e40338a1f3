import ./samples { aerator, pump, tank }

test "tanks may share machines" {
  machines = [pump(tanks: [0, 1]), pump(tanks: [1]), aerator()]
  expect check([tank(1, 1), tank(2, 0)], machines, Timing {}) succeeds
}

test "a tank needs a duty pump" {
  expect check([each(tank(0), tank(-1), tank(1, -1))], [pump()], Timing {}) fails :bad_duty(0)
}

test "a tank needs the machines that its duty asks for" {
  expect check([tank(), tank()], [pump(), aerator(tanks: [1])], Timing {}) fails :too_few_machines(
    1
  )
  expect check([tank(1, 1)], [pump(), pump()], Timing {}) fails :too_few_machines(0)
}

test "naming a tank twice doesn't make one pump count as two" {
  expect check([tank(2)], [pump(tanks: [0, 0])], Timing {}) fails :too_few_machines(0)
}

test "a machine serves at least one tank, and only tanks that exist" {
  expect check([tank()], [pump(), pump(tanks: [])], Timing {}) fails :bad_tank_list(1)
  expect check([tank()], [pump(), pump(tanks: [0, each(-1, 1)])], Timing {}) fails :bad_tank_list(1)
}

test "running time can't be negative" {
  expect check([tank()], [pump(-1us)], Timing {}) fails :negative_running_time(0)
}

test "a pump can't be proved by no flow at all" {
  dry = MachineSetup { ..pump(), min_flow: each(0, -1) }
  expect check([tank()], [dry], Timing {}) fails :bad_min_flow(0)
}

test "a pump's meter has to be able to show its least flow" {
  fine = MachineSetup { ..pump(), max_flow: each(0, 100) }
  narrow = MachineSetup { ..pump(), max_flow: each(99, -1) }
  expect check([tank()], [fine], Timing {}) succeeds
  expect check([tank()], [fine, narrow], Timing {}) fails :bad_max_flow(1)
}

test "an aerator ignores the greatest flow" {
  odd = MachineSetup { ..aerator(), min_flow: 100, max_flow: each(99, -1) }
  expect check([tank()], [pump(), odd], Timing {}) succeeds
}

test "times that can't work are refused" {
  times = each(
    Timing { steady_flow: 0s },
    Timing { steady_flow: 30s },
    Timing { min_run: 29s },
    Timing { flow_silence: 0s },
    Timing { oxygen_silence: 0s },
    Timing { oxygen_recovery: 0s },
    Timing { reminder: 0s },
    Timing { rest: -1s },
    Timing { swap_lead: 0s },
    Timing { trip_free_run: 0s },
    Timing { left_out: 0s },
    Timing { idle_before_exercise: 0s },
    Timing { idle_before_exercise: -1s },
  )

  expect check([tank()], [pump()], times) fails :bad_timing
}

test "oxygen levels have to be possible, and in order" {
  odd = each(
    TankSetup { ..tank(), low_oxygen: 0.00 },
    TankSetup { ..tank(), recovered_oxygen: 5.99 },
    TankSetup { ..tank(), recovered_oxygen: 100.01 },
  )

  expect check([odd], [pump()], Timing {}) fails :bad_oxygen_levels(0)
}

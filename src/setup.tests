import ./samples { aerator, pump, tank }

test "tanks may share machines" {
  machines = [pump(tanks: [0, 1]), pump(tanks: [1]), aerator()]
  expect check([tank(1, 1), tank(2, 0)], machines) succeeds
}

test "a tank needs a duty pump" {
  expect check([each(tank(0), tank(-1), tank(1, -1))], [pump()]) fails :bad_duty(0)
}

test "a tank needs the machines that its duty asks for" {
  expect check([tank(), tank()], [pump(), aerator(tanks: [1])]) fails :too_few_machines(1)
  expect check([tank(1, 1)], [pump(), pump()]) fails :too_few_machines(0)
}

test "naming a tank twice doesn't make one pump count as two" {
  expect check([tank(2)], [pump(tanks: [0, 0])]) fails :too_few_machines(0)
}

test "a machine serves at least one tank, and only tanks that exist" {
  expect check([tank()], [pump(), pump(tanks: [])]) fails :bad_tank_list(1)
  expect check([tank()], [pump(), pump(tanks: [0, each(-1, 1)])]) fails :bad_tank_list(1)
}

test "running time can't be negative" {
  expect check([tank()], [pump(-1us)]) fails :negative_running_time(0)
}

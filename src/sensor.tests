// Returns a sensor that has been given each value after each wait. It wants 100, every 10 seconds.
fn after(readings: [(Duration, Int?)]) -> Sensor {
  var sensor = Sensor(100, 10s)
  for (wait, reading) in readings {
    if reading is some(value) { sensor.report(value) }
    sensor.advance(wait)
  }

  sensor
}

test "a sensor is silent until it reports, and once its reading is too old" {
  expect not after([(1s, none)]).reaches(Int.min_value())
  expect after([(1h, 100), (10s, none)]).reaches(100)
  expect not after([(1h, 100), (10s, none), (1us, none)]).reaches(Int.min_value())
}

test "the lowest reading between two steps is the one that counts" {
  var sensor = Sensor(100, 10s)
  for value in [120, 99, 130] { sensor.report(value) }
  sensor.advance(1s)
  expect sensor.reading == 99
}

test "a run of good readings is measured from its first to its last" {
  expect after([(1s, 100), (4s, none), (6s, 100), (3s, none)]).good_for == 10s
  expect not after([(1s, 100), (9s, none)]).has_been_good_for(1us)
}

test "a bad reading or a silence breaks the run" {
  expect after([(1s, 100), (5s, 100), (1s, 99), (1s, 100)]).good_for == 0s
  expect after([(1s, 100), (5s, 100), (11s, 100)]).good_for == 0s
  expect after([(1s, 100), (5s, 100), (11s, none)]).good_for is none
}

test "forgetting drops even a reading that no step has seen" {
  var sensor = after([(1s, 100)])
  sensor.report(100)
  sensor.forget()
  sensor.advance(1s)
  expect sensor.reading is none and sensor.good_for is none
}

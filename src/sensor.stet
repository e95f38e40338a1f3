// What a flow meter or an oxygen sensor has said lately. Reports carry no time, so each is dated by
// the step that follows it.

pub type Sensor {
  // A reading at or above this is good.
  pub readonly good_level: Int,
  // How long a reading is believed.
  pub readonly patience: Duration,
  // The lowest reading since the last step, so that a later one can't hide a dip.
  pub readonly pending: Int? = none,
  // The reading as of the last step. It's none if the sensor is silent.
  pub readonly reading: Int? = none,
  // The time since a reading last came.
  pub readonly age: Duration = 0s,
  // The time from the first to the last of the current unbroken run of good readings.
  pub readonly good_for: Duration? = none,
}
  claim if @good_for is not none { @reading is some(value) and value >= @good_level }

pub fn Sensor.new(good_level: Int, patience: Duration) -> Sensor { Sensor { good_level, patience } }

// It's as it was `before`, except that `value` is pending, unless a lower reading already was.
pub spec fn Sensor.has_noted(self, value: Int, before: Sensor) -> Bool {
  self == Sensor { ..before, pending: min(before.pending else value, value) }
}

pub fn Sensor.report(edit self, value: Int) {
  claim @pending is some(lowest) and lowest <= value
  claim if old @pending is some(earlier) { @pending is some(lowest) and lowest <= earlier }

  @pending = if @pending is some(earlier) { min(earlier, value) } else { value }
}

// Drops all the readings so far.
pub fn Sensor.forget(edit self) { self = Sensor(@good_level, @patience) }

// It's what a step should make of `before`, and of the reading that was pending there, if any.
pub spec fn Sensor.follows(self, before: Sensor, elapsed: Duration) -> Bool {
  opaque

  gap = before.age + elapsed
  is_late = gap > before.patience
  @pending is none and match before.pending {
    none if is_late => @age == gap and @reading is none and @good_for is none
    none => @age == gap and @reading == before.reading and @good_for == before.good_for
    some(value) => @age == 0s and @reading == value and match before.good_for {
      _ if value < before.good_level => @good_for is none
      some(span) if not is_late => @good_for == span + gap
      else => @good_for == 0s
    }
  }
}

// Accounts for the time and the reports since the last step.
pub fn Sensor.advance(edit self, elapsed: Duration) {
  claim @follows(old self, elapsed)

  // A new reading is believed. An old one is believed until the sensor has been quiet for too long.
  claim if old @pending is some(value) {
    @reading == value and @age == 0s
  } else {
    @age == old @age + elapsed and @reading == if @age > @patience { none } else { old @reading }
  }

  // A run of good readings grows only when another comes in time, and a bad one ends it.
  claim if @good_for is some(span) {
    match old @pending {
      none => old @good_for == span
      some(value) => value >= @good_level
        and (span == 0s
          or (old @good_for is some(so_far)
            and span == so_far + (old @age + elapsed)
            and old @age + elapsed <= @patience))
    }
  }

  @age += elapsed
  if @age > @patience { (@reading, @good_for) = (none, none) }

  value = @pending else return
  if value < @good_level {
    @good_for = none
  } else {
    @good_for = if @good_for is some(span) { span + @age } else { 0s }
  }

  (@pending, @reading, @age) = (none, value, 0s)
}

// A silent sensor reaches no level.
pub fn Sensor.reaches(self, level: Int) -> Bool { @reading is some(value) and value >= level }

// Returns whether good readings, and no others, have been coming for at least `span`.
pub fn Sensor.has_been_good_for(self, span: Duration) -> Bool {
  @good_for is some(so_far) and so_far >= span
}

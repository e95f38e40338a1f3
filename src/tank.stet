// One tank: whether its oxygen is low, and so how many machines it wants.

import ./sensor { Sensor }
import ./setup { Kind, Oxygen, TankSetup }
import ./timing { Timing }

// It's `unknown` only until the first step, which then has a change to tell the daemon either way.
pub type OxygenState = unknown | fine | low

pub type Tank {
  pub readonly setup: TankSetup,
  pub readonly sensor: Sensor,
  pub readonly oxygen: OxygenState = :unknown,
  // Whether it's low by a real reading, and not just by silence. The keeper is called about each
  // separately, so that acknowledging a broken sensor doesn't hush a real shortage later.
  pub readonly has_read_low: Bool = false,
  // The time since the reading that ended its sensor's last silence.
  pub readonly heard_for: Duration = 0s,
}
  claim @sensor.good_level == @setup.recovered_oxygen.units
  // Whatever a tank is judged by, water could truly hold.
  claim is_possible(@sensor.pending) and is_possible(@sensor.reading)

// There's no reading, or it's from 0.00 to 100.00 mg/L.
pub spec fn is_possible(reading: Int?) -> Bool {
  reading is not some(level) or 0 <= level <= 100_00
}

pub fn Tank.new(setup: TankSetup, timing: Timing) -> Tank {
  Tank { setup, sensor: Sensor(setup.recovered_oxygen.units, timing.oxygen_silence) }
}

pub fn Tank.report_oxygen(edit self, level: Oxygen) {
  proved require is_possible(level.units)

  @sensor.report(level.units)
}

// Accounts for the time and the reports since the last step.
pub fn Tank.advance(edit self, elapsed: Duration, timing: Timing) {
  claim @setup == old @setup and @oxygen is not :unknown
  claim @sensor.follows(old @sensor, elapsed)

  // Oxygen is low if the sensor is silent or reads low. Otherwise it's fine, once it has recovered.
  claim (@oxygen is :fine)
    == (@sensor.reading is some(level)
      and level >= @setup.low_oxygen.units
      and (old @oxygen is not :low or @sensor.has_been_good_for(timing.oxygen_recovery)))

  claim @has_read_low
    == ((@sensor.reading is some(level) and level < @setup.low_oxygen.units)
      or (old @has_read_low and @oxygen is :low))

  claim @heard_for
    == if old @sensor.reading is none or @sensor.reading is none {
      0s
    } else {
      old @heard_for + elapsed
    }

  was_silent = @sensor.reading is none
  @sensor.advance(elapsed)
  @heard_for = if was_silent or @sensor.reading is none { 0s } else { @heard_for + elapsed }
  if not @sensor.reaches(@setup.low_oxygen.units) {
    @oxygen = :low
    if @sensor.reading is not none { @has_read_low = true }
  } else if @oxygen is not :low or @sensor.has_been_good_for(timing.oxygen_recovery) {
    (@oxygen, @has_read_low) = (:fine, false)
  }
}

// Returns whether a silence paused its feeding, and its sensor has been back for longer than an
// unbroken recovery can take.
pub fn Tank.is_still_unfed(self, timing: Timing) -> Bool {
  @oxygen is :low
    and not @has_read_low
    and @heard_for >= timing.oxygen_recovery + timing.oxygen_silence
}

// Returns whether this many machines are all that the tank wants now. While its oxygen is low, it
// wants one pump more than its duty, and every aerator that there is.
pub fn Tank.has_enough(self, kind: Kind, count: Int) -> Bool {
  if @oxygen is :low {
    kind is :pump and count > @setup.duty_pumps
  } else {
    count >= @setup.duty(kind)
  }
}

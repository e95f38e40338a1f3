// What a tank's problems are measured against, to tell when they've got worse. The pager keeps one
// for each tank.

import ./machine { Machine }
import ./rota
import ./rules
import ./setup { Kind, Oxygen, TankId }
import ./tank { Tank, is_possible }

// How many machines of each kind count toward a tank's duty.
pub type Headcount { by_kind: [Size; 2] }

pub fn Headcount.new(machines: [Machine], tank: TankId) -> Headcount {
  claim result.is_true_of(machines, tank)

  var by_kind: [Size; 2] = [0; 2]
  for kind in Kind.all {
    by_kind[Int(kind)] = rota.count_dependable(machines, tank, kind)
  }

  Headcount { by_kind }
}

pub fn Headcount.get(self, kind: Kind) -> Size { @by_kind[Int(kind)] }

pub spec fn Headcount.is_true_of(self, machines: [Machine], tank: TankId) -> Bool {
  every kind: Kind { @get(kind) == rules.dependable(machines, tank, kind) }
}

// An acknowledgement of low oxygen doesn't cover a further fall of this much.
const further_fall: Oxygen = 1.00

pub type Baseline {
  // As the last step left it. It can't be counted again later, since a mend can make a pump count
  // that the next step finds has no flow.
  pub readonly headcount: Headcount = Headcount { by_kind: [0; 2] },
  // While the tank's low oxygen is acknowledged, the highest reading since then, counting the last
  // one before. At other times it's the last reading, even if the sensor has gone silent since.
  pub readonly peak: Int? = none,
}
  // Whatever a fall is measured from, water could truly hold.
  claim is_possible(@peak)

pub fn Baseline.new() -> Baseline { Baseline {} }

// The tank reads low, and at least 1.00 mg/L under the peak.
pub spec fn Baseline.is_far_above(self, tank: Tank) -> Bool {
  tank.sensor.reading is some(level)
    and level < tank.setup.low_oxygen.units
    and @peak is some(highest)
    and level <= highest - 100
}

// Returns whether the tank reads low, and too far under the peak for an acknowledgement to cover.
pub fn Baseline.has_oxygen_fallen(self, tank: Tank) -> Bool {
  tank.sensor.reading is some(level)
    and level < tank.setup.low_oxygen.units
    and @peak is some(peak)
    and peak - level >= further_fall.units
}

pub fn Baseline.has_headcount_fallen(self, now: Headcount, kind: Kind) -> Bool {
  now.get(kind) < @headcount.get(kind)
}

// What the tank's reading makes of the peak.
pub spec fn Baseline.peak_after(self, tank: Tank, is_acknowledged: Bool) -> Int? {
  match (tank.sensor.reading, @peak) {
    (none, _) => @peak
    (some(level), some(peak)) if is_acknowledged and level < peak => @peak
    (some(_), _) => tank.sensor.reading
  }
}

// Takes in what this step has found, for the next to be compared with.
pub fn Baseline.update(edit self, tank: Tank, headcount: Headcount, is_acknowledged: Bool) {
  @headcount = headcount
  level = tank.sensor.reading else return
  @peak = if is_acknowledged and @peak is some(peak) { max(peak, level) } else { level }
}

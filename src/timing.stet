// How long the library waits for things.

// Start from `default_timing`, and change what doesn't suit. Every time has to be more than 0.
pub data Timing {
  // How long a started pump has to prove its flow. An aerator has no meter, and is proved by
  // running for this long without a fault.
  proving: Duration = 30s,
  // How long a pump's readings have to stay good to prove it. It has to be less than `proving`.
  steady_flow: Duration = 5s,
  // A flow meter that has said nothing for longer than this counts as showing no flow.
  flow_silence: Duration = 15s,
  // An oxygen sensor that has said nothing for longer than this counts as reading low.
  oxygen_silence: Duration = 1m,
  // How long a tank's readings have to stay at its `recovered_oxygen` for it to be fed again.
  oxygen_recovery: Duration = 10m,
  // How long a sound machine runs before it may be stopped again. It has to be at least `proving`,
  // so that machines that start together all have time to prove themselves.
  min_run: Duration = 5m,
  // How long after stopping a machine counts as rested.
  rest: Duration = 15m,
  // A machine is swapped for a rested standby once it has run this much longer, in its life, than
  // the standby has. So two machines take turns of twice this length.
  swap_lead: Duration = 6h,
  // How often the keeper is called again about a problem that they haven't acknowledged.
  reminder: Duration = 10m,
  // How long a machine has to run without a break for its count of trips to return to 0.
  trip_free_run: Duration = 1h,
  // How long after its release a machine that hasn't been given back has been left out.
  left_out: Duration = 8h,
  // How long a machine stands idle before it's given a test run, so that its motor doesn't seize.
  idle_before_exercise: Duration = 7 * 24h,
}

// Returns times that suit sensors that are read every second or so.
export fn default_timing() -> Timing { Timing {} }

pub fn Timing.is_valid(self) -> Bool {
  others = [
    @flow_silence,
    @oxygen_silence,
    @oxygen_recovery,
    @rest,
    @swap_lead,
    @reminder,
    @trip_free_run,
    @left_out,
    @idle_before_exercise,
  ]

  0s < @steady_flow < @proving <= @min_run and others.all(time => time > 0s)
}

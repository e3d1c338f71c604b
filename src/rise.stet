// How a released line charges through its pull-up.

// These ranges are far wider than any real bus. They keep RC to 1,000 s, so that a float resolves
// it to well under a nanosecond, and they catch a forgotten prefix, as in 200 for 200p.
pub type Ohms = F64 where 1.0 <= it <= 1e9
pub type Farads = F64 where 1e-15 <= it <= 1e-6

// The thresholds, as fractions of the supply.
pub const low_threshold = 0.3
pub const high_threshold = 0.7

// The rise of a line from 0 V. Its times are in nanoseconds since the line was released.
pub type Rise {
  pub readonly time_constant: F64,
  pub readonly leaves_low: Int,    // the first sample above the low threshold
  pub readonly reaches_high: Int,  // the first sample at or above the high threshold
} where 1 <= leaves_low <= reaches_high

pub fn Rise.new(resistance: Ohms, capacitance: Farads) -> Rise {
  time_constant = resistance * capacitance * 1e9
  Rise {
    time_constant,
    leaves_low: whole(time_to_reach(low_threshold, time_constant).floor()) + 1,
    reaches_high: whole(time_to_reach(high_threshold, time_constant).ceil()),
  }
}

fn time_to_reach(fraction: F64, time_constant: F64) -> F64 {
  -time_constant * (1.0 - fraction).ln()
}

fn whole(nanoseconds: F64) -> Int { nanoseconds.to_int() else panic("RC is at most 1,000 s") }

// Returns the line's voltage as a fraction of the supply.
pub fn Rise.fraction_after(self, nanoseconds: Int) -> F64 {
  1.0 - (-F64(nanoseconds) / @time_constant).exp()
}

// Returns the time from one threshold to the other, which isn't rounded to the grid of samples.
pub fn Rise.seconds(self) -> F64 {
  start = time_to_reach(low_threshold, @time_constant)
  (time_to_reach(high_threshold, @time_constant) - start) / 1e9
}

// Returns the mean slope between the thresholds, in volts per second.
pub fn Rise.slew_rate(self, supply: F64) -> F64 {
  (high_threshold - low_threshold) * supply / @seconds()
}

// How a released line charges through its pull-up.

// These ranges are far wider than any real bus. They keep RC to 1,200 s, so that a float resolves
// it to well under a nanosecond, and they catch a forgotten prefix, as in 200 for 200p.
pub type NominalOhms = F64 where 1.0 <= it <= 1e9
pub type Farads = F64 where 1e-15 <= it <= 1e-6

// A real resistor can be up to 20% off its nominal value.
pub type Ohms = F64 where 0.8 <= it <= 1.2e9

// The thresholds, as fractions of the supply.
pub const low_threshold = 0.3
pub const high_threshold = 0.7

// How long a rise takes to reach each, in time constants. The build works these out, so that a
// proof needn't follow `ln`.
const to_low_threshold = -(1.0 - low_threshold).ln()
const to_high_threshold = -(1.0 - high_threshold).ln()

// The rise of a line from 0 V. Its times are in nanoseconds since the line was released.
pub type Rise {
  pub readonly time_constant: F64,
  pub readonly leaves_low: Int,    // the first sample above the low threshold
  pub readonly reaches_high: Int,  // the first sample at or above the high threshold
} where 1 <= leaves_low <= reaches_high

// A line passes 30% after RC × ln(10/7), and 70% after RC × ln(10/3). Each logarithm lies between
// the two numbers that are given for it here.
pub spec fn Rise.is_for(self, resistance: Ohms, capacitance: Farads) -> Bool {
  rc = resistance * capacitance * 1e9
  @time_constant == rc
    and F64(@leaves_low - 1) <= rc * 0.35667494393874
    and F64(@leaves_low) > rc * 0.35667494393873
    and F64(@reaches_high - 1) < rc * 1.20397280432594
    and F64(@reaches_high) >= rc * 1.20397280432593
}

pub fn Rise.new(resistance: Ohms, capacitance: Farads) -> Rise {
  claim result.is_for(resistance, capacitance)

  time_constant = resistance * capacitance * 1e9
  Rise {
    time_constant,
    leaves_low: whole((time_constant * to_low_threshold).floor()) + 1,
    reaches_high: whole((time_constant * to_high_threshold).ceil()),
  }
}

fn whole(nanoseconds: F64) -> Int { nanoseconds.to_int() else panic("RC is at most 1,200 s") }

// Returns the line's voltage as a fraction of the supply.
pub fn Rise.fraction_after(self, nanoseconds: Int) -> F64 {
  1.0 - (-F64(nanoseconds) / @time_constant).exp()
}

// Returns the time from one threshold to the other, which isn't rounded to the grid of samples.
pub fn Rise.seconds(self) -> F64 {
  (@time_constant * to_high_threshold - @time_constant * to_low_threshold) / 1e9
}

// Returns the mean slope between the thresholds, in volts per second.
pub fn Rise.slew_rate(self, supply: F64) -> F64 {
  (high_threshold - low_threshold) * supply / @seconds()
}

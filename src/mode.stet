// I²C's speed modes, and the limits that a run holds each pull-up to.
import ./bus { Hertz, Volts }
import ./rise { NominalOhms, Ohms }

pub type Amperes = F64 where 0.5e-3 <= it <= 1.0
pub type Percent = F64 where 0.0 <= it <= 20.0

// The rise is in seconds. The high time is in nanoseconds, since it runs from sample to sample.
pub table Mode | label: Str  | fastest_clock: Hertz | longest_rise: F64 | shortest_high: Int {
  standard     | "standard"  | 100_000              | 1000e-9           | 4000
  fast         | "fast"      | 400_000              | 300e-9            | 600
  fast_plus    | "fast-plus" | 1_000_000            | 120e-9            | 260
}

// Returns the most that one of the mode's drivers has to sink.
pub fn Mode.usual_sink(self, supply: Volts) -> Amperes {
  match self {
    :standard | :fast => if supply <= 2.0 { 2e-3 } else { 3e-3 }
    :fast_plus => 20e-3
  }
}

pub data Limits { mode: Mode, sink: Amperes, tolerance: Percent }

// The two ends of a resistor's tolerance.
pub fn Limits.bottom(self, nominal: NominalOhms) -> Ohms { nominal * (1.0 - @tolerance / 100.0) }
pub fn Limits.top(self, nominal: NominalOhms) -> Ohms { nominal * (1.0 + @tolerance / 100.0) }

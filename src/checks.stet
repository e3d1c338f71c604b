// Checks one pull-up against a mode's limits.
import ./bus { Bus, Volts }
import ./mode { Limits }
import ./rise { NominalOhms, Ohms }
import ./timing { Trace }

pub type Check = rise | high | sink | bits

// Each figure is for the end of the tolerance that's worse for it.
pub data Assessment {
  resistance: NominalOhms,
  rise: F64,  // in seconds
  high: Int,  // in nanoseconds
  sink: F64,  // in amperes
  failed: List<Check>,
}

pub fn Assessment.new(bus: Bus, limits: Limits, resistance: NominalOhms) -> Assessment {
  bottom = limits.bottom(resistance)
  slowest = Trace(bus, limits.top(resistance))
  rise = max(slowest.clock.rise.seconds(), slowest.data.rise.seconds())
  high = shortest_high(bus, slowest)
  sink = sink_current(bus.supply, bottom)
  failed = Check.all.filter(check => match check {
    :rise => rise > limits.rise_seconds()
    :high => high < limits.mode.shortest_high
    :sink => not can_sink(limits, sink)
    :bits =>
      not (slowest.passes() and Trace(bus, resistance).passes() and Trace(bus, bottom).passes())
  })

  Assessment { resistance, rise, high, sink, failed }
}

pub fn Assessment.is_ok(self) -> Bool { @failed.is_empty() }

// Makes just the sink check.
pub fn passes_sink(bus: Bus, limits: Limits, resistance: NominalOhms) -> Bool {
  can_sink(limits, sink_current(bus.supply, limits.bottom(resistance)))
}

// The clock's pulses can differ by a nanosecond, since their ends are rounded to the grid.
fn shortest_high(bus: Bus, trace: Trace) -> Int {
  highs = List.filled_by(trace.bits.size, index => {
    crossing = trace.bits[index].crossing else return 0
    bus.bit_start(index + 1) - crossing
  })

  highs.min() else panic("a pattern has at least one bit")
}

fn sink_current(supply: Volts, resistance: Ohms) -> F64 {
  low = min(0.4, 0.2 * supply)
  (supply - low) / resistance
}

// The extra billionth keeps rounding from failing a current that's just at its limit.
fn can_sink(limits: Limits, current: F64) -> Bool { current <= limits.sink * (1.0 + 1e-9) }

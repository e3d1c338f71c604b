// Checks one pull-up against a mode's limits.
import ./bus { Bus, Volts }
import ./mode { Amperes, Limits, Mode }
import ./rise { Farads, NominalOhms, Ohms, Rise }
import ./timing { Trace }

pub type Check = rise | high | sink | bits

// Each figure is for the end of the tolerance that's worse for it.
pub data Assessment {
  resistance: NominalOhms,
  rise: F64,  // in seconds
  high: Int,  // in nanoseconds
  sink: F64,  // in amperes
  failed: List<Check>,
}

// I²C's limits are written out again here, so that a slip in Mode's table can't change the claims.
spec fn rise_limit(mode: Mode) -> F64 {
  match mode {
    :standard => 1000e-9
    :fast => 300e-9
    :fast_plus => 120e-9
  }
}

spec fn high_limit(mode: Mode) -> Int {
  match mode {
    :standard => 4000
    :fast => 600
    :fast_plus => 260
  }
}

// A rise from 30% to 70% takes RC × ln(7/3), and that logarithm lies between these two numbers.
spec fn is_rise_time(seconds: F64, ohms: F64, farads: F64) -> Bool {
  ohms * farads * 0.847297860387 <= seconds <= ohms * farads * 0.847297860388
}

spec fn high_time(bus: Bus, trace: Trace, index: Int) -> Int {
  if trace.bits.get(index)?.crossing is some(at) { bus.quarter(4 * index + 4) - at } else { 0 }
}

spec fn current_through(supply: F64, ohms: F64) -> F64 { (supply - min(0.4, 0.2 * supply)) / ohms }

pub spec fn is_within_sink(bus: Bus, limits: Limits, nominal: NominalOhms) -> Bool {
  current_through(bus.supply, nominal * (1.0 - limits.tolerance / 100.0))
    <= limits.sink * 1.000000001
}

spec fn are_bits_met(bus: Bus, ohms: Ohms) -> Bool {
  Trace(bus, ohms).passes()
    and (bus.bits.has(true) or Trace(Bus { ..bus, bits: [true] }, ohms).passes())
}

pub fn Assessment.new(bus: Bus, limits: Limits, resistance: NominalOhms) -> Assessment {
  spec least = resistance * (1.0 - limits.tolerance / 100.0)
  spec most = resistance * (1.0 + limits.tolerance / 100.0)
  claim result.resistance == resistance

  // The three figures.
  claim is_rise_time(result.rise, most, max(bus.clock_load, bus.data_load))
  claim every index in 0..bus.bits.size { result.high <= high_time(bus, Trace(bus, most), index) }
  claim any index in 0..bus.bits.size { result.high == high_time(bus, Trace(bus, most), index) }
  claim result.sink == current_through(bus.supply, least)

  // The four checks.
  claim result.failed.has(:rise) == (result.rise > rise_limit(limits.mode))
  claim result.failed.has(:high) == (result.high < high_limit(limits.mode))
  claim result.failed.has(:sink) == not is_within_sink(bus, limits, resistance)
  claim result.failed.has(:bits)
    == not (are_bits_met(bus, least) and are_bits_met(bus, resistance) and are_bits_met(bus, most))

  bottom = limits.bottom(resistance)
  top = limits.top(resistance)
  slowest = Trace(bus, top)
  rise = rise_time(top, max(bus.clock_load, bus.data_load))
  high = shortest_high(bus, slowest)
  sink = sink_current(bus.supply, bottom)
  meets_bits = passes_bits(bus, slowest)
    and passes_bits(bus, Trace(bus, resistance))
    and passes_bits(bus, Trace(bus, bottom))

  var failed = List<Check>()
  if rise > limits.mode.longest_rise { failed.push(:rise) }
  if high < limits.mode.shortest_high { failed.push(:high) }
  if not can_sink(limits, sink) { failed.push(:sink) }
  if not meets_bits { failed.push(:bits) }
  Assessment { resistance, rise, high, sink, failed }
}

pub fn Assessment.is_ok(self) -> Bool {
  claim result
    == not (@failed.has(:rise) or @failed.has(:high) or @failed.has(:sink) or @failed.has(:bits))

  @failed.is_empty()
}

// Makes just the sink check.
pub fn passes_sink(bus: Bus, limits: Limits, resistance: NominalOhms) -> Bool {
  claim result == is_within_sink(bus, limits, resistance)

  can_sink(limits, sink_current(bus.supply, limits.bottom(resistance)))
}

// Makes the bits check at the trace's resistance. Zeros never make the data line rise, so they say
// nothing about real data, and the pattern 1 has to pass as well.
fn passes_bits(bus: Bus, trace: Trace) -> Bool {
  if not trace.passes() { return false }
  bus.bits.has(true) or Trace(Bus { ..bus, bits: [true] }, trace.resistance).passes()
}

fn rise_time(resistance: Ohms, load: Farads) -> F64 {
  claim is_rise_time(result, resistance, load)

  Rise(resistance, load).seconds()
}

// The clock's pulses can differ by a nanosecond, since their ends are rounded to the grid.
fn shortest_high(bus: Bus, trace: Trace) -> Int {
  highs = List.filled_by(trace.bits.size, index => {
    crossing = trace.bits[index].crossing else return 0
    bus.bit_start(index + 1) - crossing
  })

  highs.min() else panic("a pattern has at least one bit")
}

fn sink_current(supply: Volts, resistance: Ohms) -> F64 {
  low = min(0.4, 0.2 * supply)
  (supply - low) / resistance
}

// The extra billionth keeps rounding from failing a current that's just at its limit.
fn can_sink(limits: Limits, current: F64) -> Bool { current <= limits.sink * (1.0 + 1e-9) }

// Whichever resistor within the tolerance a designer gets, it neither overloads the driver nor
// leaves either line undefined for too long. The margins are for rounding.
pub proof fn ok_is_safe(bus: Bus, limits: Limits, nominal: NominalOhms, actual: Ohms) {
  require bus.bits.size > 0
  require nominal * (1.0 - limits.tolerance / 100.0)
    <= actual
    <= nominal * (1.0 + limits.tolerance / 100.0)

  claim if Assessment.new(bus, limits, nominal) returns assessment {
    if assessment.is_ok() {
      current_through(bus.supply, actual) <= limits.sink * 1.000000002
        and actual * bus.clock_load * 0.84729786 <= rise_limit(limits.mode)
        and actual * bus.data_load * 0.84729786 <= rise_limit(limits.mode)
    }
  }

  spec most = nominal * (1.0 + limits.tolerance / 100.0)
  spec slower_load = max(bus.clock_load, bus.data_load)
  larger_draws_less(bus.supply, nominal * (1.0 - limits.tolerance / 100.0), actual, limits.sink)
  smaller_rises_sooner(actual, bus.clock_load, most, slower_load)
  smaller_rises_sooner(actual, bus.data_load, most, slower_load)
}

// Whatever the pattern was, the data line of an ok resistance has time to rise for a 1. That holds
// at the nominal value and at both ends.
pub proof fn ok_can_send_a_one(bus: Bus, limits: Limits, nominal: NominalOhms, actual: Ohms) {
  require bus.bits.size > 0
  require actual == nominal
    or actual == nominal * (1.0 - limits.tolerance / 100.0)
    or actual == nominal * (1.0 + limits.tolerance / 100.0)

  claim if Assessment.new(bus, limits, nominal) returns assessment {
    if assessment.is_ok() { timing.has_time_for_a_one(bus, Trace(bus, actual)) }
  }

  timing.passing_one_has_time(
    if bus.bits.has(true) { bus } else { Bus { ..bus, bits: [true] } },
    actual,
  )
}

proof fn larger_draws_less(supply: Volts, least: F64, actual: Ohms, limit: Amperes) {
  require 0.5 <= least <= actual

  claim if current_through(supply, least) <= limit * 1.000000001 {
    current_through(supply, actual) <= limit * 1.000000002
  }
}

proof fn smaller_rises_sooner(ohms: Ohms, load: Farads, most_ohms: F64, most_load: Farads) {
  require ohms <= most_ohms <= 2e9, load <= most_load

  claim ohms * load * 0.84729786 <= most_ohms * most_load * 0.847297860387
}

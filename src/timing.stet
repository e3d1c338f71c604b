// Judges each bit of the pattern, for one pull-up resistance.
part budget

import ./bus { Bus, Setup }
import ./line { Line }
import ./rise { Ohms, Rise }
import ./spans

pub type Verdict =
  | met
  | violated   // The data isn't high, or low, for the whole setup window.
  | misread    // The data is steady, but at the wrong level.
  | unclocked  // The clock never gets high, so there's no window.

// `crossing` is when the clock gets high.
pub data Bit { value: Bool, crossing: Int?, verdict: Verdict }

pub data Trace { resistance: Ohms, clock: Line, data: Line, bits: List<Bit> }

// Whether `crossing` is the first time in `start..end` at which the clock is high.
spec fn is_crossing(crossing: Int?, clock: Line, start: Int, end: Int) -> Bool {
  match crossing {
    some(at) => start <= at < end
      and clock.is_high(at)
      and every time in start..at { not clock.is_high(time) }
    none => every time in start..end { not clock.is_high(time) }
  }
}

spec fn stays_high(line: Line, setup: Int, crossing: Int) -> Bool {
  every time in crossing - setup..=crossing { line.is_high(time) }
}

spec fn stays_low(line: Line, setup: Int, crossing: Int) -> Bool {
  every time in crossing - setup..=crossing { line.is_low(time) }
}

spec fn breaks_setup(bit: Bit, data: Line, setup: Int) -> Bool {
  bit.crossing is some(at) and not stays_high(data, setup, at) and not stays_low(data, setup, at)
}

// Whether a receiver is clocked, and finds the value that was sent wherever in the window it looks.
spec fn is_received(bit: Bit, data: Line, setup: Int) -> Bool {
  bit.crossing is some(at)
    and if bit.value { stays_high(data, setup, at) } else { stays_low(data, setup, at) }
}

fn judge(value: Bool, crossing: Int?, data: Line, setup: Setup) -> Verdict {
  at = crossing else return :unclocked
  level = data.steady_level(at - setup, at) else return :violated
  if (level == :high) == value { :met } else { :misread }
}

pub fn Trace.new(bus: Bus, resistance: Ohms) -> Trace {
  // Each line is released when the pattern says, and charges its own load through this resistance.
  claim result.resistance == resistance
  claim every time: Int { result.clock.released.has(time) == bus.frees_clock(time) }
  claim every time: Int { result.data.released.has(time) == bus.frees_data(time) }
  claim result.clock.rise.is_for(resistance, bus.clock_load)
  claim result.data.rise.is_for(resistance, bus.data_load)

  // The pattern makes no difference to a rise.
  claim identical(result.clock.rise, Rise(resistance, bus.clock_load))
  claim identical(result.data.rise, Rise(resistance, bus.data_load))

  claim bus.quarter(4 * bus.bits.size) <= Int.max_value()
  claim result.bits.size == bus.bits.size
  claim every index, bit in result.bits {
    bit.value == bus.bits[index]
      and is_crossing(
        bit.crossing,
        result.clock,
        bus.quarter(4 * index),
        bus.quarter(4 * index + 4),
      )
  }

  claim every bit in result.bits {
    (bit.verdict == :violated) == breaks_setup(bit, result.data, bus.setup)
  }

  claim every bit in result.bits { (bit.verdict == :unclocked) == (bit.crossing is none) }

  // No bit passes if it would be missed or read wrongly, and no other bit fails.
  claim every bit in result.bits {
    (bit.verdict == :met) == is_received(bit, result.data, bus.setup)
  }

  clock = Line(bus.clock_pulses(), Rise(resistance, bus.clock_load))
  data = Line(bus.data_pulses(), Rise(resistance, bus.data_load))
  var bits = List<Bit>()
  for index, value in bus.bits {
    crossing = clock.high.first_in(bus.bit_start(index), bus.bit_start(index + 1) - 1)
    bits.push(Bit { value, crossing, verdict: judge(value, crossing, data, bus.setup) })
  }

  Trace { resistance, clock, data, bits }
}

pub fn Trace.passes(self) -> Bool {
  claim result == every bit in @bits { bit.verdict == :met }

  @bits.all(bit => bit.verdict == :met)
}

// What the designer describes, and when the pattern releases each line.
import ./rise { Farads }
import ./spans { Span, Spans }

pub type Volts = F64 where 1e-3 <= it <= 1e3

// At this rate a quarter of a period is 1 ns. Any faster, and two edges would share a sample.
const fastest_clock = 250_000_000

pub type Hertz = Int where 1 <= it <= fastest_clock

// In nanoseconds, up to the period of the slowest clock.
pub type Setup = Int where 0 <= it <= 1_000_000_000

pub data Bus {
  supply: Volts,
  clock_load: Farads,
  data_load: Farads,
  rate: Hertz,
  setup: Setup,
  bits: List<Bool>,
}

// The setup times of I²C's standard, fast, fast-plus and high-speed modes.
pub table usual_setup(rate: Hertz) -> Setup {
  1..=100_000         => 250
  100_001..=400_000   => 100
  400_001..=1_000_000 => 50
  else                => 10
}

// When a quarter of a period starts, counting from the start of the pattern.
pub spec fn Bus.quarter(self, count: Int) -> Int { count * 1_000_000_000 / (4 * @rate) }

// The clock is free to rise in the second half of each bit, and at no other time.
pub spec fn Bus.frees_clock(self, time: Int) -> Bool {
  any index in 0..@bits.size { @quarter(4 * index + 2) <= time < @quarter(4 * index + 4) }
}

// The data is free to rise for a period from a quarter of the way into each 1, and at no other
// time.
pub spec fn Bus.frees_data(self, time: Int) -> Bool {
  any index in 0..@bits.size {
    @bits[index] and @quarter(4 * index + 1) <= time < @quarter(4 * index + 5)
  }
}

fn Bus.after_quarters(self, quarters: Int) -> Int {
  claim result == @quarter(quarters)

  quarters * fastest_clock / @rate
}

// A bit starts as the clock falls. Then its data changes, and then the clock is released.
pub fn Bus.bit_start(self, index: Size) -> Int { @after_quarters(4 * index) }
fn Bus.data_change(self, index: Size) -> Int { @after_quarters(4 * index + 1) }
fn Bus.clock_release(self, index: Size) -> Int { @after_quarters(4 * index + 2) }

// Returns none if a bit doesn't last a whole number of nanoseconds.
pub fn Bus.exact_bit_length(self) -> Int? {
  if 1_000_000_000 % @rate == 0 { 1_000_000_000 / @rate } else { none }
}

// This runs on for half a period after the last bit, so that both lines are seen to fall.
pub fn Bus.duration(self) -> Int { @clock_release(@bits.size) }

pub fn Bus.clock_pulses(self) -> Spans {
  claim every time: Int { result.has(time) == @frees_clock(time) }
  claim @quarter(4 * @bits.size) <= Int.max_value()  // So `every time: Int` covers the pattern.

  var pulses = Spans()
  for index in 0..@bits.size {
    invariant @quarter(4 * index) <= Int.max_value()

    pulses.add(Span { start: @clock_release(index), end: @bit_start(index + 1) })
  }

  pulses
}

pub fn Bus.data_pulses(self) -> Spans {
  claim every time: Int { result.has(time) == @frees_data(time) }

  var pulses = Spans()
  for index, bit in @bits {
    if bit {
      pulses.add(Span { start: @data_change(index), end: @data_change(index + 1) })
    }
  }

  pulses
}

// Proves that a resistance passes exactly when a designer's sums say that it should. Those sums
// know nothing of windows, levels or verdicts, so they don't share the mistakes of the rules that
// do.
part of timing

// The clock has time to rise before it's pulled down. And if the data changes, it has finished
// doing so at least a setup time before then. `clock_delay` and `data_delay` run from release to
// high.
spec fn is_within_budget(bus: Bus, index: Int, clock_delay: Int, data_delay: Int) -> Bool {
  clocked = bus.quarter(4 * index + 2) + clock_delay
  settled = bus.quarter(4 * index + 1) + if is_one(bus, index) { data_delay } else { 0 }
  clocked < bus.quarter(4 * index + 4)
    and (is_one(bus, index) == is_one(bus, index - 1) or settled + bus.setup <= clocked)
}

spec fn is_one(bus: Bus, index: Int) -> Bool { 0 <= index < bus.bits.size and bus.bits[index] }

pub proof fn passes_exactly_within_budget(bus: Bus, resistance: Ohms) {
  spec trace = Trace(bus, resistance)
  claim trace.passes() == every index in 0..bus.bits.size {
    is_within_budget(bus, index, trace.clock.rise.reaches_high, trace.data.rise.reaches_high)
  }

  budget_up_to(bus, trace, bus.bits.size)
}

// Whether the data gets high a setup time before the clock does, if it's released a quarter of a
// period earlier. That quarter is rounded up to the grid.
pub spec fn has_time_for_a_one(bus: Bus, trace: Trace) -> Bool {
  trace.data.rise.reaches_high + bus.setup
    <= trace.clock.rise.reaches_high + 250_000_000.ceil_div(bus.rate)
}

pub proof fn passing_one_has_time(bus: Bus, resistance: Ohms) {
  require bus.bits.has(true)

  spec trace = Trace(bus, resistance)
  claim if trace.passes() { has_time_for_a_one(bus, trace) }

  passes_exactly_within_budget(bus, resistance)
  if bus.bits.find(true) is some(first) {
    prove bus.quarter(4 * first + 2) - bus.quarter(4 * first + 1) <= 250_000_000.ceil_div(bus.rate)
  }
}

spec fn follows(trace: Trace, bus: Bus) -> Bool {
  trace.bits.size == bus.bits.size
    and bus.quarter(4 * bus.bits.size) <= Int.max_value()
    and (every time: Int { trace.clock.released.has(time) == bus.frees_clock(time) })
    and (every time: Int { trace.data.released.has(time) == bus.frees_data(time) })
    and every index, bit in trace.bits {
      bit.value == bus.bits[index]
        and is_crossing(
          bit.crossing,
          trace.clock,
          bus.quarter(4 * index),
          bus.quarter(4 * index + 4),
        )
        and (bit.verdict == :met) == is_received(bit, trace.data, bus.setup)
    }
}

proof fn budget_up_to(bus: Bus, trace: Trace, count: Int) {
  require follows(trace, bus), 0 <= count <= bus.bits.size

  claim (every index in 0..count { trace.bits[index].verdict == :met }) == every index in 0..count {
    is_within_budget(bus, index, trace.clock.rise.reaches_high, trace.data.rise.reaches_high)
  }

  if count > 0 {
    budget_up_to(bus, trace, count - 1)
    if count == 1 or trace.bits[count - 2].verdict == :met { budget_of_next(bus, trace, count - 1) }
  }
}

// A bit's window can reach back into the bit before it, so this goes by that one having been met.
proof fn budget_of_next(bus: Bus, trace: Trace, index: Int) {
  require follows(trace, bus), 0 <= index < bus.bits.size
  require index == 0 or trace.bits[index - 1].verdict == :met

  claim (trace.bits[index].verdict == :met)
    == is_within_budget(bus, index, trace.clock.rise.reaches_high, trace.data.rise.reaches_high)

  crossing_time(bus, trace.clock, index, trace.bits[index].crossing)
  if trace.bits[index].crossing is some(at) {
    quarters_are_in_order(bus)
    data_follows_bit(bus, index)
    spec change = bus.quarter(4 * index + 1)
    spec end = bus.quarter(4 * index + 5)
    prove change <= at < end
    if index == 0 {
      prove every time in at - bus.setup - 1..change { not bus.frees_data(time) }
      if bus.bits[index] {
        rises_in_time(trace.data, change, at, bus.setup)
      } else {
        prove stays_low(trace.data, bus.setup, at)
      }
    } else if trace.bits[index - 1].crossing is some(before) {
      crossing_time(bus, trace.clock, index - 1, before)
      data_follows_bit(bus, index - 1)  // So the data holds from `before` until `change`.

      // There's a lemma for each way that one bit can follow another.
      match (bus.bits[index - 1], bus.bits[index]) {
        (false, false) => stays_down(trace.data, before, at, bus.setup)
        (false, true) => rises_in_time(trace.data, change, at, bus.setup)
        (true, true) => stays_up(trace.data, before, at, bus.setup)
        (true, false) => {
          stays_up(trace.data, before, change - 1, bus.setup)
          falls_in_time(trace.data, change, at, bus.setup)
        }
      }
    }
  }
}

proof fn rises_in_time(data: Line, change: Int, at: Int, setup: Int) {
  require setup >= 0, change <= at, not data.released.has(change - 1)
  require every time in change..=at { data.released.has(time) }

  claim stays_high(data, setup, at) == (change + data.rise.reaches_high + setup <= at)

  prove every time in at - setup..=at {
    data.is_high(time)
      == every past in time - data.rise.reaches_high..=time { data.released.has(past) }
  } by {
    spans.lasting_is_unbroken(data.released, data.rise.reaches_high, time)
  }
}

proof fn falls_in_time(data: Line, change: Int, at: Int, setup: Int) {
  require setup >= 0, change <= at, data.is_high(change - 1)
  require every time in change..=at { not data.released.has(time) }

  claim stays_low(data, setup, at) == (change + setup <= at)
}

proof fn stays_up(data: Line, before: Int, at: Int, setup: Int) {
  require setup >= 0, before <= at, stays_high(data, setup, before)
  require every time in before..=at { data.released.has(time) }

  claim stays_high(data, setup, at)

  spans.lasting_is_unbroken(data.released, data.rise.reaches_high, before)
}

proof fn stays_down(data: Line, before: Int, at: Int, setup: Int) {
  require setup >= 0, before <= at, stays_low(data, setup, before)
  require every time in before..=at { not data.released.has(time) }

  claim stays_low(data, setup, at)
}

proof fn crossing_time(bus: Bus, clock: Line, index: Int, crossing: Int?) {
  require 0 <= index < bus.bits.size, bus.quarter(4 * bus.bits.size) <= Int.max_value()
  require every time: Int { clock.released.has(time) == bus.frees_clock(time) }
  require is_crossing(crossing, clock, bus.quarter(4 * index), bus.quarter(4 * index + 4))

  spec clocked = bus.quarter(4 * index + 2) + clock.rise.reaches_high
  claim match crossing {
    some(at) => at == clocked < bus.quarter(4 * index + 4)
    none => clocked >= bus.quarter(4 * index + 4)
  }

  clock_follows_bit(bus, index)
  prove every time in bus.quarter(4 * index)..bus.quarter(4 * index + 4) {
    clock.is_high(time) == (time >= clocked)
  } by {
    spans.lasting_is_unbroken(clock.released, clock.rise.reaches_high, time)
  }
}

proof fn clock_follows_bit(bus: Bus, index: Int) {
  require 0 <= index < bus.bits.size

  claim every time in bus.quarter(4 * index)..bus.quarter(4 * index + 4) {
    bus.frees_clock(time) == (time >= bus.quarter(4 * index + 2))
  }
}

proof fn data_follows_bit(bus: Bus, index: Int) {
  require 0 <= index < bus.bits.size

  claim every time in bus.quarter(4 * index + 1)..bus.quarter(4 * index + 5) {
    bus.frees_data(time) == bus.bits[index]
  }
}

proof fn quarters_are_in_order(bus: Bus) {
  claim every later in 0..4 * bus.bits.size + 2 {
    every earlier in 0..later { bus.quarter(earlier) < bus.quarter(later) }
  }
}

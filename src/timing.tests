// At 400 kHz, a bit's data changes after 625 ns, and its clock is released after 1,250 ns.
fn fast_bus(pattern: Str) -> Bus {
  bits = pattern.bytes.map(digit => digit == '1')
  Bus { supply: 3.3, clock_load: 200e-12, data_load: 200e-12, rate: 400_000, setup: 100, bits }
}

fn verdicts(bus: Bus, resistance: Ohms) -> List<Verdict> {
  Trace(bus, resistance).bits.map(bit => bit.verdict)
}

test "a quick bus passes" {
  trace = Trace(fast_bus("10"), 1000.0)
  expect trace.passes()
  expect trace.bits.map(bit => bit.crossing) == [1250 + 241, 3750 + 241]
}

test "a window that's 1 ns too long is violated, wherever the data changes" {
  expect verdicts(Bus { ..fast_bus("110"), setup: 625 }, 1000.0) == [:met, :met, :met]
  expect verdicts(Bus { ..fast_bus("110"), setup: 626 }, 1000.0) == [:violated, :met, :met]
  expect verdicts(Bus { ..fast_bus("110"), setup: 866 }, 1000.0) == [:violated, :met, :met]
  expect verdicts(Bus { ..fast_bus("110"), setup: 867 }, 1000.0) == [:violated, :met, :violated]
}

test "a clock that would get high just as it's pulled down doesn't count" {
  expect Trace(fast_bus("0"), 5186.0).bits[0].crossing == 2499
  expect verdicts(fast_bus("0"), 5188.0) == [:unclocked]
}

test "a run of ones goes on rising, from misread through violated to met" {
  bus = Bus { ..fast_bus("1111"), data_load: 6e-9 }
  expect verdicts(bus, 1000.0) == [:misread, :violated, :violated, :met]
  expect not Trace(bus, 1000.0).passes()
}

test "a period that isn't a whole number of nanoseconds doesn't drift" {
  bus = Bus { ..fast_bus(""), rate: 3_000_000 }
  expect [1, 2, 3, 3_000_000].map(index => bus.bit_start(index)) == [333, 666, 1000, 1_000_000_000]
}

// A slow model, written from the spec. It charges both lines one nanosecond at a time, and looks at
// every voltage.
fn modeled_bits(bus: Bus, resistance: F64) -> List<Bit> {
  var clock = List<F64>(), data = List<F64>()
  var crossings = List<Int?>.filled(bus.bits.size, none)
  var quarter = 0, is_clock_free = false, is_data_free = false
  for time in 0..bus.bits.size * 1_000_000_000 / bus.rate {
    if (quarter + 1) * 1_000_000_000 / (4 * bus.rate) == time { quarter += 1 }
    was_clock_free = is_clock_free
    was_data_free = is_data_free
    is_clock_free = quarter % 4 >= 2
    if quarter % 4 == 1 { is_data_free = bus.bits[quarter / 4] }
    charge(edit clock, was_clock_free and is_clock_free, resistance * bus.clock_load)
    charge(edit data, was_data_free and is_data_free, resistance * bus.data_load)
    if clock[time] >= 0.7 and clock[time - 1] < 0.7 { crossings[quarter / 4] = time }
  }

  List.filled_by(bus.bits.size, index => {
    value = bus.bits[index]
    at = crossings[index] else return Bit { value, crossing: none, verdict: :unclocked }
    window = List.filled_by(bus.setup + 1, back => if back > at { 0.0 } else { data[at - back] })
    is_high = window.all(voltage => voltage >= 0.7)
    is_low = window.all(voltage => voltage <= 0.3)
    verdict: Verdict = if not is_high and not is_low {
      :violated
    } else if is_high == value {
      :met
    } else {
      :misread
    }

    Bit { value, crossing: at, verdict }
  })
}

fn charge(edit voltages: List<F64>, is_free: Bool, seconds: F64) {
  before = voltages.last() else 0.0
  voltages.push(
    if is_free { before + (1.0 - before) * (1.0 - (-1e-9 / seconds).exp()) } else { 0.0 }
  )
}

type Megahertz = Int where 1 <= it <= 250
type Picofarads = Int where 1 <= it <= 200

test "every bit is judged as the slow model judges it" (
  bits: List<Bool>,
  megahertz: Megahertz,
  clock_load: Picofarads,
  data_load: Picofarads,
  setup: u8,
) {
  bus = Bus {
    supply: 3.3,
    clock_load: F64(clock_load) * 1e-12,
    data_load: F64(data_load) * 1e-12,
    rate: megahertz * 1_000_000,
    setup,
    bits,
  }

  resistance = each(10.0, 330.0, 4700.0)
  expect Trace(bus, resistance).bits == modeled_bits(bus, resistance)
}

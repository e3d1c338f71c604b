import ./mode { Mode }

// At 400 kHz, each clock pulse is 1,250 ns long.
const fast_bus = Bus {
  supply: 3.3,
  clock_load: 200e-12,
  data_load: 200e-12,
  rate: 400_000,
  setup: 100,
  bits: [true, false, true, true],
}

const fast = Limits { mode: :fast, sink: 3e-3, tolerance: 0.0 }

test "4.7 kΩ and 200 pF, worked by hand" {
  assessment = Assessment(fast_bus, fast, 4700.0)
  expect (assessment.rise - 796.46e-9).abs() < 0.01e-9
  expect assessment.high == 1250 - 1132
  expect (assessment.sink - 617.02e-6).abs() < 0.01e-6
  expect assessment.failed == [:rise, :high] and not assessment.is_ok()
}

test "the rise is the slower line's, and isn't rounded" {
  // 1,770 Ω gives 299.94 ns, and 1,770.5 Ω gives 300.03 ns.
  bus = each(Bus { ..fast_bus, clock_load: 100e-12 }, Bus { ..fast_bus, data_load: 100e-12 })
  expect Assessment(bus, fast, 1770.0).is_ok()
  expect Assessment(bus, fast, 1770.5).failed == [:rise]
}

test "a clock that's high for just its limit passes" {
  bus = Bus { ..fast_bus, rate: 100_000 }
  standard = Limits { ..fast, mode: :standard }
  expect Assessment(bus, standard, 4150.0) is Assessment { high: 4000, failed: [], .. }
  expect Assessment(bus, standard, 4155.0) is Assessment { high: 3999, failed: [:high], .. }
}

test "the shortest pulse counts, and one unclocked bit makes it 0" {
  // At 300 kHz, the pulses are 1,667, 1,666, 1,667 and 1,667 ns long.
  bus = Bus { ..fast_bus, rate: 300_000 }
  expect Assessment(Bus { ..bus, bits: [true] }, fast, 1000.0).high == 1667 - 241
  expect Assessment(bus, fast, 1000.0).high == 1666 - 241
  expect Trace(bus, 6916.0).bits.count(bit => bit.verdict == :unclocked) == 1
  expect Assessment(bus, fast, 6916.0).high == 0
}

test "a current passes up to a billionth over its limit" {
  bus = Bus { ..fast_bus, supply: 3.4 }
  expect Assessment(bus, fast, each(1000.0, 999.999_999_1)).is_ok()
  expect Assessment(bus, fast, 999.999_998_9).failed == [:sink]
}

test "below 2 V, a driver pulls down to a fifth of the supply" {
  expect (Assessment(Bus { ..fast_bus, supply: 1.5 }, fast, 1000.0).sink - 1.2e-3).abs() < 1e-15
}

test "at 2 V or less, 3 mA becomes 2 mA" {
  expect Mode.all.map(mode => F64(mode.usual_sink(2.0))) == [2e-3, 2e-3, 20e-3]
  expect Mode.all.map(mode => F64(mode.usual_sink(2.001))) == [3e-3, 3e-3, 20e-3]
}

test "a bad bit fails by itself, and all four checks can fail at once" {
  expect Assessment(Bus { ..fast_bus, setup: 626 }, fast, 1000.0).failed == [:bits]
  expect Assessment(Bus { ..fast_bus, clock_load: 1e-6 }, fast, 100.0).failed
    == [:rise, :high, :sink, :bits]
}

test "each figure is for its own end of the tolerance" {
  assessment = Assessment(fast_bus, Limits { ..fast, tolerance: 20.0 }, 1000.0)
  expect assessment.rise == Assessment(fast_bus, fast, 1200.0).rise
  expect assessment.high == Assessment(fast_bus, fast, 1200.0).high
  expect assessment.sink == Assessment(fast_bus, fast, 800.0).sink
}

test "a bad bit counts at the bottom, the nominal value or the top alone" {
  // The clock takes either as long as the data to get high or 1 ns longer, as rounding has it. This
  // window needs the extra nanosecond.
  bus = Bus { ..fast_bus, clock_load: 2e-12, data_load: 1.9e-12, setup: 626 }
  (nominal, passes) = each(
    (2500.0, [false, true, true]),
    (3200.0, [true, false, true]),
    (2600.0, [true, true, false]),
    (20_000.0, [true, true, true]),
  )

  // A pattern of zeros passes only where the pattern 1 does.
  zeros = Bus { ..bus, bits: [false, false] }
  (given, deciding) = each((bus, bus), (zeros, Bus { ..bus, bits: [true] }))
  expect [0.8, 1.0, 1.2].map(share => Trace(deciding, nominal * share).passes()) == passes
  failed: List<Check> = if passes.has(false) { [:bits] } else { [] }
  expect Assessment(given, Limits { ..fast, tolerance: 20.0 }, nominal).failed == failed
}

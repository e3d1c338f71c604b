test "4.7 kΩ and 200 pF, worked by hand" {
  rise = Rise(4700.0, 200e-12)
  expect rise.leaves_low == 336     // 940 ns × ln(10/7) = 335.27 ns
  expect rise.reaches_high == 1132  // 940 ns × ln(10/3) = 1131.73 ns
  expect (rise.seconds() - 796.46e-9).abs() < 0.01e-9
  expect (rise.slew_rate(3.3) - 1.6573e6).abs() < 100.0
}

fn expect_crossings_on_curve(rise: Rise, rounding: F64 = 0.0) {
  expect rise.fraction_after(rise.leaves_low - 1) <= 0.3 + rounding
  expect rise.fraction_after(rise.leaves_low) > 0.3 - rounding
  expect rise.fraction_after(rise.reaches_high - 1) < 0.7 + rounding
  expect rise.fraction_after(rise.reaches_high) >= 0.7 - rounding
}

test "each crossing is the first sample past its threshold" (ohms: u16, picofarads: u16) {
  expect_crossings_on_curve(Rise(F64(ohms) + 1.0, (F64(picofarads) + 1.0) * 1e-12))
}

test "the crossings are right over the whole range" (resistance: Ohms, capacitance: Farads) {
  // When RC is minutes, a sample can be nearer to a threshold than the curve's last bit can tell.
  // Even then, a nanosecond moves the curve over 600 times as far as this allows.
  expect_crossings_on_curve(Rise(resistance, capacitance), rounding: 2.0 * F64.epsilon())
}

test "a sample that's a hair below 30% is low, though the curve rounds to above it" {
  // To 60 digits, the line gets to 30% after 191,412,793,463.000006 ns.
  expect Rise(1e9, 5.366589291337488e-7).leaves_low == 191_412_793_464
}

test "the crossings are right at the ends of the ranges" {
  expect_crossings_on_curve(Rise(each(0.8, 1.0, 1e9, 1.2e9), each(1e-15, 1e-6)))
}

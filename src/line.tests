import ./spans { Span }

// With an RC of 100 ns, the line passes 30% after 35.7 ns, and 70% after 120.4 ns.
fn line_released(pulses: [(Int, Int)]) -> Line {
  var released = Spans()
  for (start, end) in pulses { released.add(Span { start, end }) }
  Line(released, Rise(1000.0, 100e-12))
}

test "a line is undefined between the thresholds" {
  line = line_released([(1000, 2000)])
  expect line.steady_level(-50, 1035) == :low
  expect line.steady_level(1036, 1036) is none
  expect line.steady_level(1120, 1120) is none
  expect line.steady_level(1121, 1999) == :high
  expect line.steady_level(2000, 9000) == :low
}

test "a line that goes straight from high to low isn't steady" {
  expect line_released([(1000, 2000)]).steady_level(1999, 2000) is none
}

test "a pulse that ends too soon never leaves low" {
  expect line_released([(0, 36), (37, 73)]).steady_level(0, 100) == :low
  expect line_released([(0, 36), (37, 74)]).steady_level(0, 100) is none
}

import ./units

test "the series goes up from 10 Ω to 10 MΩ, in 24 nearly equal steps to a decade" {
  expect values.size == 145 and values.first() == 10.0 and values.last() == 10e6
  for index, value in values {
    expect (value / 10.0.pow(1.0 + F64(index) / 24.0) - 1.0).abs() < 0.045
    if index > 0 { expect values[index - 1] < value }
  }
}

test "each value reads back exactly as it's shown" {
  for value in values {
    expect units.parse(units.show(value, :ohm), :ohm) == F64(value)
  }
}

test "a run goes on across a decade, and ends at a gap" {
  expect runs([]).is_empty()
  expect runs(values) == [(10.0, 10e6)]
  expect runs([10.0, 82.0, 91.0, 100.0, 120.0, 130.0])
    == [(10.0, 10.0), (82.0, 100.0), (120.0, 130.0)]
}

import ./units

fn labels(duration: Int, width: Int) -> Text {
  Axis(duration, width).ticks.map(tick => tick.label).join(", ")
}

test "ticks are at round times" {
  expect labels(10_000, 300) == "0, 2 µs, 4 µs, 6 µs, 8 µs, 10 µs"
  expect labels(1700, 300) == "0, 0.5 µs, 1.0 µs, 1.5 µs"
  expect labels(1_500_000_000, 100) == "0, 1 s"
}

test "ticks are never finer than the grid" { expect labels(3, 900) == "0, 1 ns, 2 ns, 3 ns" }

test "long labels get a longer step" {
  expect Axis(100, 5600).ticks[1].time == 1
  expect Axis(10_000, 560_000).ticks[1].time == 2
}

test "each label is centered on its tick, and gives its exact time" (length: u32, more_width: u8) {
  axis = Axis(Int(length) * each(1, 1000) + 1, 900 + Int(more_width) * 20)
  expect axis.ticks.size >= 2
  for tick in axis.ticks {
    expect units.parse_whole(tick.label, :second, scale: 9) == tick.time
    expect (F64(tick.left) + F64(tick.width) / 2.0 - axis.x(tick.time)).abs() <= 1.0
  }
}

test "a label's unit is the largest in which the step needs at most one decimal place" {
  for (step, first, second) in [
    (1, "1 ns", "2 ns"),
    (100, "0.1 µs", "0.2 µs"),
    (250, "250 ns", "500 ns"),
    (1250, "1250 ns", "2500 ns"),
    (2500, "2.5 µs", "5.0 µs"),
    (3000, "3 µs", "6 µs"),
    (500_000, "0.5 ms", "1.0 ms"),
    (1_000_100, "1000.1 µs", "2000.2 µs"),
    (250_000_000, "250 ms", "500 ms"),
    (700_000_000, "0.7 s", "1.4 s"),
    (999_999_999, "999999999 ns", "1999999998 ns"),
    (1_000_000_000, "1 s", "2 s"),
  ] {
    expect [0, 1, 2].map(count => label_for(count * step, step)) == ["0", first, second]
  }
}

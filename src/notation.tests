test "a label's unit is the largest in which the step needs at most one decimal place" {
  for (step, first, second) in [
    (1, "1 ns", "2 ns"),
    (100, "0.1 µs", "0.2 µs"),
    (250, "250 ns", "500 ns"),
    (1250, "1250 ns", "2500 ns"),
    (2500, "2.5 µs", "5.0 µs"),
    (3000, "3 µs", "6 µs"),
    (500_000, "0.5 ms", "1.0 ms"),
    (1_000_100, "1000.1 µs", "2000.2 µs"),
    (250_000_000, "250 ms", "500 ms"),
    (700_000_000, "0.7 s", "1.4 s"),
    (999_999_999, "999999999 ns", "1999999998 ns"),
    (1_000_000_000, "1 s", "2 s"),
  ] {
    notation = Notation.for_step(step)
    expect [0, 1, 2].map(count => notation.write(count * step)) == ["0", first, second]
  }
}

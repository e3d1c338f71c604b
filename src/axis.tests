import ./units

fn labels(duration: Int, width: Int) -> Text {
  Axis(duration, width).labels.map(label => label.text).join(", ")
}

test next_round_number {
  0   => 1
  1   => 2
  2   => 5
  5   => 10
  30  => 50
  500 => 1000
}

test "ticks are at round times" {
  expect labels(10_000, 300) == "0, 2 µs, 4 µs, 6 µs, 8 µs, 10 µs"
  expect labels(1700, 300) == "0, 0.5 µs, 1.0 µs, 1.5 µs"
  expect labels(1_500_000_000, 100) == "0, 1 s"
}

test "ticks are never finer than the grid" { expect labels(3, 900) == "0, 1 ns, 2 ns, 3 ns" }

test "long labels get a longer step" {
  expect Axis(100, 5600).labels[1].time == 1
  expect Axis(10_000, 560_000).labels[1].time == 2
}

test "each label is centered on its tick, and gives its exact time" (length: u32, more_width: u8) {
  axis = Axis(Int(length) * each(1, 1000) + 1, 900 + Int(more_width) * 20)
  expect axis.labels.size >= 2
  for label in axis.labels {
    expect units.parse_whole(label.text, :second, scale: 9) == label.time
    expect (F64(label.left) + F64(label.width) / 2.0 - axis.x(label.time)).abs() <= 1.0
  }
}

fn labels_with_step(duration: Int, step: Step) -> Text {
  Axis.with_step(duration, 1000, step, none).labels.map(label => label.text).join(", ")
}

test "a chosen step has a label at each multiple, up to and including the axis's end" {
  expect labels_with_step(7500, 2500) == "0, 2.5 µs, 5.0 µs, 7.5 µs"
  expect labels_with_step(7499, 2500) == "0, 2.5 µs, 5.0 µs"
  expect labels_with_step(2499, 2500) == "0"
}

test "labels are left out only once they would be under 16 pixels apart" {
  // From "10 ns" on, a label is 35 pixels wide.
  apart = Axis.with_step(20, 20 * 51, 1, none)
  expect apart.labels.size == 21 and apart.bare_ticks == []
  crowded = Axis.with_step(20, 20 * 50, 1, none)
  expect crowded.labels.map(label => label.time) == List.filled_by(11, count => 2 * count)
  expect crowded.bare_ticks == List.filled_by(10, count => 2 * count + 1)
}

test "labels that are thinned out keep the step's unit" {
  expect labels_with_step(11_250, 250)
    == "0, 1250 ns, 2500 ns, 3750 ns, 5000 ns, 6250 ns, " + "7500 ns, 8750 ns, 10000 ns, 11250 ns"
  expect labels_with_step(4500, 100)
    == "0, 0.5 µs, 1.0 µs, 1.5 µs, 2.0 µs, 2.5 µs, 3.0 µs, 3.5 µs, 4.0 µs, 4.5 µs"
}

test "labels divide a bit or are whole bits apart, if a bit is a whole number of ticks" {
  // A nanosecond is a pixel here, so labels of up to 42 pixels need 58 ns.
  for (step, bit, label_interval) in [
    (10, 120, 60),
    (10, 70, 70),
    (10, 130, 130),
    (10, 20, 60),
    (10, 50, 100),
    (10, 125, 100),
    (1, 116, 58),
    (1, 59, 100),  // The ticks that are drawn are 2 ns apart.
  ] {
    expect Axis.with_step(999, 999, step, bit).labels[1].time == label_interval
  }
}

test "ticks are left out only once they would run together" {
  expect Axis.with_step(1500, 1000, 3, none).bare_ticks[..3] == [3, 6, 9]
  expect Axis.with_step(1501, 1000, 3, none).bare_ticks[..3] == [6, 12, 18]
  expect Axis.with_step(1_500_000_000, 1000, 1, none).bare_ticks[..2] == [5_000_000, 10_000_000]
}

test "any step gives even ticks at its multiples, and exact labels" (length: u32, size: u32) {
  duration = Int(length) * each(1, 1000) + 1
  step = Step.of(Int(size) % each(30, 10_000_000) * each(1, 100) + each(1, 100))
    else panic("it's in range")
  axis = Axis.with_step(duration, 1000, step, each(none, 12 * step))
  for label in axis.labels {
    expect units.parse_whole(label.text, :second, scale: 9) == label.time
    expect (F64(label.left) + F64(label.width) / 2.0 - axis.x(label.time)).abs() <= 1.0
  }

  times = (axis.labels.map(label => label.time) + axis.bare_ticks).sorted()
  interval = if step * 1000 >= 2 * duration { Int(step) } else { times[1] }
  expect interval % step == 0 and interval * 1000 >= 2 * duration
  expect times == List.filled_by(duration / interval + 1, count => count * interval)
}

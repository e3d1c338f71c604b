import ./line { Line }
import ./spans { Spans }

type Picofarads = Int where 1 <= it <= 1000
type Length = Int where 1 <= it <= 3000

fn expect_true_curve(ohms: F64, load: Picofarads, length: Length) {
  samples = sample_pulse(Rise(ohms, F64(load) * 1e-12), Span { start: 50, end: 50 + length })
  expect samples.first() == Sample { time: 50, fraction: 0.0 }
  expect samples.last() == Sample { time: 50 + length, fraction: 0.0 }
  for index in 1..samples.size {
    from = samples[index - 1]
    to = samples[index]
    expect from.time < to.time
    for time in from.time..to.time {
      share = F64(time - from.time) / F64(to.time - from.time)
      drawn = from.fraction + (to.fraction - from.fraction) * share
      exact = 1.0 - (-F64(time - 50) * 1000.0 / (ohms * F64(load))).exp()
      expect (drawn - exact).abs() <= 0.004
      expect (drawn <= 0.3) == (exact <= 0.3) and (drawn >= 0.7) == (exact >= 0.7)
    }
  }
}

test "the drawn curve is close to the true one, and at the same level, at every nanosecond" (
  load: Picofarads,
  length: Length,
) {
  expect_true_curve(each(3.0, 47.0, 1000.0), load, length)
}

test "so is a rise of only a few samples" {
  expect_true_curve(47.0, 179, 4)
  for load in 1..=400 { expect_true_curve(100.0, load, 300) }
}

test "the shading covers just the samples that are undefined" (load: Picofarads, length: Length) {
  rise = Rise(each(3.0, 47.0, 1000.0), F64(load) * 1e-12)
  pulse = Span { start: 50, end: 50 + length }
  var released = Spans()
  released.add(pulse)
  line = Line(released, rise)
  area = undefined_area(rise, pulse)
  for time in 45..pulse.end + 5 {
    is_shaded = area is some(outline) and outline[0].time <= time < outline[outline.size - 1].time
    expect is_shaded == (line.steady_level(time, time) is none)
  }
}

// Writes the time axis's times. They're never rounded, unlike the quantities in units.stet.

// A unit, with one decimal place or none. `resolution` is what the last digit is worth, in
// nanoseconds. The coarsest comes first.
pub table Notation       | resolution: Int | symbol: Str | has_tenths: Bool {
  seconds                | 1_000_000_000   | "s"         | false
  tenths_of_seconds      | 100_000_000     | "s"         | true
  milliseconds           | 1_000_000       | "ms"        | false
  tenths_of_milliseconds | 100_000         | "ms"        | true
  microseconds           | 1000            | "µs"        | false
  tenths_of_microseconds | 100             | "µs"        | true
  nanoseconds            | 1               | "ns"        | false
}

// `text` gives `time` exactly, in one of the four units.
pub spec fn is_exact(text: Str, time: Int) -> Bool {
  (time == 0 and text == "0")
    or text == "{time} ns"
    or is_exact_in(text, time, 1000, "µs")
    or is_exact_in(text, time, 1_000_000, "ms")
    or is_exact_in(text, time, 1_000_000_000, "s")
}

spec fn is_exact_in(text: Str, time: Int, size: Int, symbol: Str) -> Bool {
  require size > 0

  whole = time / size
  tenths = time * 10 / size - whole * 10
  (whole * size == time and text == "{whole} {symbol}")
    or ((whole * 10 + tenths) * size == time * 10 and text == "{whole}.{tenths} {symbol}")
}

pub fn Notation.can_write(self, time: Int) -> Bool { time % @resolution == 0 }

// Uses the largest unit in which the step needs at most one decimal place.
pub fn Notation.for_step(step: Int) -> Notation {
  claim result.can_write(step)

  Notation.all.first_where(each => each.can_write(step))
    else panic("any time can be written in nanoseconds")
}

pub fn Notation.write(self, time: Int) -> Text {
  require time >= 0, @can_write(time)
  claim is_exact(result, time)

  if time == 0 { return "0" }
  digits = time / @resolution
  if @has_tenths { "{digits / 10}.{digits % 10} {@symbol}" } else { "{digits} {@symbol}" }
}

// The time axis: where each nanosecond goes, and which ones get a tick. Distances are in pixels.

// Labels are drawn to fit this width, so they keep apart in any font.
const char_width = 7
const label_gap = 16

// Ticks any closer than this look crowded, however short their labels are.
const least_spacing = 56

// The label takes up `left..left + width`.
pub data Tick { time: Int, label: Text, left: Int, width: Int }

// The gap is written out again here, so that a slip in `label_gap` can't change the claim too.
spec fn are_apart(ticks: [Tick]) -> Bool {
  every j in 0..ticks.size {
    every i in 0..j { ticks[i].left + ticks[i].width + 16 <= ticks[j].left }
  }
}

// Without this, labels could be kept apart by leaving them all out, or by giving them no room.
spec fn have_room(ticks: [Tick]) -> Bool {
  ticks.size > 0 and every tick in ticks { tick.width >= tick.label.char_count() * 7 }
}

pub type Axis {
  pub readonly duration: Int,
  pub readonly width: Int,
  pub readonly ticks: List<Tick>,
}
  claim are_apart(@ticks)
  claim have_room(@ticks)

// Uses the smallest step of 1, 2 or 5 times a power of ten whose labels fit. A step that's longer
// than the axis always does, since it has only the tick at 0.
pub fn Axis.new(duration: Int, width: Int) -> Axis {
  require duration > 0, width > 0

  var power = 1
  loop {
    for step in [power, 2 * power, 5 * power] {
      if scale(step, duration, width) < F64(least_spacing) { continue }
      if ticks_every(step, duration, width) is some(ticks) {
        return Axis { duration, width, ticks }
      }
    }

    power *= 10
  }
}

pub fn Axis.x(self, time: Int) -> F64 { scale(time, @duration, @width) }

fn scale(time: Int, duration: Int, width: Int) -> F64 { F64(time) * F64(width) / F64(duration) }

// Returns none if two labels would be too close.
fn ticks_every(step: Int, duration: Int, width: Int) -> List<Tick>? {
  claim if result is some(ticks) { are_apart(ticks) }
  claim if result is some(ticks) and duration > 0 and step > 0 { have_room(ticks) }

  var ticks = List<Tick>()
  for count in 0..=duration / step {
    time = count * step
    label = label_for(time, step)
    label_width = label.char_count() * char_width
    middle = scale(time, duration, width).round().to_int() else panic("a tick is on the axis")
    left = middle - label_width / 2
    if ticks.last() is some(last) and left < last.left + last.width + label_gap { return none }
    ticks.push(Tick { time, label, left, width: label_width })
  }

  ticks
}

// Writes the time exactly, in the largest unit in which the step needs at most one decimal place.
fn label_for(time: Int, step: Int) -> Text {
  if time == 0 { return "0" }
  for (size, symbol) in [(1_000_000_000, "s"), (1_000_000, "ms"), (1000, "µs")] {
    if step % size == 0 { return "{time / size} {symbol}" }
    if step % (size / 10) == 0 { return "{time / size}.{time % size / (size / 10)} {symbol}" }
  }

  "{time} ns"
}

// The time axis: where each nanosecond goes, and which ones get a tick. Distances are in pixels.

// Labels are drawn to fit this width, so they keep apart in any font.
const char_width = 7
const label_gap = 16

// Ticks any closer than this look crowded, however short their labels are.
const least_spacing = 56

// A step that the user chose is followed until its ticks, which are a pixel wide, would run
// together.
const least_tick_spacing = 2

// In nanoseconds.
pub type Step = Int where 1 <= it <= 1_000_000_000

// The label takes up `left..left + width`.
pub data Tick { time: Int, label: Text, left: Int, width: Int }

// The gap is written out again here, so that a slip in `label_gap` can't change the claim too.
spec fn are_apart(ticks: [Tick]) -> Bool {
  every j in 0..ticks.size {
    every i in 0..j { ticks[i].left + ticks[i].width + 16 <= ticks[j].left }
  }
}

// Without this, labels could be kept apart by leaving them all out, or by giving them no room.
spec fn have_room(ticks: [Tick]) -> Bool {
  ticks.size > 0 and every tick in ticks { tick.width >= tick.label.char_count() * 7 }
}

// `label` gives `time` exactly, in one of the four units.
spec fn is_exact(label: Str, time: Int) -> Bool {
  (time == 0 and label == "0")
    or label == "{time} ns"
    or is_exact_in(label, time, 1000, "µs")
    or is_exact_in(label, time, 1_000_000, "ms")
    or is_exact_in(label, time, 1_000_000_000, "s")
}

spec fn is_exact_in(label: Str, time: Int, size: Int, symbol: Str) -> Bool {
  require size > 0

  whole = time / size
  tenths = time * 10 / size - whole * 10
  (whole * size == time and label == "{whole} {symbol}")
    or ((whole * 10 + tenths) * size == time * 10 and label == "{whole}.{tenths} {symbol}")
}

pub type Axis {
  pub readonly duration: Int,
  pub readonly width: Int,
  pub readonly ticks: List<Tick>,
  pub readonly bare_ticks: List<Int>,  // the times of the ticks that have no room for a label
  // how far apart the ticks are, if that isn't the step that was chosen
  pub readonly notice: Text?,
}
  claim are_apart(@ticks)
  claim have_room(@ticks)
  claim every tick in @ticks { is_exact(tick.label, tick.time) }

spec fn Axis.has_tick_at(self, time: Int) -> Bool {
  @bare_ticks.has(time) or any tick in @ticks { tick.time == time }
}

// There's a tick at each multiple of `division`, and at no other time.
spec fn Axis.has_ticks_every(self, division: Int) -> Bool {
  division > 0
    and (every count in 0..=@duration / division { @has_tick_at(count * division) })
    and (every tick in @ticks { tick.time % division == 0 })
    and every time in @bare_ticks { time % division == 0 }
}

// Uses the smallest step of 1, 2 or 5 times a power of ten whose labels fit. A step that's longer
// than the axis always does, since it has only the tick at 0.
pub fn Axis.new(duration: Int, width: Int) -> Axis {
  require duration > 0, width > 0

  var power = 1
  loop {
    for step in [power, 2 * power, 5 * power] {
      if scale(step, duration, width) < F64(least_spacing) { continue }
      if ticks_every(step, step, duration, width) is some(ticks) {
        return Axis { duration, width, ticks, bare_ticks: [], notice: none }
      }
    }

    power *= 10
  }
}

// Has a labelled tick at every multiple of `step` if there's room. If not, it thins out the labels,
// and then the ticks. `bit` is how long a bit lasts, if that's a whole number of nanoseconds.
pub fn Axis.with_step(duration: Int, width: Int, step: Step, bit: Int?) -> Axis {
  require duration > 0, width > 0
  claim every tick in result.ticks { tick.time % step == 0 and 0 <= tick.time <= duration }
  claim every time in result.bare_ticks { time % step == 0 and 0 <= time <= duration }

  // No multiple goes without a tick, unless they'd be less than 2 pixels apart.
  claim if scale(step, duration, width) >= 2.0 {
    every count in 0..=duration / step { result.has_tick_at(count * step) }
  }

  // Ticks are one step apart, or else the notice says how far apart they are.
  spec division = visible_multiple(step, duration, width)
  claim result.duration == duration and result.has_ticks_every(division)
  claim match result.notice {
    none => division == step
    some(words) => division != step and words == "ticks every {label_for(division, step)}"
  }

  // If the ticks keep in step with the bits, so do the labels.
  claim if bit is some(length) and length % division == 0 and result.ticks.get(1) is some(second) {
    (length % second.time == 0 or second.time % length == 0)
      and every count, tick in result.ticks { tick.time == count * second.time }
  }

  tick_step = visible_multiple(step, duration, width)
  notice: Text? = if tick_step == step { none } else { "ticks every {label_for(tick_step, step)}" }
  var spacing = 0  // in ticks
  loop {
    spacing += 1
    label_step = spacing * tick_step
    if not suits_labels(label_step, tick_step, bit) { continue }
    ticks = ticks_every(label_step, step, duration, width) else continue
    times = List.filled_by(duration / tick_step + 1, count => count * tick_step)
    bare_ticks = times.filter(time => time % label_step != 0)

    // Each of those times is bare, or else has its place among the labels.
    prove every time in times {
      bare_ticks.has(time) or ticks[time / label_step].time == time
    }

    return Axis { duration, width, ticks, bare_ticks, notice }
  }
}

// If the ticks keep in step with the bits, so do the labels. If not, they're at every tick, or
// every 2nd, 5th, 10th, 20th or so on.
fn suits_labels(label_step: Int, tick_step: Int, bit: Int?) -> Bool {
  require 0 < tick_step <= label_step

  if bit is some(length) and length % tick_step == 0 {
    return length % label_step == 0 or label_step % length == 0
  }

  var count = label_step / tick_step
  while count % 10 == 0 { count /= 10 }
  count is 1 | 2 | 5
}

// Returns the least of 1, 2, 5, 10, 20 and so on times `step` whose ticks can be told apart.
fn visible_multiple(step: Step, duration: Int, width: Int) -> Int {
  claim result > 0 and result % step == 0
  claim if scale(step, duration, width) >= 2.0 { result == step }

  var power: Int = step
  loop {
    for multiple in [power, 2 * power, 5 * power] {
      if scale(multiple, duration, width) >= F64(least_tick_spacing) { return multiple }
    }

    power *= 10
  }
}

pub fn Axis.x(self, time: Int) -> F64 { scale(time, @duration, @width) }

fn scale(time: Int, duration: Int, width: Int) -> F64 { F64(time) * F64(width) / F64(duration) }

// `step` sets the labels' unit. Returns none if two labels would be too close.
fn ticks_every(interval: Int, step: Int, duration: Int, width: Int) -> List<Tick>? {
  require interval > 0, step > 0, interval % step == 0
  claim if result is some(ticks) { are_apart(ticks) }
  claim if result is some(ticks) and duration > 0 { have_room(ticks) }
  claim if result is some(ticks) and duration > 0 {
    every tick in ticks {
      tick.time % step == 0 and 0 <= tick.time <= duration and is_exact(tick.label, tick.time)
    }
  }

  claim if result is some(ticks) and duration > 0 {
    ticks.size == duration / interval + 1
      and every count, tick in ticks { tick.time == count * interval }
  }

  var ticks = List<Tick>()
  for count in 0..=duration / interval {
    invariant every tick in ticks { is_exact(tick.label, tick.time) }

    time = count * interval
    label = label_for(time, step)
    label_width = label.char_count() * char_width
    middle = scale(time, duration, width).round().to_int() else panic("a tick is on the axis")
    left = middle - label_width / 2
    if ticks.last() is some(last) and left < last.left + last.width + label_gap { return none }
    ticks.push(Tick { time, label, left, width: label_width })
  }

  ticks
}

// Writes the time exactly, in the largest unit in which the step needs at most one decimal place.
fn label_for(time: Int, step: Int) -> Text {
  require time >= 0, step > 0, time % step == 0
  claim is_exact(result, time)

  if time == 0 { return "0" }
  for (size, symbol) in [(1_000_000_000, "s"), (1_000_000, "ms"), (1000, "µs")] {
    if step % size == 0 { return "{time / size} {symbol}" }
    if step % (size / 10) == 0 { return "{time / size}.{time % size / (size / 10)} {symbol}" }
  }

  "{time} ns"
}

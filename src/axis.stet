// The time axis: where each nanosecond goes, and which ones get a tick or a label.
//
// A tick is a mark on the axis, and a label is the time that's written under one. The step is the
// time between ticks that was asked for. An interval is the time between the ticks, or the labels,
// that there's room for. Times are in nanoseconds, and widths and gaps are in pixels.
import ./notation { Notation, is_exact }

// Labels are drawn to fit this width, so they keep apart in any font.
const char_width = 7
const least_label_gap = 16

// A step that the user chose is followed until its ticks, which are a pixel wide, would run
// together.
const least_tick_gap = 2

// The default step keeps its ticks this far apart. Any closer looks crowded, however short their
// labels are.
const least_default_tick_gap = 56

pub type Step = Int where 1 <= it <= 1_000_000_000

// The text takes up `left..left + width`.
pub data Label { time: Int, text: Text, left: Int, width: Int }

// The gap is written out again here, so that a slip in its constant can't change the claim too.
spec fn are_apart(labels: [Label]) -> Bool {
  every j in 0..labels.size {
    every i in 0..j { labels[i].left + labels[i].width + 16 <= labels[j].left }
  }
}

// Without this, labels could be kept apart by leaving them all out, or by giving them no room.
spec fn have_room(labels: [Label]) -> Bool {
  labels.size > 0 and every label in labels { label.width >= label.text.char_count() * 7 }
}

pub type Axis {
  pub readonly duration: Int,
  pub readonly width: Int,
  tick_interval: Int,
  pub readonly labels: List<Label>,
  pub readonly bare_ticks: List<Int>,  // the times of the ticks that have no room for a label
  pub readonly notice: Text?,          // gives the tick interval, if that isn't the step
}
  claim are_apart(@labels)
  claim have_room(@labels)
  claim every label in @labels { is_exact(label.text, label.time) }

  // There's a tick at each multiple of the tick interval along the axis, and at no other time.
  claim @tick_interval > 0
  claim every count in 0..=@duration / @tick_interval { @has_tick_at(count * @tick_interval) }
  claim every label in @labels { @is_due_a_tick(label.time) }
  claim every time in @bare_ticks { @is_due_a_tick(time) }

spec fn Axis.has_tick_at(self, time: Int) -> Bool {
  @bare_ticks.has(time) or any label in @labels { label.time == time }
}

spec fn Axis.is_due_a_tick(self, time: Int) -> Bool {
  0 <= time <= @duration and @tick_interval > 0 and time % @tick_interval == 0
}

// Uses the least round number of nanoseconds whose labels fit as its step. One that's longer than
// the axis always does, since it has only the tick at 0.
pub fn Axis.new(duration: Int, width: Int) -> Axis {
  require duration > 0, width > 0

  var step = 0
  loop {
    step = next_round_number(step)
    if scale(step, duration, width) < F64(least_default_tick_gap) { continue }
    labels = labels_every(step, Notation.for_step(step), duration, width) else continue
    return Axis { duration, width, tick_interval: step, labels, bare_ticks: [], notice: none }
  }
}

// Has a labelled tick at every multiple of `step` if there's room. If not, it thins out the labels,
// and then the ticks. `bit` is how long a bit lasts, if that's a whole number of nanoseconds.
pub fn Axis.with_step(duration: Int, width: Int, step: Step, bit: Int?) -> Axis {
  require duration > 0, width > 0
  claim result.duration == duration
  claim result.tick_interval == tick_interval_for(step, duration, width)

  // Ticks are a whole number of steps apart, and one step unless that would be under 2 pixels.
  claim result.tick_interval % step == 0
  claim if scale(step, duration, width) >= 2.0 { result.tick_interval == step }

  // Ticks are one step apart, or else the notice says how far apart they are.
  claim match result.notice {
    none => result.tick_interval == step
    some(words) => result.tick_interval != step
      and words == "ticks every {Notation.for_step(step).write(result.tick_interval)}"
  }

  // If the ticks keep in step with the bits, so do the labels.
  claim if bit is some(length)
      and length % result.tick_interval == 0
      and result.labels.get(1) is some(second) {
    (length % second.time == 0 or second.time % length == 0)
      and every count, label in result.labels { label.time == count * second.time }
  }

  notation = Notation.for_step(step)
  tick_interval = tick_interval_for(step, duration, width)
  notice: Text? = if tick_interval == step {
    none
  } else {
    "ticks every {notation.write(tick_interval)}"
  }

  var label_interval = 0
  loop {
    label_interval = next_label_interval(label_interval, tick_interval, bit)
    labels = labels_every(label_interval, notation, duration, width) else continue
    times = List.filled_by(duration / tick_interval + 1, count => count * tick_interval)
    bare_ticks = times.filter(time => time % label_interval != 0)

    // Each of those times is bare, or else has its place among the labels.
    prove every time in times {
      bare_ticks.has(time) or labels[time / label_interval].time == time
    }

    return Axis { duration, width, tick_interval, labels, bare_ticks, notice }
  }
}

// Ticks are the least round number of steps apart at which they don't run together.
fn tick_interval_for(step: Step, duration: Int, width: Int) -> Int {
  claim result > 0 and result % step == 0
  claim if scale(step, duration, width) >= 2.0 { result == step }

  var count = 1
  while scale(count * step, duration, width) < F64(least_tick_gap) {
    count = next_round_number(count)
  }

  count * step
}

// Returns the interval to try for the labels after `last`. If the ticks keep in step with the bits,
// so do the labels. If not, they're a round number of ticks apart.
fn next_label_interval(last: Int, tick_interval: Int, bit: Int?) -> Int {
  require last >= 0, tick_interval > 0

  var count = last / tick_interval
  if bit is some(length) and length % tick_interval == 0 {
    loop {
      count += 1
      interval = count * tick_interval
      if length % interval == 0 or interval % length == 0 { return interval }
    }
  }

  next_round_number(count) * tick_interval
}

// The round numbers are 1, 2, 5, 10, 20, 50 and so on. Returns the first that's above `last`.
fn next_round_number(last: Int) -> Int {
  claim result > last and result > 0

  var power = 1
  loop {
    for number in [power, 2 * power, 5 * power] {
      if number > last { return number }
    }

    power *= 10
  }
}

pub fn Axis.x(self, time: Int) -> F64 { scale(time, @duration, @width) }

fn scale(time: Int, duration: Int, width: Int) -> F64 { F64(time) * F64(width) / F64(duration) }

// Returns none if two labels would be too close.
fn labels_every(interval: Int, notation: Notation, duration: Int, width: Int) -> List<Label>? {
  require interval > 0, notation.can_write(interval)
  claim if result is some(labels) { are_apart(labels) }
  claim if result is some(labels) and duration > 0 { have_room(labels) }
  claim if result is some(labels) and duration > 0 {
    every label in labels {
      0 <= label.time <= duration and is_exact(label.text, label.time)
    }
  }

  claim if result is some(labels) and duration > 0 {
    labels.size == duration / interval + 1
      and every count, label in labels { label.time == count * interval }
  }

  var labels = List<Label>()
  for count in 0..=duration / interval {
    invariant every label in labels { is_exact(label.text, label.time) }

    time = count * interval
    text = notation.write(time)
    text_width = text.char_count() * char_width
    middle = scale(time, duration, width).round().to_int() else panic("a tick is on the axis")
    left = middle - text_width / 2
    if labels.last() is some(last) and left < last.left + last.width + least_label_gap {
      return none
    }

    labels.push(Label { time, text, left, width: text_width })
  }

  labels
}

// Samples a line's voltage for drawing. Joining the samples with straight lines gives its curve.
import ./rise { Rise }
import ./spans { Span }

// `time` is in whole nanoseconds, and `fraction` is the share of the supply voltage.
pub data Sample { time: Int, fraction: F64 }

// With these, the straight lines stay within 0.4% of supply of the true curve.
const samples_per_time_constant = 6
const time_constants_to_settle = 6

// Follows one pulse from its release until it's back at 0 V. The samples on both sides of each
// threshold are included, so the drawn curve crosses it where the true one does.
pub fn sample_pulse(rise: Rise, pulse: Span) -> List<Sample> {
  length = pulse.end - pulse.start
  var offsets: List<Int> = [
    rise.leaves_low - 1,
    rise.leaves_low,
    rise.reaches_high - 1,
    rise.reaches_high,
    length - 1,
  ]

  // The stride is rounded down, since a longer one would cut the curve's corner.
  time_constant = rise.time_constant.to_int() else panic("RC is at most 1,200 s")
  stride = max(1, time_constant / samples_per_time_constant)
  for step in 0..=(time_constant + 1) * time_constants_to_settle / stride {
    offsets.push(step * stride)
  }

  offsets.retain(offset => offset < length)
  offsets.sort()
  offsets.dedup()
  var samples = offsets.map(offset => Sample {
    time: pulse.start + offset,
    fraction: rise.fraction_after(offset),
  })

  samples.push(Sample { time: pulse.end, fraction: 0.0 })
  samples
}

// Returns the outline of the area under a pulse's curve while its level is undefined, which is
// from when it leaves low until it's high or pulled down. A quick or a short pulse has none.
pub fn undefined_area(rise: Rise, pulse: Span) -> List<Sample>? {
  from = pulse.start + rise.leaves_low
  to = min(pulse.start + rise.reaches_high, pulse.end)
  if from >= to { return none }
  var outline: List<Sample> = [Sample { time: from, fraction: 0.0 }]
  outline.append(sample_pulse(rise, pulse).filter(sample => from <= sample.time <= to))
  outline.push(Sample { time: to, fraction: 0.0 })
  outline
}

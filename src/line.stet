// The logic level of one open-drain line over time.
import ./rise { Rise }
import ./spans { Spans }

pub type Level = low | high

pub type Line {
  pub readonly rise: Rise,
  pub readonly released: Spans,  // At all other times, the line is held at 0 V.
  pub readonly above_low: Spans,
  pub readonly high: Spans,
}
  claim every time: Int {
    @above_low.has(time) == @released.has_lasted(@rise.leaves_low, time)
  }
  claim every time: Int {
    @high.has(time) == @released.has_lasted(@rise.reaches_high, time)
  }

pub fn Line.new(take released: Spans, rise: Rise) -> Line {
  above_low = released.delayed(rise.leaves_low)
  high = released.delayed(rise.reaches_high)
  Line { rise, released, above_low, high }
}

pub spec fn Line.is_high(self, time: Int) -> Bool { @released.has_lasted(@rise.reaches_high, time) }

pub spec fn Line.is_low(self, time: Int) -> Bool {
  not @released.has_lasted(@rise.leaves_low, time)
}

// Returns the level that the line has at every sample in `from..=to`, if there is one.
pub fn Line.steady_level(self, from: Int, to: Int) -> Level? {
  require from <= to

  claim (result == :high) == every time in from..=to { @is_high(time) }
  claim (result == :low) == every time in from..=to { @is_low(time) }

  if @high.covers(from, to) {
    :high
  } else if @above_low.first_in(from, to) is none {
    :low
  } else {
    none
  }
}

// Sets of sample times, in whole nanoseconds.

// The samples from `start` up to, but not including, `end`.
pub data Span { start: Int, end: Int } where start < end

pub type Spans { pub readonly all: List<Span> = [] }
  // The spans are in order, and no two touch.
  claim every j in 0..@all.size {
    every i in 0..j { @all[i].end < @all[j].start }
  }

pub fn Spans.new() -> Spans {
  claim result.all.is_empty()

  Spans {}
}

pub spec fn Spans.has(self, time: Int) -> Bool {
  any span in @all { span.start <= time < span.end }
}

// Whether `time` is at least `delay` into one of the spans.
pub spec fn Spans.has_lasted(self, delay: Int, time: Int) -> Bool {
  any span in @all { span.start + delay <= time < span.end }
}

// That's the same as having been in the set at every sample since `delay` ago.
pub proof fn lasting_is_unbroken(spans: Spans, delay: Int, time: Int) {
  require delay >= 0

  claim spans.has_lasted(delay, time) == every past in time - delay..=time { spans.has(past) }

  // No two spans touch, so there's a gap just before the one that holds `time`.
  if spans.all.first_where(span => span.start <= time < span.end) is some(span) {
    prove not spans.has(span.start - 1)
  }
}

// Adds a span after the others, and joins it to the last if they touch.
pub fn Spans.add(edit self, span: Span) {
  require @all.last() is not some(last) or last.end <= span.start

  claim every time: Int {
    @has(time) == ((old self).has(time) or span.start <= time < span.end)
  }

  claim @all.last() is some(last) and last.end == span.end

  if @all.last() is some(last) and last.end == span.start {
    @all[@all.size - 1] = Span { start: last.start, end: span.end }
  } else {
    @all.push(span)
  }
}

// Starts each span later, and drops those that are too short for that.
pub fn Spans.delayed(self, delay: Int) -> Spans {
  require delay >= 0

  claim every time: Int { result.has(time) == @has_lasted(delay, time) }

  var later = Spans()
  for span in @all {
    if span.start + delay < span.end {
      later.add(Span { start: span.start + delay, end: span.end })
    }
  }

  later
}

// Returns the first span that holds `time` or comes after it.
fn Spans.next(self, time: Int) -> Span? { @all.get(@all.partition_point(span => span.end <= time)) }

// Returns the first time in `from..=to` that's in the set.
pub fn Spans.first_in(self, from: Int, to: Int) -> Int? {
  require from <= to

  claim match result {
    some(first) => from <= first <= to
      and @has(first)
      and every time in from..first { not @has(time) }
    none => every time in from..=to { not @has(time) }
  }

  span = try @next(from)
  if span.start <= to { max(span.start, from) } else { none }
}

pub fn Spans.covers(self, from: Int, to: Int) -> Bool {
  require from <= to

  claim result == every time in from..=to { @has(time) }

  @next(from) is some(span) and span.start <= from and to < span.end
}

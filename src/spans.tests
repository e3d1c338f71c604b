type Small = Int where 0 <= it <= 12

test "spans act as a plain set of times" (
  slots: List<Bool>,
  delay: Small,
  from: Small,
  more: Small,
) {
  var spans = Spans()
  for at, is_in in slots {
    if is_in { spans.add(Span { start: at, end: at + 1 }) }
  }

  var found = List<Int>()
  for time in from..=from + more {
    if delay <= time < slots.size and slots[time - delay..time + 1].all(is_in => is_in) {
      found.push(time)
    }
  }

  later = spans.delayed(delay)
  expect later.first_in(from, from + more) == found.first()
  expect later.covers(from, from + more) == (found.size == more + 1)
}

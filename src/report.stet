// The tables that the command prints, and the words that the picture shares with them.
import unicode
import ./bus { Bus }
import ./checks { Assessment }
import ./e24
import ./review { Review }
import ./rise { Rise }
import ./timing { Trace, Verdict }
import ./units

// Counts the bad bits of each kind, as in "2 violated, 1 misread".
pub fn outcome(trace: Trace) -> Text {
  if trace.passes() { return "setup met" }
  var parts = List<Text>()
  for verdict in Verdict.all {
    count = trace.bits.count(bit => bit.verdict == verdict)
    if verdict != :met and count > 0 { parts.push("{count} {verdict.name}") }
  }

  parts.join(", ")
}

pub fn rise_time(rise: Rise) -> Text { units.show(rise.seconds(), :second) }

pub fn slew_rate(rise: Rise, bus: Bus) -> Text {
  "{units.four_digits(rise.slew_rate(bus.supply) / 1e6)} V/µs"
}

fn row(resistance: Str, line: Str, rise: Rise, bus: Bus, result: Str) -> List<Text> {
  [resistance, line, rise_time(rise), slew_rate(rise, bus), "{rise.reaches_high} ns", result]
}

// Gives each resistance a row, or one for each line if their loads differ.
fn rise_table(bus: Bus, traces: [Trace]) -> Text {
  var rows: List<List<Text>> = [
    ["Pull-up", "Line", "Rise 30-70%", "Slew rate", "High after", "Bits"],
  ]
  for trace in traces {
    resistance = units.show(trace.resistance, :ohm)
    if bus.clock_load == bus.data_load {
      rows.push(row(resistance, "both", trace.clock.rise, bus, outcome(trace)))
    } else {
      rows.push(row(resistance, "clock", trace.clock.rise, bus, outcome(trace)))
      rows.push(row("", "data", trace.data.rise, bus, ""))
    }
  }

  unicode.format_table(rows, [:right, :left, :right, :right, :right, :left])
}

// Names the failed checks, as in "fails rise, high".
pub fn result(assessment: Assessment) -> Text {
  if assessment.is_ok() { return "ok" }
  "fails {assessment.failed.map(check => check.name).join(", ")}"
}

fn figures(rise: F64, high: Int, sink: F64) -> List<Text> {
  [units.show(rise, :second), "{high} ns", units.show(sink, :ampere)]
}

fn limits_table(review: Review) -> Text {
  limits = review.limits
  var rows: List<List<Text>> = [
    ["Pull-up", "Rise", "Clock high", "Sink", "Result"],
    ["limit"] + figures(limits.mode.longest_rise, limits.mode.shortest_high, limits.sink),
  ]
  for each in review.assessments {
    resistance = units.show(each.resistance, :ohm)
    rows.push([resistance] + figures(each.rise, each.high, each.sink) + [result(each)])
  }

  unicode.format_table(rows, [:right, :right, :right, :right, :left])
}

fn advice(review: Review) -> Text {
  suggestion = review.suggestion() else return "E24 values that fit: none\n"
  runs = e24.runs(review.fitting).map(((first, last)) => {
    from = units.show(first, :ohm)
    if first == last { from } else { "{from} to {units.show(last, :ohm)}" }
  })

  "E24 values that fit: {runs.join(", ")}\nSuggested: {units.show(suggestion, :ohm)}\n"
}

pub fn tables(bus: Bus, traces: [Trace], review: Review?) -> Text {
  nominal = rise_table(bus, traces)
  if review is some(found) { "{nominal}\n{limits_table(found)}\n{advice(found)}" } else { nominal }
}

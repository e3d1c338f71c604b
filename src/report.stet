// The tables that the command prints, and the words that the picture shares with them.
import unicode
import ./advice { Advice }
import ./bus { Bus }
import ./checks { Assessment }
import ./e24
import ./mode { Limits }
import ./results { Candidate, Results }
import ./rise { Rise }
import ./timing { Trace, Verdict }
import ./units

// Counts the bad bits of each kind, as in "2 violated, 1 misread".
pub fn outcome(trace: Trace) -> Text {
  if trace.passes() { return "setup met" }
  var parts = List<Text>()
  for verdict in Verdict.all {
    count = trace.bits.count(bit => bit.verdict == verdict)
    if verdict != :met and count > 0 { parts.push("{count} {verdict.name}") }
  }

  parts.join(", ")
}

pub fn rise_time(rise: Rise) -> Text { units.show(rise.seconds(), :second) }

pub fn slew_rate(rise: Rise, bus: Bus) -> Text {
  "{units.four_digits(rise.slew_rate(bus.supply) / 1e6)} V/µs"
}

fn row(resistance: Str, line: Str, rise: Rise, bus: Bus, result: Str) -> List<Text> {
  [resistance, line, rise_time(rise), slew_rate(rise, bus), "{rise.reaches_high} ns", result]
}

// Gives each resistance a row, or one for each line if their loads differ.
fn rise_table(bus: Bus, candidates: [Candidate]) -> Text {
  var rows: List<List<Text>> = [
    ["Pull-up", "Line", "Rise 30-70%", "Slew rate", "High after", "Bits"],
  ]
  for candidate in candidates {
    trace = candidate.trace
    resistance = units.show(trace.resistance, :ohm)
    if bus.clock_load == bus.data_load {
      rows.push(row(resistance, "both", trace.clock.rise, bus, outcome(trace)))
    } else {
      rows.push(row(resistance, "clock", trace.clock.rise, bus, outcome(trace)))
      rows.push(row("", "data", trace.data.rise, bus, ""))
    }
  }

  unicode.format_table(rows, [:right, :left, :right, :right, :right, :left])
}

// Names the failed checks, as in "fails rise, high".
pub fn result(assessment: Assessment) -> Text {
  if assessment.is_ok() { return "ok" }
  "fails {assessment.failed.map(check => check.name).join(", ")}"
}

fn figures(rise: F64, high: Int, sink: F64) -> List<Text> {
  [units.show(rise, :second), "{high} ns", units.show(sink, :ampere)]
}

fn limits_table(limits: Limits, candidates: [Candidate]) -> Text {
  var rows: List<List<Text>> = [
    ["Pull-up", "Rise", "Clock high", "Sink", "Result"],
    ["limit"] + figures(limits.mode.longest_rise, limits.mode.shortest_high, limits.sink),
  ]
  for candidate in candidates {
    each = candidate.assessment else panic("a mode assesses every candidate")
    resistance = units.show(each.resistance, :ohm)
    rows.push([resistance] + figures(each.rise, each.high, each.sink) + [result(each)])
  }

  unicode.format_table(rows, [:right, :right, :right, :right, :left])
}

fn advice_lines(advice: Advice) -> Text {
  suggestion = advice.suggestion() else return "E24 values that fit: none\n"
  runs = e24.runs(advice.fitting).map(((first, last)) => {
    from = units.show(first, :ohm)
    if first == last { from } else { "{from} to {units.show(last, :ohm)}" }
  })

  "E24 values that fit: {runs.join(", ")}\nSuggested: {units.show(suggestion, :ohm)}\n"
}

pub fn tables(results: Results) -> Text {
  nominal = rise_table(results.bus, results.candidates)
  advice = results.advice else return nominal
  "{nominal}\n{limits_table(advice.limits, results.candidates)}\n{advice_lines(advice)}"
}

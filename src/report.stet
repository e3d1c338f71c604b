// The table that the command prints, and the words that the picture shares with it.
import unicode
import ./bus { Bus }
import ./rise { Rise }
import ./timing { Trace, Verdict }
import ./units

// Counts the bad bits of each kind, as in "2 violated, 1 misread".
pub fn outcome(trace: Trace) -> Text {
  if trace.passes() { return "setup met" }
  var parts = List<Text>()
  for verdict in Verdict.all {
    count = trace.bits.count(bit => bit.verdict == verdict)
    if verdict != :met and count > 0 { parts.push("{count} {verdict.name}") }
  }

  parts.join(", ")
}

pub fn rise_time(rise: Rise) -> Text { units.show(rise.seconds(), :second) }

pub fn slew_rate(rise: Rise, bus: Bus) -> Text {
  "{units.four_digits(rise.slew_rate(bus.supply) / 1e6)} V/µs"
}

fn row(resistance: Str, line: Str, rise: Rise, bus: Bus, result: Str) -> List<Text> {
  [resistance, line, rise_time(rise), slew_rate(rise, bus), "{rise.reaches_high} ns", result]
}

// Gives each resistance a row, or one for each line if their loads differ.
pub fn rise_table(bus: Bus, traces: [Trace]) -> Text {
  var rows: List<List<Text>> = [
    ["Pull-up", "Line", "Rise 30-70%", "Slew rate", "High after", "Bits"],
  ]
  for trace in traces {
    resistance = units.show(trace.resistance, :ohm)
    if bus.clock_load == bus.data_load {
      rows.push(row(resistance, "both", trace.clock.rise, bus, outcome(trace)))
    } else {
      rows.push(row(resistance, "clock", trace.clock.rise, bus, outcome(trace)))
      rows.push(row("", "data", trace.data.rise, bus, ""))
    }
  }

  unicode.format_table(rows, [:right, :left, :right, :right, :right, :left])
}

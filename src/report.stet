// The table that the command prints.
import unicode
import ./rise { Ohms, Rise }
import ./units

pub fn rise_table(supply: F64, rises: [(Ohms, Rise)]) -> Text {
  var rows: List<List<Text>> = [["Pull-up", "Rise 30-70%", "Slew rate", "High after"]]
  for (resistance, rise) in rises {
    rows.push([
      units.show(resistance, :ohm),
      units.show(rise.seconds(), :second),
      "{units.four_digits(rise.slew_rate(supply) / 1e6)} V/µs",
      "{rise.reaches_high} ns",
    ])
  }

  unicode.format_table(rows, [:right, :right, :right, :right])
}

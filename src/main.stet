// pullup: shows whether a two-wire bus rises fast enough with each of several pull-ups.
import cli
import io
import ./options { Options }
import ./report
import ./rise { Rise }

fn main() -> u8 {
  given = cli.read<Options>("pullup") catch e { return cli.report(e) }
  rises = given.resistances.map(each => (each.ohms, Rise(each.ohms, given.capacitance.farads)))
  io.write_stdout(report.rise_table(given.supply.volts, rises)) catch e {
    return io.report(1, "pullup: can't print the table: {e}")
  }

  0
}

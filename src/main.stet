// pullup: shows whether a two-wire bus rises fast enough with each of several pull-ups.
import cli
import io
import ./options { Options }
import ./picture
import ./report
import ./timing { Trace }

fn main() -> u8 {
  given = cli.read<Options>("pullup") catch e { return cli.report(e) }
  bus = given.bus()
  traces = given.resistances.map(resistance => Trace(bus, resistance.ohms))
  io.save_or_print(given.out.path(), add => picture.write(bus, traces, add)) catch e {
    return io.report(1, "pullup: can't save the picture: {e}")
  }

  io.write_stdout(report.rise_table(bus, traces)) catch e {
    return io.report(1, "pullup: can't print the table: {e}")
  }

  0
}

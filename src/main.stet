// pullup: shows whether a two-wire bus rises fast enough with each of several pull-ups.
import cli
import io
import ./bus { Bus }
import ./options { Options }
import ./picture
import ./report
import ./timing { Trace }

// Whether these are the bus that was asked for, and its trace for each resistance in turn.
spec fn is_as_asked(given: Options, bus: Bus, traces: [Trace]) -> Bool {
  identical(bus, given.bus())
    and traces.size == given.resistances.size
    and every index, trace in traces { identical(trace, Trace(bus, given.resistances[index].ohms)) }
}

fn main() -> u8 {
  // The picture and the table are made from the same results.
  claim before picture.write(bus, traces, _) {
    any cli.read<Options>(_, _, _, _, _) returned given { is_as_asked(given, bus, traces) }
  }

  claim before report.rise_table(bus, traces) {
    any cli.read<Options>(_, _, _, _, _) returned given { is_as_asked(given, bus, traces) }
  }

  claim cli.read.calls.size <= 1

  // The table is printed only once the picture is saved, and success means that both were written.
  claim before io.write_stdout(_) { io.save_or_print returned _ }
  claim if result == 0 { io.write_stdout returned _ }

  given = cli.read<Options>("pullup") catch e { return cli.report(e) }
  bus = given.bus()
  traces = given.resistances.map(resistance => Trace(bus, resistance.ohms))
  io.save_or_print(given.out.path(), add => picture.write(bus, traces, add)) catch e {
    return io.report(1, "pullup: can't save the picture: {e}")
  }

  io.write_stdout(report.rise_table(bus, traces)) catch e {
    return io.report(1, "pullup: can't print the table: {e}")
  }

  0
}

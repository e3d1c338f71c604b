// pullup: shows whether a two-wire bus rises fast enough with each of several pull-ups.
import cli
import io
import unix { Stderr }
import ./axis { Axis }
import ./options { Options }
import ./picture
import ./report
import ./results { Results }

// Whether these are the results for the bus, the mode and the resistances that were given.
spec fn is_as_asked(given: Options, results: Results) -> Bool {
  identical(results, Results(given.bus(), given.limits(), given.pull_ups()))
    and (results.advice is none) == (given.mode is none)
}

spec fn has_none_ok(results: Results) -> Bool {
  results.advice is not none and every each in results.candidates {
    each.assessment is some(checked) and not checked.is_ok()
  }
}

fn main() -> u8 {
  // The picture and the tables are made from the same results.
  claim before picture.write(results, _, _) {
    any cli.read<Options>(_, _, _, _, _) returned given { is_as_asked(given, results) }
  }

  claim before report.tables(results) {
    any cli.read<Options>(_, _, _, _, _) returned given { is_as_asked(given, results) }
  }

  // The axis is laid out with the step that was given, or with none if none was.
  claim before picture.time_axis(_, step) {
    any cli.read<Options>(_, _, _, _, _) returned given { step == given.tick?.nanoseconds }
  }

  claim before picture.write(results, axis, _) {
    any picture.time_axis(drawn, _) returned laid_out {
      identical(drawn, results.bus) and identical(axis, laid_out)
    }
  }

  claim cli.read.calls.size <= 1

  // Standard error gets the picture's own notice, at most once.
  claim io.print_error.calls.size <= 1
  claim before io.print_error(text) {
    any picture.write(_, axis, _) returned _ {
      axis.notice is some(words) and text == "pullup: {words}"
    }
  }

  // The table is printed only once the picture is saved, and 0 or 3 means that both were written.
  claim before print_table(_, _) { io.save_or_print returned _ }
  claim before print_table(text, _) {
    any report.tables(_) returned rows { text == rows }
  }

  claim if result is 0 | 3 { picture.write returned _ and print_table returned _ }

  // The exit code goes by the same results as the tables.
  claim if result is 0 | 3 {
    every report.tables(results) returned _ { (result == 3) == has_none_ok(results) }
  }

  // There's no other way to print, apart from the help, the axis's notice and the reports of
  // errors.
  claim never uses Stdout except [io.save_or_print, print_table, cli.read, cli.report]
  claim never uses Stderr except [print_table, io.print_error, cli.report, io.report]

  given = options.from_command_line() catch e { return cli.report(e) }
  results = Results(given.bus(), given.limits(), given.pull_ups())
  axis = picture.time_axis(results.bus, given.tick?.nanoseconds)
  out = given.out.path()

  // These are asked first, since a save replaces the file.
  stream = stream_for_table(out) catch e { return report_unsaved(e) }
  notice = notice_to_print(axis, out) catch e { return report_unsaved(e) }

  save_picture(out, results, axis) catch e { return report_unsaved(e) }
  if notice is some(words) { io.print_error("pullup: {words}") }
  print_table(report.tables(results), stream) catch e {
    return io.report(1, "pullup: can't print the table: {e}")
  }

  if results.fails_mode() { 3 } else { 0 }
}

fn save_picture(out: Path, results: Results, axis: Axis) {
  io.save_or_print(out, add => picture.write(results, axis, add))
}

fn report_unsaved(error: io.Error) -> u8 { io.report(1, "pullup: can't save the picture: {error}") }

type Stream = stdout | stderr

fn stream_for_table(out: Path) -> Stream {
  if would_spoil(out, "/dev/stdout") { :stderr } else { :stdout }
}

// If the picture itself goes to standard error, only the picture gives the notice.
fn notice_to_print(axis: Axis, out: Path) -> Text? {
  words = try axis.notice
  if would_spoil(out, "/dev/stderr") { none } else { words }
}

// If `out` is the file or pipe that a stream goes to, text there would spoil the picture. A
// terminal or /dev/null keeps nothing to spoil.
fn would_spoil(out: Path, stream: Path) -> Bool {
  io.stat(out)?.kind != :char_device and io.is_same_file(out, stream)
}

fn print_table(text: Str, stream: Stream) {
  claim if succeeds {
    match stream {
      :stdout => io.write_stdout(text.bytes) returned _
      :stderr => Stderr.write(text.bytes) returned :done
    }
  }

  match stream {
    :stdout => io.write_stdout(text)
    :stderr => if Stderr.write(text) is :failed(reason) {
      fail io.Error { path: "standard error", reason }
    }
  }
}

// The command line. Each quantity's range is checked here, as it's read.
import cli
import ./axis { Step }
import ./bus { Bus, Hertz, Setup, Volts, usual_setup }
import ./mode { Amperes, Limits, Mode, Percent }
import ./rise { Farads, NominalOhms }
import ./units

// Draws a two-wire open-drain bus with each pull-up, and prints its rise time and slew rate.
pub data Options {
  // the pull-ups to compare, such as 1k 2.2k 4k7 (optional with --mode)
  resistances: List<Resistance>,
  supply: Supply,  // the supply voltage, such as 3.3
  capacitance: Capacitance,  // the load on each line, such as 200p
  clock: ClockRate,  // the clock rate, such as 400k
  bits: Pattern,  // the bits to send, such as 1011_0010
  out: cli.File,  // where to save the SVG
  setup: SetupTime?,  // the setup window, such as 250n (default: I²C's for the clock rate)
  data_capacitance: Capacitance?,  // the load on the data line, if it differs from the clock's
  mode: Mode?,  // check each pull-up against this I²C mode's limits
  sink: SinkLimit?,  // the most that a driver can sink, such as 6m (default: the mode's)
  tolerance: Tolerance?,  // the resistors' tolerance, such as 5 (default: 0)
  // the time between ticks, such as 2.5u (default: a round one); thinned out if crowded
  tick: TickStep?,
}
  where mode is not none or sink is none, "--sink needs --mode",
    mode is not none or tolerance is none, "--tolerance needs --mode",
    mode is not none or resistances.size > 0,
    "too few arguments for RESISTANCE...: expected at least 1",
    mode is not some(chosen) or clock.hertz <= chosen.fastest_clock,
    "--clock is too fast for that --mode"

pub Options is cli.Cli {
  resistances as "RESISTANCE"
  supply as "--supply VOLTS"
  capacitance as "--capacitance FARADS"
  clock as "--clock HERTZ"
  bits as "--bits PATTERN"
  out as "-o --out FILE"
  setup as "--setup SECONDS"
  data_capacitance as "--data-capacitance FARADS"
  mode as "--mode"
  sink as "--sink AMPERES"
  tolerance as "--tolerance PERCENT"
  tick as "--tick SECONDS"
}

// A split pattern is reported ahead of any other mistake, since its second half, such as 0000, may
// not even be a resistance.
pub fn from_command_line() -> Options {
  given = cli.read<Options>("pullup") catch e {
    refuse_split_pattern()
    fail e
  }

  refuse_split_pattern()
  given
}

fn refuse_split_pattern() {
  if has_split_pattern(Env.args().map(argument => argument.text())) {
    fail cli.invalid(
      "pullup",
      "--bits is followed by what looks like more of its pattern: quote the pattern, or write the resistance another way, such as 1k",
    )
  }
}

// Whether a pattern comes straight before an argument of just zeros, ones and underscores.
fn has_split_pattern(arguments: [Text]) -> Bool {
  for at in 0..arguments.size {
    next = match arguments[at..] {
      ["--", ..] => break
      ["--bits", pattern, word, ..] if not pattern.starts_with("-") => word
      [option, word, ..] if option.starts_with("--bits=") => word
      else => continue
    }

    if not next.is_empty() and next.bytes.all(byte => byte is '0' | '1' | '_') { return true }
  }

  false
}

pub fn Options.bus(self) -> Bus {
  Bus {
    supply: @supply.volts,
    clock_load: @capacitance.farads,
    data_load: (@data_capacitance else @capacitance).farads,
    rate: @clock.hertz,
    setup: @setup?.nanoseconds else usual_setup(@clock.hertz),
    bits: @bits.values,
  }
}

pub fn Options.pull_ups(self) -> List<NominalOhms> {
  claim result.size == @resistances.size
  claim every index, each in @resistances { result[index] == each.ohms }

  @resistances.map(each => each.ohms)
}

// Returns none if there's no mode.
pub fn Options.limits(self) -> Limits? {
  mode = try @mode
  Limits {
    mode,
    sink: @sink?.amperes else mode.usual_sink(@supply.volts),
    tolerance: @tolerance?.percent else 0.0,
  }
}

// All the figures, verdicts and suggestions are worked out from these three.
pub proof fn step_changes_no_result(given: Options, tick: TickStep?) {
  claim identical(Options { ..given, tick }.bus(), given.bus())
  claim identical(Options { ..given, tick }.pull_ups(), given.pull_ups())
  claim identical(Options { ..given, tick }.limits(), given.limits())
}

pub data Resistance { ohms: NominalOhms }

pub Resistance is Shown {
  fn text(self) -> Text { units.show(@ohms, :ohm) }
}

pub Resistance is FromText {
  misfit = "must be from 1 to 1G ohms, such as 4.7k"
  fn read(text: Str) -> Resistance? {
    Resistance { ohms: try NominalOhms.of(try units.parse(text, :ohm)) }
  }
}

pub data Capacitance { farads: Farads }

pub Capacitance is Shown {
  fn text(self) -> Text { units.show(@farads, :farad) }
}

pub Capacitance is FromText {
  misfit = "must be from 1f to 1u farads, such as 200p"
  fn read(text: Str) -> Capacitance? {
    Capacitance { farads: try Farads.of(try units.parse(text, :farad)) }
  }
}

pub data Supply { volts: Volts }

pub Supply is Shown {
  fn text(self) -> Text { units.show(@volts, :volt) }
}

pub Supply is FromText {
  misfit = "must be from 1m to 1k volts, such as 3.3"
  fn read(text: Str) -> Supply? { Supply { volts: try Volts.of(try units.parse(text, :volt)) } }
}

pub data ClockRate { hertz: Hertz }

pub ClockRate is Shown {
  fn text(self) -> Text { "{@hertz} Hz" }
}

pub ClockRate is FromText {
  misfit = "must be a whole number of hertz from 1 to 250M, such as 400k"

  fn read(text: Str) -> ClockRate? {
    ClockRate { hertz: try Hertz.of(try units.parse_whole(text, :hertz)) }
  }
}

pub data SetupTime { nanoseconds: Setup }

pub SetupTime is Shown {
  fn text(self) -> Text { "{@nanoseconds} ns" }
}

pub SetupTime is FromText {
  misfit = "must be a whole number of nanoseconds up to 1 s, such as 250n"

  fn read(text: Str) -> SetupTime? {
    SetupTime { nanoseconds: try Setup.of(try units.parse_whole(text, :second, scale: 9)) }
  }
}

pub data TickStep { nanoseconds: Step }

pub TickStep is Shown {
  fn text(self) -> Text { "{@nanoseconds} ns" }
}

pub TickStep is FromText {
  misfit = "must be a whole number of nanoseconds from 1 ns to 1 s, such as 2.5u"

  fn read(text: Str) -> TickStep? {
    // No step has more digits than this, and a float would round a far-off fraction away.
    if units.significant_digits(text) > 9 { return none }
    TickStep { nanoseconds: try Step.of(try units.parse_whole(text, :second, scale: 9)) }
  }
}

pub data SinkLimit { amperes: Amperes }

pub SinkLimit is Shown {
  fn text(self) -> Text { units.show(@amperes, :ampere) }
}

pub SinkLimit is FromText {
  misfit = "must be from 0.5m to 1 amperes, such as 6m"
  fn read(text: Str) -> SinkLimit? {
    SinkLimit { amperes: try Amperes.of(try units.parse(text, :ampere)) }
  }
}

pub data Tolerance { percent: Percent }

pub Tolerance is Shown {
  fn text(self) -> Text { units.show_percent(@percent) }
}

pub Tolerance is FromText {
  misfit = "must be from 0 to 20 percent, such as 5"
  fn read(text: Str) -> Tolerance? {
    Tolerance { percent: try Percent.of(try units.parse_percent(text)) }
  }
}

pub data Pattern { values: List<Bool> }

pub Pattern is Shown {
  fn text(self) -> Text {
    @values.map(value => if value { "1" } else { "0" }).join("")
  }
}

pub Pattern is FromText {
  misfit = "must be zeros and ones, such as 1011_0010"

  fn read(text: Str) -> Pattern? {
    digits = text.bytes.filter(byte => byte is not '_' | ' ')
    if digits.is_empty() or digits.any(digit => digit is not '0' | '1') { return none }
    Pattern { values: digits.map(digit => digit == '1') }
  }
}

// Which values the command accepts and refuses, and its defaults.
import server/scenarios { CommandResult, read_file, run_command }
import /src/bus { usual_setup }
import /src/main { bus_options, saved_picture, usual_bus, with_tool }

test "values can be spelled in several ways, and a repeated option's last is used" with scenarios {
  with_tool(() => {
    loads = "--capacitance 400p --capacitance 0.03nF"
    command = "--supply 1V8 {loads} --clock 3.4MHz --bits 01_01 --out bus.svg 2k2 4.7kΩ"
    expect run_command(command) == CommandResult {
      stdout: """
        Pull-up  Line  Rise 30-70%   Slew rate  High after  Bits
         2.2 kΩ  both     55.92 ns  12.88 V/µs       80 ns  setup met
         4.7 kΩ  both     119.5 ns  6.027 V/µs      170 ns  4 unclocked

        """,
    }
  })
}

test "the setup window follows the clock rate, unless it's given" with scenarios {
  rates = [1, 100_000, 100_001, 400_000, 400_001, 1_000_000, 1_000_001]
  expect rates.map(rate => Int(usual_setup(rate))) == [250, 250, 100, 100, 50, 50, 10]
  with_tool(() => {
    for (rate, setup) in [("100k", 250), ("400k", 100), ("1M", 50), ("3.4M", 10)] {
      expect run_command("{bus_options(clock: rate)} 1k").exit_code == 0
      expect saved_picture().contains(" {setup} ns setup window<")
    }

    expect run_command("{usual_bus} --setup 625n 1k").stdout.contains("setup met")
    expect run_command("{usual_bus} --setup 0.626us 1k").stdout.contains("3 violated")
  })
}

// In this test and the next, the option that's being tried comes last, so it replaces the usual
// one.
test "a bad value is refused by name" with scenarios {
  with_tool(() => {
    for (option, value) in [
      ("--supply", "0"),
      ("--capacitance", "200"),
      ("--data-capacitance", "0p"),
      ("--clock", "0"),
      ("--clock", "1.5"),
      ("--clock", "251M"),
      ("--bits", "102"),
      ("--bits", "_"),
      ("--setup", "0.5n"),
      ("--setup", "250"),
    ] {
      result = run_command("{usual_bus} {option} {value} 1k")
      expect result.exit_code == 2 and result.stdout == ""
      expect result.stderr.starts_with("pullup: {option} must be ")
    }

    expect run_command("{usual_bus} 0").stderr.starts_with("pullup: RESISTANCE must be ")
    expect run_command(usual_bus) == CommandResult {
      exit_code: 2,
      stderr: "pullup: too few arguments for RESISTANCE...: expected at least 1 (see --help)\n",
    }

    expect read_file("bus.svg") is none
  })
}

test "each end of a range is accepted, and a value just past it is refused" with scenarios {
  with_tool(() => {
    for (option, end, past) in [
      ("", "1", "0.999"),
      ("", "1G", "1.001G"),
      ("--supply", "1m", "0.999m"),
      ("--supply", "1k", "1.001k"),
      ("--capacitance", "1f", "0.999f"),
      ("--capacitance", "1u", "1.001u"),
      ("--clock", "1", "0"),
      ("--clock", "250M", "250000001"),
      ("--setup", "1s", "1000000001n"),
    ] {
      expect run_command("{usual_bus} 1k {option} {end}").exit_code == 0
      expect run_command("{usual_bus} 1k {option} {past}").exit_code == 2
    }
  })
}

test "a clock that's too fast for its mode is refused" with scenarios {
  with_tool(() => {
    for (mode, fastest) in [("standard", 100_000), ("fast", 400_000), ("fast-plus", 1_000_000)] {
      at_limit = bus_options(capacitance: "100p", clock: "{fastest}")
      too_fast = bus_options(capacitance: "100p", clock: "{fastest + 1}")
      expect run_command("{at_limit} --mode {mode} 1k").exit_code == 0
      expect run_command("{too_fast} --mode {mode} 1k") == CommandResult {
        exit_code: 2,
        stderr: "pullup: --clock is too fast for that --mode (see --help)\n",
      }
    }
  })
}

test "a sink limit or a tolerance is refused without a mode" with scenarios {
  with_tool(() => {
    resistances = each("1k", "")
    for (option, value) in [("--sink", "6m"), ("--tolerance", "5"), ("--tolerance", "0")] {
      expect run_command("{usual_bus} {option} {value} {resistances}")
        == CommandResult { exit_code: 2, stderr: "pullup: {option} needs --mode (see --help)\n" }
    }

    expect read_file("bus.svg") is none
  })
}

test "a sink limit and a tolerance are accepted up to the ends of their ranges" with scenarios {
  with_tool(() => {
    command = "{bus_options(capacitance: "10p")} --mode fast 10k"
    for (option, end, past) in [
      ("--sink", "0.5m", "0.499m"),
      ("--sink", "1A", "1.001"),
      ("--tolerance", "0", "-0.1"),
      ("--tolerance", "20%", "20.001"),
    ] {
      expect run_command("{command} {option} {end}").exit_code == 0
      refused = run_command("{command} {option} {past}")
      expect refused.exit_code == 2 and refused.stderr.starts_with("pullup: {option} must be ")
    }
  })
}

test "a step is a whole number of nanoseconds from 1 ns to 1 s" with scenarios {
  with_tool(() => {
    command = "{bus_options(bits: "1011")} 1k --tick"
    for step in ["0", "2500.5n", "1.000000001", "1.00000000000000000001", "999p", "-1u", "1uF"] {
      expect run_command("{command} {step}") == CommandResult {
        exit_code: 2,
        stderr: "pullup: --tick must be a whole number of nanoseconds from 1 ns to 1 s, "
          + "such as 2.5u (see --help)\n",
      }
    }

    expect read_file("bus.svg") is none
    for step in ["1n", "1000p", "0.999999999", "1s", "01.00000000000000000000"] {
      expect run_command("{command} {step}").exit_code == 0
    }

    expect run_command("--help").stdout.contains("  --tick SECONDS ")
  })
}

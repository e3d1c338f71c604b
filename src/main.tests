// These tests run the real main on a simulated machine.
import server/scenarios { CommandResult, check_all_or_nothing, read_file, run_command, write_file }

pub fn with_tool(scene: fn()) { scenarios.run(main, autostart: false, scene) }

// Returns the options that every run needs, each of them once. A test names what's different about
// its bus, and passes `bits: none` if it writes the pattern itself.
pub fn bus_options(
  supply: Str = "3.3",
  capacitance: Str = "200p",
  clock: Str = "400k",
  bits: Str? = "1011_0010",
  out: Str = "bus.svg",
) -> Text {
  options = "--supply {supply} --capacitance {capacitance} --clock {clock} -o {out}"
  if bits is some(pattern) { "--bits {pattern} {options}" } else { options }
}

pub const usual_bus = bus_options()

pub fn saved_picture() -> Text { read_file("bus.svg") else panic("there's no picture") }

// Returns each piece of `text` that follows `opening`, as far as the next `closing`.
fn each_between(text: Str, opening: Str, closing: Str) -> List<Text> {
  text.split_text(opening).list()[1..].map(rest => rest.cut_text(closing).0.text())
}

// Returns what the picture's tooltips say, in order.
fn tooltips() -> List<Text> { each_between(saved_picture(), "<title>", "<") }

// Returns the labels on each panel's time axis.
fn tick_labels() -> List<Text> {
  each_between(saved_picture(), `class="ticks"`, "</g>")
    .map(axis => each_between(axis, `"spacingAndGlyphs">`, "<").join(", "))
}

test "the picture has a panel for each resistance" with scenarios {
  with_tool(() => {
    expect run_command("{usual_bus} 1k 4k7").exit_code == 0
    svg = saved_picture()
    expect svg.starts_with("<svg ") and svg.ends_with("</svg>\n")
    expect svg.count(`class="panel"`) == 2 and svg.count(`class="curve"`) == 4
    expect svg.contains(">1 kΩ<") and svg.contains(">4.7 kΩ<")
  })
}

test "a picture that can't be saved is an error" with scenarios {
  with_tool(() => {
    expect run_command("{bus_options(out: "missing/bus.svg")} 1k") == CommandResult {
      exit_code: 1,
      stderr: "pullup: can't save the picture: \"missing/bus.svg\": no such file or folder\n",
    }
  })
}

test "a kill, a power cut or a failing disk leaves the old picture or the new one" with scenarios {
  with_tool(() => {
    write_file("bus.svg", "the old picture")
    check_all_or_nothing("{bus_options(bits: "10")} 1k 4k7")
  })
}

test "an edge is marked only if it crosses its threshold" with scenarios {
  with_tool(() => {
    expect run_command("{bus_options(bits: "1")} 1k").exit_code == 0
    expect tooltips() == ["high at 1491 ns", "low at 2500 ns", "high at 866 ns", "low at 3125 ns"]
    expect run_command("{bus_options(bits: "1")} 10k").exit_code == 0
    expect tooltips() == ["low at 2500 ns", "high at 3033 ns", "low at 3125 ns"]
    expect run_command("{bus_options(bits: "1")} 1M").exit_code == 0
    expect tooltips() == []
  })
}

test "the picture marks the bits that the table counts" with scenarios {
  with_tool(() => {
    result = run_command("{bus_options(bits: "11110")} --data-capacitance 6n 1k 10k")
    expect result.stdout.contains("2 violated, 1 misread") and result.stdout.contains("5 unclocked")
    svg = saved_picture()
    verdicts = each_between(svg, `class="bit `, `"`)
    expect verdicts[..5] == ["misread", "violated", "violated", "met", "met"]
    expect verdicts[5..] == List.filled(5, "unclocked".text())
    expect svg.count(`class="window"`) == 5
  })
}

test "if no resistance is ok, everything is written and the exit code is 3" with scenarios {
  with_tool(() => {
    result = run_command("{usual_bus} --mode fast 100 4k7")
    expect result.exit_code == 3 and result.stderr == ""
    expect result.stdout.contains("fails sink\n") and result.stdout.contains("fails rise, high\n")
    expect saved_picture().ends_with("</svg>\n")
    expect run_command("{bus_options(out: "missing/bus.svg")} --mode fast 4k7").exit_code == 1
  })
}

test "the values that fit are listed in runs, whatever was given" with scenarios {
  with_tool(() => {
    // With so little load, rounding decides which values meet this window.
    command = "{bus_options(capacitance: "2p")} --data-capacitance 1.9p --setup 626n --mode fast"
    for (resistance, exit_code) in [("1k", 3), ("6k2", 3), ("6k8", 0)] {
      result = run_command("{command} {resistance}")
      expect result.exit_code == exit_code
      expect result.stdout.ends_with("""
        E24 values that fit: 1.3 kΩ, 3 kΩ, 3.9 kΩ to 5.6 kΩ, 6.8 kΩ to 160 kΩ
        Suggested: 24 kΩ

        """)
    }
  })
}

test "there's a suggestion even if the resistance that was given fails" with scenarios {
  with_tool(() => {
    expect run_command("{bus_options(bits: "1011")} --mode fast 4700") == CommandResult {
      exit_code: 3,
      stdout: """
        Pull-up  Line  Rise 30-70%   Slew rate  High after  Bits
         4.7 kΩ  both     796.5 ns  1.657 V/µs     1132 ns  setup met

        Pull-up      Rise  Clock high    Sink  Result
          limit    300 ns      600 ns    3 mA
         4.7 kΩ  796.5 ns      118 ns  617 µA  fails rise, high

        E24 values that fit: 1 kΩ to 1.6 kΩ
        Suggested: 1.3 kΩ

        """,
    }
  })
}

test "a tolerance narrows the values that fit" with scenarios {
  with_tool(() => {
    expect run_command("{bus_options(bits: "1011")} --mode fast --tolerance 5") == CommandResult {
      stdout: """
        Pull-up  Line  Rise 30-70%   Slew rate  High after  Bits
         1.3 kΩ  both     220.3 ns  5.992 V/µs      314 ns  setup met

        Pull-up      Rise  Clock high      Sink  Result
          limit    300 ns      600 ns      3 mA
         1.3 kΩ  231.3 ns      921 ns  2.348 mA  ok

        E24 values that fit: 1.1 kΩ to 1.6 kΩ
        Suggested: 1.3 kΩ

        """,
    }
  })
}

test "a resistance can be ok though no E24 value fits" with scenarios {
  with_tool(() => {
    result = run_command("{bus_options(capacitance: "360p")} --mode fast 976")
    expect result.exit_code == 0 and result.stdout.ends_with("  ok\n\nE24 values that fit: none\n")
  })
}

test "with no resistances, the suggestion is drawn and tabulated" with scenarios {
  with_tool(() => {
    bus = bus_options(capacitance: "100p", clock: "100000")
    expect run_command("{bus} --mode standard --tolerance 5") == CommandResult {
      stdout: """
        Pull-up  Line  Rise 30-70%   Slew rate  High after  Bits
           3 kΩ  both     254.2 ns  5.193 V/µs      362 ns  setup met

        Pull-up      Rise  Clock high      Sink  Result
          limit      1 µs     4000 ns      3 mA
           3 kΩ  266.9 ns     4620 ns  1.018 mA  ok

        E24 values that fit: 1.1 kΩ to 7.5 kΩ
        Suggested: 3 kΩ

        """,
    }

    svg = saved_picture()
    expect svg.count(`class="panel"`) == 1 and svg.contains(">3 kΩ<")
  })
}

test "if nothing fits either, it shows the smallest value that passes sink" with scenarios {
  with_tool(() => {
    bus = bus_options(capacitance: "400p", bits: "1011")
    expect run_command("{bus} --mode fast") == CommandResult {
      exit_code: 3,
      stdout: """
        Pull-up  Line  Rise 30-70%   Slew rate  High after  Bits
           1 kΩ  both     338.9 ns  3.895 V/µs      482 ns  setup met

        Pull-up      Rise  Clock high    Sink  Result
          limit    300 ns      600 ns    3 mA
           1 kΩ  338.9 ns      768 ns  2.9 mA  fails rise

        E24 values that fit: none

        """,
    }

    for (supply, capacitance, limits, smallest) in [
      ("3.3", "400p", "--tolerance 5", "1.1 kΩ"),
      ("1k", "400p", "--sink 0.5m --tolerance 20", "2.7 MΩ"),
      ("1m", "1u", "", "10 Ω"),
    ] {
      result = run_command("{bus_options(supply, capacitance, bits: "1011")} --mode fast {limits}")
      expect result.exit_code == 3 and result.stdout.count(" {smallest}  ") == 2
      expect saved_picture().contains(">{smallest}<")
    }
  })
}

test "the picture names the mode, its limits, the tolerance and the suggestion" with scenarios {
  with_tool(() => {
    expect run_command("{usual_bus} --mode fast --sink 6m --tolerance 0.1 1k").exit_code == 0
    svg = saved_picture()
    expect svg.contains(
      ">I²C fast mode · rise ≤ 300 ns · clock high ≥ 600 ns · sink ≤ 6 mA · 0.1% tolerance · <"
    )
    expect svg.contains(">suggested 910 Ω<")  // There are 13 values from 510 Ω to 1.6 kΩ.
    expect run_command("{bus_options(capacitance: "1n")} --mode fast-plus").exit_code == 3
    other = saved_picture()
    expect other.contains(">I²C fast-plus mode · ") and other.contains(" · 0% tolerance · ")
    expect other.contains(">no E24 value fits<")
  })
}

// Expects the same tables and exit code with this step as without it, and `notice` alone on
// standard error. The picture that's left is the one with the step.
fn run_with_step(step: Str, command: Str, exit_code: Int = 0, notice: Str = "") {
  plain = run_command(command)
  expect plain.stderr == "" and not saved_picture().contains("ticks every")
  expect run_command("--tick {step} {command}")
    == CommandResult { exit_code, stdout: plain.stdout, stderr: notice }
  expect plain.exit_code == exit_code
}

test "each panel has a label at every multiple of the step" with scenarios {
  with_tool(() => {
    run_with_step(each("2.5u", "2u5", "2500ns"), "{usual_bus} 1000 4700 10000")
    labels = "0, 2.5 µs, 5.0 µs, 7.5 µs, 10.0 µs, 12.5 µs, 15.0 µs, 17.5 µs, 20.0 µs"
    expect tick_labels() == List.filled(3, labels.text())
  })
}

test "a step that needs two decimal places is labelled in a smaller unit" with scenarios {
  with_tool(() => {
    bus = "{bus_options(capacitance: "100p", bits: "1011")} --data-capacitance 400p"
    run_with_step("1250ns", "{bus} 1k 2200")
    expect tick_labels() == [every_half_bit, every_half_bit]
  })
}

test "a step works with a mode" with scenarios {
  with_tool(() => {
    run_with_step("3u", "{bus_options(bits: "1011")} --mode fast --tolerance 5")
    expect tick_labels() == ["0, 3 µs, 6 µs, 9 µs"]
  })
}

test "a step that's longer than the axis leaves only the tick at 0" with scenarios {
  with_tool(() => {
    run_with_step("1", "{bus_options(bits: "1011")} --mode fast 4700", exit_code: 3)
    expect tick_labels() == ["0"]
  })
}

test "a pattern of zeros gets no suggestion that a 1 would break" with scenarios {
  with_tool(() => {
    bus = "{bus_options(capacitance: "100p", bits: "0000")} --data-capacitance 300p --setup 500n"
    expect run_command("{bus} --mode fast") == CommandResult {
      exit_code: 3,
      stdout: """
        Pull-up  Line   Rise 30-70%   Slew rate  High after  Bits
           1 kΩ  clock     84.73 ns  15.58 V/µs      121 ns  setup met
                 data      254.2 ns  5.193 V/µs      362 ns

        Pull-up      Rise  Clock high    Sink  Result
          limit    300 ns      600 ns    3 mA
           1 kΩ  254.2 ns     1129 ns  2.9 mA  fails bits

        E24 values that fit: none

        """,
    }

    // The picture still has just the four zeros.
    svg = saved_picture()
    expect svg.count(`class="bit `) == 4 and svg.count(`class="bit met"`) == 4
    expect svg.contains(">setup met<") and svg.contains(">fails bits<")
  })
}

test "a pattern of zeros is ok with just the resistances that can send a 1" with scenarios {
  with_tool(() => {
    bus = "{bus_options(capacitance: "100p", bits: "0000")} --data-capacitance 180p --setup 500n"
    expect run_command("{bus} --mode fast 1300 1500") == CommandResult {
      stdout: """
        Pull-up  Line   Rise 30-70%   Slew rate  High after  Bits
         1.3 kΩ  clock     110.1 ns  11.98 V/µs      157 ns  setup met
                 data      198.3 ns  6.658 V/µs      282 ns
         1.5 kΩ  clock     127.1 ns  10.39 V/µs      181 ns  setup met
                 data      228.8 ns   5.77 V/µs      326 ns

        Pull-up      Rise  Clock high      Sink  Result
          limit    300 ns      600 ns      3 mA
         1.3 kΩ  198.3 ns     1093 ns  2.231 mA  ok
         1.5 kΩ  228.8 ns     1069 ns  1.933 mA  fails bits

        E24 values that fit: 1 kΩ to 1.3 kΩ
        Suggested: 1.2 kΩ

        """,
    }
  })
}

test "a pattern of zeros has a 1 checked at the ends of the tolerance too" with scenarios {
  with_tool(() => {
    bus = "{bus_options(capacitance: "100p", bits: "0")} --data-capacitance 180p --setup 500n"
    expect run_command("{bus} --mode fast --tolerance 10 1100 1200") == CommandResult {
      stdout: """
        Pull-up  Line   Rise 30-70%   Slew rate  High after  Bits
         1.1 kΩ  clock      93.2 ns  14.16 V/µs      133 ns  setup met
                 data      167.8 ns  7.868 V/µs      239 ns
         1.2 kΩ  clock     101.7 ns  12.98 V/µs      145 ns  setup met
                 data        183 ns  7.212 V/µs      261 ns

        Pull-up      Rise  Clock high      Sink  Result
          limit    300 ns      600 ns      3 mA
         1.1 kΩ  184.5 ns     1104 ns  2.929 mA  ok
         1.2 kΩ  201.3 ns     1091 ns  2.685 mA  fails bits

        E24 values that fit: 1.1 kΩ
        Suggested: 1.1 kΩ

        """,
    }
  })
}

const every_bit = "0, 2500 ns, 5000 ns, 7500 ns, 10000 ns, 12500 ns, 15000 ns, 17500 ns, 20000 ns"

const every_half_bit =
  "0, 1250 ns, 2500 ns, 3750 ns, 5000 ns, 6250 ns, 7500 ns, 8750 ns, 10000 ns, 11250 ns"

test "labels that would run together are thinned out" with scenarios {
  with_tool(() => {
    run_with_step("1250n", "{usual_bus} 1k")
    expect tick_labels() == [every_bit]
  })
}

test "thinned labels keep in step with the bits, if the ticks do" with scenarios {
  with_tool(() => {
    run_with_step("625n", "{usual_bus} 1k")
    expect tick_labels() == [every_bit]
    run_with_step("125n", "{bus_options(bits: "1011")} 1k")
    expect tick_labels() == [every_half_bit]
    run_with_step("300n", "{usual_bus} 1k")
    expect tick_labels()[0].starts_with("0, 1.5 µs, 3.0 µs, ")
  })
}

test "ticks that aren't one step apart say so, in the picture and on standard error"
    with scenarios {
  with_tool(() => {
    command = "{bus_options(clock: "100000")} 1000"
    run_with_step("100n", command, notice: "pullup: ticks every 0.2 µs\n")
    expect saved_picture().count(">ticks every 0.2 µs<") == 1
  })
}

test "ticks that are one step apart say nothing, even if their labels are thinned out"
    with scenarios {
  with_tool(() => {
    run_with_step(each("625n", "1"), "{usual_bus} 1000")
    expect not saved_picture().contains("ticks every")
  })
}

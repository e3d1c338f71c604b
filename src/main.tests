// These tests run the real main on a simulated machine.
import server/scenarios { CommandResult, check_all_or_nothing, read_file, run_command, write_file }

pub fn with_tool(scene: fn()) { scenarios.run(main, autostart: false, scene) }

// Returns the options that every run needs, each of them once. A test names what's different about
// its bus, and passes `bits: none` if it writes the pattern itself.
pub fn bus_options(
  supply: Str = "3.3",
  capacitance: Str = "200p",
  clock: Str = "400k",
  bits: Str? = "1011_0010",
  out: Str = "bus.svg",
) -> Text {
  options = "--supply {supply} --capacitance {capacitance} --clock {clock} -o {out}"
  if bits is some(pattern) { "--bits {pattern} {options}" } else { options }
}

pub const usual_bus = bus_options()

pub fn saved_picture() -> Text { read_file("bus.svg") else panic("there's no picture") }

// Returns each piece of `text` that follows `opening`, as far as the next `closing`.
fn each_between(text: Str, opening: Str, closing: Str) -> List<Text> {
  text.split_text(opening).list()[1..].map(rest => rest.cut_text(closing).0.text())
}

// Returns what the picture's tooltips say, in order.
fn tooltips() -> List<Text> { each_between(saved_picture(), "<title>", "<") }

// Returns the labels on each panel's time axis.
fn tick_labels() -> List<Text> {
  each_between(saved_picture(), `class="ticks"`, "</g>")
    .map(axis => each_between(axis, `"spacingAndGlyphs">`, "<").join(", "))
}

test "the picture has a panel for each resistance" with scenarios {
  with_tool(() => {
    expect run_command("{usual_bus} 1k 4k7").exit_code == 0
    svg = saved_picture()
    expect svg.starts_with("<svg ") and svg.ends_with("</svg>\n")
    expect svg.count(`class="panel"`) == 2 and svg.count(`class="curve"`) == 4
    expect svg.contains(">1 kΩ<") and svg.contains(">4.7 kΩ<")
  })
}

test "a picture that can't be saved is an error" with scenarios {
  with_tool(() => {
    expect run_command("{bus_options(out: "missing/bus.svg")} 1k") == CommandResult {
      exit_code: 1,
      stderr: "pullup: can't save the picture: \"missing/bus.svg\": no such file or folder\n",
    }
  })
}

test "a kill, a power cut or a failing disk leaves the old picture or the new one" with scenarios {
  with_tool(() => {
    write_file("bus.svg", "the old picture")
    check_all_or_nothing("{bus_options(bits: "10")} 1k 4k7")
  })
}

test "an edge is marked only if it crosses its threshold" with scenarios {
  with_tool(() => {
    expect run_command("{bus_options(bits: "1")} 1k").exit_code == 0
    expect tooltips() == ["high at 1491 ns", "low at 2500 ns", "high at 866 ns", "low at 3125 ns"]
    expect run_command("{bus_options(bits: "1")} 10k").exit_code == 0
    expect tooltips() == ["low at 2500 ns", "high at 3033 ns", "low at 3125 ns"]
    expect run_command("{bus_options(bits: "1")} 1M").exit_code == 0
    expect tooltips() == []
  })
}

test "the picture marks the bits that the table counts" with scenarios {
  with_tool(() => {
    result = run_command("{bus_options(bits: "11110")} --data-capacitance 6n 1k 10k")
    expect result.stdout.contains("2 violated, 1 misread") and result.stdout.contains("5 unclocked")
    svg = saved_picture()
    verdicts = each_between(svg, `class="bit `, `"`)
    expect verdicts[..5] == ["misread", "violated", "violated", "met", "met"]
    expect verdicts[5..] == List.filled(5, "unclocked".text())
    expect svg.count(`class="window"`) == 5
  })
}

test "if no resistance is ok, everything is written and the exit code is 3" with scenarios {
  with_tool(() => {
    result = run_command("{usual_bus} --mode fast 100 4k7")
    expect result.exit_code == 3 and result.stderr == ""
    expect result.stdout.contains("fails sink\n") and result.stdout.contains("fails rise, high\n")
    expect saved_picture().ends_with("</svg>\n")
    expect run_command("{bus_options(out: "missing/bus.svg")} --mode fast 4k7").exit_code == 1
  })
}

test "the picture names the mode, its limits, the tolerance and the suggestion" with scenarios {
  with_tool(() => {
    expect run_command("{usual_bus} --mode fast --sink 6m --tolerance 0.1 1k").exit_code == 0
    svg = saved_picture()
    expect svg.contains(
      ">I²C fast mode · rise ≤ 300 ns · clock high ≥ 600 ns · sink ≤ 6 mA · 0.1% tolerance · <"
    )
    expect svg.contains(">suggested 910 Ω<")  // There are 13 values from 510 Ω to 1.6 kΩ.
    expect run_command("{bus_options(capacitance: "1n")} --mode fast-plus").exit_code == 3
    other = saved_picture()
    expect other.contains(">I²C fast-plus mode · ") and other.contains(" · 0% tolerance · ")
    expect other.contains(">no E24 value fits<")
  })
}

// Expects the same tables and exit code with this step as without it, and `notice` alone on
// standard error. The picture that's left is the one with the step.
fn run_with_step(step: Str, command: Str, exit_code: Int = 0, notice: Str = "") {
  plain = run_command(command)
  expect plain.stderr == "" and not saved_picture().contains("ticks every")
  expect run_command("--tick {step} {command}")
    == CommandResult { exit_code, stdout: plain.stdout, stderr: notice }
  expect plain.exit_code == exit_code
}

test "each panel has a label at every multiple of the step" with scenarios {
  with_tool(() => {
    run_with_step(each("2.5u", "2u5", "2500ns"), "{usual_bus} 1000 4700 10000")
    labels = "0, 2.5 µs, 5.0 µs, 7.5 µs, 10.0 µs, 12.5 µs, 15.0 µs, 17.5 µs, 20.0 µs"
    expect tick_labels() == List.filled(3, labels.text())
  })
}

test "a step that needs two decimal places is labelled in a smaller unit" with scenarios {
  with_tool(() => {
    bus = "{bus_options(capacitance: "100p", bits: "1011")} --data-capacitance 400p"
    run_with_step("1250ns", "{bus} 1k 2200")
    expect tick_labels() == [every_half_bit, every_half_bit]
  })
}

test "a step works with a mode" with scenarios {
  with_tool(() => {
    run_with_step("3u", "{bus_options(bits: "1011")} --mode fast --tolerance 5")
    expect tick_labels() == ["0, 3 µs, 6 µs, 9 µs"]
  })
}

test "a step that's longer than the axis leaves only the tick at 0" with scenarios {
  with_tool(() => {
    run_with_step("1", "{bus_options(bits: "1011")} --mode fast 4700", exit_code: 3)
    expect tick_labels() == ["0"]
  })
}

const every_bit = "0, 2500 ns, 5000 ns, 7500 ns, 10000 ns, 12500 ns, 15000 ns, 17500 ns, 20000 ns"

const every_half_bit =
  "0, 1250 ns, 2500 ns, 3750 ns, 5000 ns, 6250 ns, 7500 ns, 8750 ns, 10000 ns, 11250 ns"

test "labels that would run together are thinned out" with scenarios {
  with_tool(() => {
    run_with_step("1250n", "{usual_bus} 1k")
    expect tick_labels() == [every_bit]
  })
}

test "thinned labels keep in step with the bits, if the ticks do" with scenarios {
  with_tool(() => {
    run_with_step("625n", "{usual_bus} 1k")
    expect tick_labels() == [every_bit]
    run_with_step("125n", "{bus_options(bits: "1011")} 1k")
    expect tick_labels() == [every_half_bit]
    run_with_step("300n", "{usual_bus} 1k")
    expect tick_labels()[0].starts_with("0, 1.5 µs, 3.0 µs, ")
  })
}

test "ticks that aren't one step apart say so, in the picture and on standard error"
    with scenarios {
  with_tool(() => {
    command = "{bus_options(clock: "100000")} 1000"
    run_with_step("100n", command, notice: "pullup: ticks every 0.2 µs\n")
    expect saved_picture().count(">ticks every 0.2 µs<") == 1
  })
}

test "ticks that are one step apart say nothing, even if their labels are thinned out"
    with scenarios {
  with_tool(() => {
    run_with_step(each("625n", "1"), "{usual_bus} 1000")
    expect not saved_picture().contains("ticks every")
  })
}

// With --tick: the labels on the time axis, and the notice when its ticks are thinned out.
import server/scenarios { CommandResult, run_command }
import /src/main { bus_options, each_between, saved_picture, usual_bus, with_tool }

// These are the labels of eight bits at 400 kHz, and of four.
const every_bit = "0, 2500 ns, 5000 ns, 7500 ns, 10000 ns, 12500 ns, 15000 ns, 17500 ns, 20000 ns"

const every_half_bit =
  "0, 1250 ns, 2500 ns, 3750 ns, 5000 ns, 6250 ns, 7500 ns, 8750 ns, 10000 ns, 11250 ns"

// Returns the labels on each panel's time axis.
fn tick_labels() -> List<Text> {
  each_between(saved_picture(), `class="ticks"`, "</g>")
    .map(axis => each_between(axis, `"spacingAndGlyphs">`, "<").join(", "))
}

// Expects the same tables and exit code with this step as without it, and `notice` alone on
// standard error. The picture that's left is the one with the step.
fn run_with_step(step: Str, command: Str, exit_code: Int = 0, notice: Str = "") {
  plain = run_command(command)
  expect plain.stderr == "" and not saved_picture().contains("ticks every")
  expect run_command("--tick {step} {command}")
    == CommandResult { exit_code, stdout: plain.stdout, stderr: notice }
  expect plain.exit_code == exit_code
}

test "each panel has a label at every multiple of the step" with scenarios {
  with_tool(() => {
    run_with_step(each("2.5u", "2u5", "2500ns"), "{usual_bus} 1000 4700 10000")
    labels = "0, 2.5 µs, 5.0 µs, 7.5 µs, 10.0 µs, 12.5 µs, 15.0 µs, 17.5 µs, 20.0 µs"
    expect tick_labels() == List.filled(3, labels.text())
  })
}

test "a step that needs two decimal places is labelled in a smaller unit" with scenarios {
  with_tool(() => {
    bus = "{bus_options(capacitance: "100p", bits: "1011")} --data-capacitance 400p"
    run_with_step("1250ns", "{bus} 1k 2200")
    expect tick_labels() == [every_half_bit, every_half_bit]
  })
}

test "a step works with a mode" with scenarios {
  with_tool(() => {
    run_with_step("3u", "{bus_options(bits: "1011")} --mode fast --tolerance 5")
    expect tick_labels() == ["0, 3 µs, 6 µs, 9 µs"]
  })
}

test "a step that's longer than the axis leaves only the tick at 0" with scenarios {
  with_tool(() => {
    run_with_step("1", "{bus_options(bits: "1011")} --mode fast 4700", exit_code: 3)
    expect tick_labels() == ["0"]
  })
}

test "labels that would run together are thinned out" with scenarios {
  with_tool(() => {
    run_with_step("1250n", "{usual_bus} 1k")
    expect tick_labels() == [every_bit]
  })
}

test "thinned labels keep in step with the bits, if the ticks do" with scenarios {
  with_tool(() => {
    run_with_step("625n", "{usual_bus} 1k")
    expect tick_labels() == [every_bit]
    run_with_step("125n", "{bus_options(bits: "1011")} 1k")
    expect tick_labels() == [every_half_bit]
    run_with_step("300n", "{usual_bus} 1k")
    expect tick_labels()[0].starts_with("0, 1.5 µs, 3.0 µs, ")
  })
}

test "ticks that aren't one step apart say so, in the picture and on standard error"
    with scenarios {
  with_tool(() => {
    command = "{bus_options(clock: "100000")} 1000"
    run_with_step("100n", command, notice: "pullup: ticks every 0.2 µs\n")
    expect saved_picture().count(">ticks every 0.2 µs<") == 1
  })
}

test "ticks that are one step apart say nothing, even if their labels are thinned out"
    with scenarios {
  with_tool(() => {
    run_with_step(each("625n", "1"), "{usual_bus} 1000")
    expect not saved_picture().contains("ticks every")
  })
}

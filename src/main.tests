// The tests here and in command/ run the real main on a simulated machine. This file has the
// helpers that they share, and the tests of saving. Each file in command/ has one other subject.
import server/scenarios { CommandResult, check_all_or_nothing, read_file, run_command, write_file }

pub fn with_tool(scene: fn()) { scenarios.run(main, autostart: false, scene) }

// Returns the options that every run needs, each of them once. A test names what's different about
// its bus, and passes `bits: none` if it writes the pattern itself.
pub fn bus_options(
  supply: Str = "3.3",
  capacitance: Str = "200p",
  clock: Str = "400k",
  bits: Str? = "1011_0010",
  out: Str = "bus.svg",
) -> Text {
  options = "--supply {supply} --capacitance {capacitance} --clock {clock} -o {out}"
  if bits is some(pattern) { "--bits {pattern} {options}" } else { options }
}

pub const usual_bus = bus_options()

pub fn saved_picture() -> Text { read_file("bus.svg") else panic("there's no picture") }

// Returns each piece of `text` that follows `opening`, as far as the next `closing`.
pub fn each_between(text: Str, opening: Str, closing: Str) -> List<Text> {
  text.split_text(opening).list()[1..].map(rest => rest.cut_text(closing).0.text())
}

test "a picture that can't be saved is an error" with scenarios {
  with_tool(() => {
    bus = bus_options(bits: each("1011_0010", "1011"), out: "missing/bus.svg")
    expect run_command("{bus} {each("1k", "--mode fast 4k7")}") == CommandResult {
      exit_code: 1,
      stderr: "pullup: can't save the picture: \"missing/bus.svg\": no such file or folder\n",
    }
  })
}

test "a kill, a power cut or a failing disk leaves the old picture or the new one" with scenarios {
  with_tool(() => {
    write_file("bus.svg", "the old picture")
    check_all_or_nothing("{bus_options(bits: "10")} 1k 4k7")
  })
}

test "if no resistance is ok, everything is written and the exit code is 3" with scenarios {
  with_tool(() => {
    result = run_command("{usual_bus} --mode fast 100 4k7")
    expect result.exit_code == 3 and result.stderr == ""
    expect result.stdout.contains("fails sink\n") and result.stdout.contains("fails rise, high\n")
    expect saved_picture().ends_with("</svg>\n")
  })
}

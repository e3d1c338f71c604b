// A pattern with a space and no quotes is refused, and nothing else is mistaken for one.
import server/scenarios { CommandResult, read_file, run_command }
import /src/main { bus_options, with_tool }

const split_refusal = CommandResult {
  exit_code: 2,
  stderr: "pullup: --bits is followed by what looks like more of its pattern: "
    + "quote the pattern, or write the resistance another way, such as 1k (see --help)\n",
}

table Symbol | written: Str {
  zero       | "0"
  one        | "1"
  underscore | "_"
}

type Symbols = List<Symbol> where 1 <= it.size <= 12

fn spelled(symbols: Symbols) -> Text { symbols.map(symbol => symbol.written).join("") }

test "a pattern that a space has split is refused" with scenarios {
  with_tool(() => {
    for rest in [
      "--bits 1011 1010 --mode fast",
      "--bits=1011 0010 1k",
      "--bits 1011 1000",
      "--bits 1011 0000 1k",
      "--bits 1011 1010 --bits 1111",
    ] {
      expect run_command("{bus_options(bits: none)} {rest}") == split_refusal
    }

    expect read_file("bus.svg") is none
  })
}

test "a mistake that isn't a split pattern keeps its own message, and so does --help"
    with scenarios {
  with_tool(() => {
    for (rest, start) in [
      ("--bits --setup 0 1k", "pullup: --bits needs a value"),
      ("--bits 1011 ''", "pullup: RESISTANCE must be"),
      ("--bits 1011 -- --bits 1011 1010", "pullup: RESISTANCE must be"),
    ] {
      expect run_command("{bus_options(bits: none)} {rest}").stderr.starts_with(start)
    }

    expect run_command("{bus_options(bits: none)} --bits 1011 1010 --help") == run_command("--help")
  })
}

test "a quoted pattern may have spaces, and 1000 is a resistance further on" with scenarios {
  with_tool(() => {
    expect run_command("{bus_options(bits: none)} --bits '1011 0010' 10k 1000") == CommandResult {
      stdout: """
        Pull-up  Line  Rise 30-70%    Slew rate  High after  Bits
          10 kΩ  both     1.695 µs  0.7789 V/µs     2408 ns  8 unclocked
           1 kΩ  both     169.5 ns   7.789 V/µs      241 ns  setup met

        """,
    }
  })
}

test "what could be more bits is refused after a pattern, and is a resistance elsewhere" (
  pattern: Symbols,
  more: Symbols,
  is_joined: Bool,
  pattern_place: u8,
  has_mode: Bool,
  has_resistance: Bool,
) with scenarios {
  var parts: List<Text> = ["--supply 1", "-o 1", "--clock=1000", "--capacitance 200p", "--setup 0"]
  if has_mode { parts.push("--mode fast") }
  if has_resistance { parts.push("4k7") }
  pattern_at = pattern_place % (parts.size + 1)
  parts.insert(pattern_at, "--bits{if is_joined { "=" } else { " " }}{spelled(pattern)}")
  with_tool(() => {
    for at in 0..=parts.size {
      before = parts[..at].join(" ")
      after = parts[at..].join(" ")

      // With its unit, the word can only be a resistance.
      plain = run_command("{before} {spelled(more)}R {after}")
      expect plain != split_refusal
      expect run_command("{before} {spelled(more)} {after}")
        == if at == pattern_at + 1 { split_refusal } else { plain }
    }
  })
}

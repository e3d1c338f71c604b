// With --mode: the E24 values that fit, the suggestion, and what a run with no resistances shows.
import server/scenarios { CommandResult, run_command }
import /src/main { bus_options, saved_picture, with_tool }

test "the values that fit are listed in runs, whatever was given" with scenarios {
  with_tool(() => {
    // With so little load, rounding decides which values meet this window.
    command = "{bus_options(capacitance: "2p")} --data-capacitance 1.9p --setup 626n --mode fast"
    for (resistance, exit_code) in [("1k", 3), ("6k2", 3), ("6k8", 0)] {
      result = run_command("{command} {resistance}")
      expect result.exit_code == exit_code
      expect result.stdout.ends_with("""
        E24 values that fit: 1.3 kΩ, 3 kΩ, 3.9 kΩ to 5.6 kΩ, 6.8 kΩ to 160 kΩ
        Suggested: 24 kΩ

        """)
    }
  })
}

test "there's a suggestion even if the resistance that was given fails" with scenarios {
  with_tool(() => {
    expect run_command("{bus_options(bits: "1011")} --mode fast 4700") == CommandResult {
      exit_code: 3,
      stdout: """
        Pull-up  Line  Rise 30-70%   Slew rate  High after  Bits
         4.7 kΩ  both     796.5 ns  1.657 V/µs     1132 ns  setup met

        Pull-up      Rise  Clock high    Sink  Result
          limit    300 ns      600 ns    3 mA
         4.7 kΩ  796.5 ns      118 ns  617 µA  fails rise, high

        E24 values that fit: 1 kΩ to 1.6 kΩ
        Suggested: 1.3 kΩ

        """,
    }
  })
}

test "a tolerance narrows the values that fit" with scenarios {
  with_tool(() => {
    expect run_command("{bus_options(bits: "1011")} --mode fast --tolerance 5") == CommandResult {
      stdout: """
        Pull-up  Line  Rise 30-70%   Slew rate  High after  Bits
         1.3 kΩ  both     220.3 ns  5.992 V/µs      314 ns  setup met

        Pull-up      Rise  Clock high      Sink  Result
          limit    300 ns      600 ns      3 mA
         1.3 kΩ  231.3 ns      921 ns  2.348 mA  ok

        E24 values that fit: 1.1 kΩ to 1.6 kΩ
        Suggested: 1.3 kΩ

        """,
    }
  })
}

test "a resistance can be ok though no E24 value fits" with scenarios {
  with_tool(() => {
    result = run_command("{bus_options(capacitance: "360p")} --mode fast 976")
    expect result.exit_code == 0 and result.stdout.ends_with("  ok\n\nE24 values that fit: none\n")
    expect run_command("{bus_options(capacitance: "360p", bits: "1011")} --mode fast 976")
      == CommandResult {
        stdout: """
          Pull-up  Line  Rise 30-70%   Slew rate  High after  Bits
            976 Ω  both     297.7 ns  4.434 V/µs      424 ns  setup met

          Pull-up      Rise  Clock high      Sink  Result
            limit    300 ns      600 ns      3 mA
            976 Ω  297.7 ns      826 ns  2.971 mA  ok

          E24 values that fit: none

          """,
      }
  })
}

test "with no resistances, the suggestion is drawn and tabulated" with scenarios {
  with_tool(() => {
    bus = bus_options(capacitance: "100p", clock: "100000")
    expect run_command("{bus} --mode standard --tolerance 5") == CommandResult {
      stdout: """
        Pull-up  Line  Rise 30-70%   Slew rate  High after  Bits
           3 kΩ  both     254.2 ns  5.193 V/µs      362 ns  setup met

        Pull-up      Rise  Clock high      Sink  Result
          limit      1 µs     4000 ns      3 mA
           3 kΩ  266.9 ns     4620 ns  1.018 mA  ok

        E24 values that fit: 1.1 kΩ to 7.5 kΩ
        Suggested: 3 kΩ

        """,
    }

    svg = saved_picture()
    expect svg.count(`class="panel"`) == 1 and svg.contains(">3 kΩ<")
  })
}

test "if nothing fits either, it shows the smallest value that passes sink" with scenarios {
  with_tool(() => {
    bus = bus_options(capacitance: "400p", bits: "1011")
    expect run_command("{bus} --mode fast") == CommandResult {
      exit_code: 3,
      stdout: """
        Pull-up  Line  Rise 30-70%   Slew rate  High after  Bits
           1 kΩ  both     338.9 ns  3.895 V/µs      482 ns  setup met

        Pull-up      Rise  Clock high    Sink  Result
          limit    300 ns      600 ns    3 mA
           1 kΩ  338.9 ns      768 ns  2.9 mA  fails rise

        E24 values that fit: none

        """,
    }

    for (supply, capacitance, limits, smallest) in [
      ("3.3", "400p", "--tolerance 5", "1.1 kΩ"),
      ("1k", "400p", "--sink 0.5m --tolerance 20", "2.7 MΩ"),
      ("1m", "1u", "", "10 Ω"),
    ] {
      result = run_command("{bus_options(supply, capacitance, bits: "1011")} --mode fast {limits}")
      expect result.exit_code == 3 and result.stdout.count(" {smallest}  ") == 2
      expect saved_picture().contains(">{smallest}<")
    }
  })
}

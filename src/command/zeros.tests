// With --mode, a pattern of zeros is also checked with the pattern 1.
import server/scenarios { CommandResult, run_command }
import /src/main { bus_options, saved_picture, with_tool }

test "a pattern of zeros gets no suggestion that a 1 would break" with scenarios {
  with_tool(() => {
    bus = "{bus_options(capacitance: "100p", bits: "0000")} --data-capacitance 300p --setup 500n"
    expect run_command("{bus} --mode fast") == CommandResult {
      exit_code: 3,
      stdout: """
        Pull-up  Line   Rise 30-70%   Slew rate  High after  Bits
           1 kΩ  clock     84.73 ns  15.58 V/µs      121 ns  setup met
                 data      254.2 ns  5.193 V/µs      362 ns

        Pull-up      Rise  Clock high    Sink  Result
          limit    300 ns      600 ns    3 mA
           1 kΩ  254.2 ns     1129 ns  2.9 mA  fails bits

        E24 values that fit: none

        """,
    }

    // The picture still has just the four zeros.
    svg = saved_picture()
    expect svg.count(`class="bit `) == 4 and svg.count(`class="bit met"`) == 4
    expect svg.contains(">setup met<") and svg.contains(">fails bits<")
  })
}

test "a pattern of zeros is ok with just the resistances that can send a 1" with scenarios {
  with_tool(() => {
    bus = "{bus_options(capacitance: "100p", bits: "0000")} --data-capacitance 180p --setup 500n"
    expect run_command("{bus} --mode fast 1300 1500") == CommandResult {
      stdout: """
        Pull-up  Line   Rise 30-70%   Slew rate  High after  Bits
         1.3 kΩ  clock     110.1 ns  11.98 V/µs      157 ns  setup met
                 data      198.3 ns  6.658 V/µs      282 ns
         1.5 kΩ  clock     127.1 ns  10.39 V/µs      181 ns  setup met
                 data      228.8 ns   5.77 V/µs      326 ns

        Pull-up      Rise  Clock high      Sink  Result
          limit    300 ns      600 ns      3 mA
         1.3 kΩ  198.3 ns     1093 ns  2.231 mA  ok
         1.5 kΩ  228.8 ns     1069 ns  1.933 mA  fails bits

        E24 values that fit: 1 kΩ to 1.3 kΩ
        Suggested: 1.2 kΩ

        """,
    }
  })
}

test "a pattern of zeros has a 1 checked at the ends of the tolerance too" with scenarios {
  with_tool(() => {
    bus = "{bus_options(capacitance: "100p", bits: "0")} --data-capacitance 180p --setup 500n"
    expect run_command("{bus} --mode fast --tolerance 10 1100 1200") == CommandResult {
      stdout: """
        Pull-up  Line   Rise 30-70%   Slew rate  High after  Bits
         1.1 kΩ  clock      93.2 ns  14.16 V/µs      133 ns  setup met
                 data      167.8 ns  7.868 V/µs      239 ns
         1.2 kΩ  clock     101.7 ns  12.98 V/µs      145 ns  setup met
                 data        183 ns  7.212 V/µs      261 ns

        Pull-up      Rise  Clock high      Sink  Result
          limit    300 ns      600 ns      3 mA
         1.1 kΩ  184.5 ns     1104 ns  2.929 mA  ok
         1.2 kΩ  201.3 ns     1091 ns  2.685 mA  fails bits

        E24 values that fit: 1.1 kΩ
        Suggested: 1.1 kΩ

        """,
    }
  })
}

test "only the pattern 1 is checked, though a later 1 can have 1 ns less" with scenarios {
  with_tool(() => {
    // A quarter of a period is 666⅔ ns, which the grid makes 667 in the first bit and 666 in the
    // third.
    bus = "{bus_options(capacitance: "100p", clock: "375000", bits: none)} --setup 667n"
    expect run_command("{bus} --bits 000 --mode fast 1000") == CommandResult {
      stdout: """
        Pull-up  Line  Rise 30-70%   Slew rate  High after  Bits
           1 kΩ  both     84.73 ns  15.58 V/µs      121 ns  setup met

        Pull-up      Rise  Clock high    Sink  Result
          limit    300 ns      600 ns    3 mA
           1 kΩ  84.73 ns     1212 ns  2.9 mA  ok

        E24 values that fit: 1 kΩ to 3.3 kΩ
        Suggested: 1.8 kΩ

        """,
    }

    expect run_command("{bus} --bits 001 --mode fast 1000") == CommandResult {
      exit_code: 3,
      stdout: """
        Pull-up  Line  Rise 30-70%   Slew rate  High after  Bits
           1 kΩ  both     84.73 ns  15.58 V/µs      121 ns  1 violated

        Pull-up      Rise  Clock high    Sink  Result
          limit    300 ns      600 ns    3 mA
           1 kΩ  84.73 ns     1212 ns  2.9 mA  fails bits

        E24 values that fit: none

        """,
    }
  })
}

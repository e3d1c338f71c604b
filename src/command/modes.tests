// With --mode: the table of checks.
import server/scenarios { CommandResult, run_command }
import /src/main { bus_options, usual_bus, with_tool }

test "a mode adds a table of checks" with scenarios {
  with_tool(() => {
    expect run_command("{usual_bus} --mode fast 1000 4700 10000") == CommandResult {
      stdout: """
        Pull-up  Line  Rise 30-70%    Slew rate  High after  Bits
           1 kΩ  both     169.5 ns   7.789 V/µs      241 ns  setup met
         4.7 kΩ  both     796.5 ns   1.657 V/µs     1132 ns  setup met
          10 kΩ  both     1.695 µs  0.7789 V/µs     2408 ns  8 unclocked

        Pull-up      Rise  Clock high    Sink  Result
          limit    300 ns      600 ns    3 mA
           1 kΩ  169.5 ns     1009 ns  2.9 mA  ok
         4.7 kΩ  796.5 ns      118 ns  617 µA  fails rise, high
          10 kΩ  1.695 µs        0 ns  290 µA  fails rise, high, bits

        E24 values that fit: 1 kΩ to 1.6 kΩ
        Suggested: 1.3 kΩ

        """,
    }
  })
}

test "a low supply has a lower sink limit, and a current that's at it passes" with scenarios {
  with_tool(() => {
    bus = bus_options(supply: "1.8", capacitance: "450p", bits: "0110")
    expect run_command("{bus} --mode fast 719 720") == CommandResult {
      stdout: """
        Pull-up  Line  Rise 30-70%   Slew rate  High after  Bits
          719 Ω  both     274.1 ns  2.626 V/µs      390 ns  setup met
          720 Ω  both     274.5 ns  2.623 V/µs      391 ns  setup met

        Pull-up      Rise  Clock high      Sink  Result
          limit    300 ns      600 ns      2 mA
          719 Ω  274.1 ns      860 ns  2.003 mA  fails sink
          720 Ω  274.5 ns      859 ns      2 mA  ok

        E24 values that fit: 750 Ω
        Suggested: 750 Ω

        """,
    }
  })
}

test "the sink limit can be replaced, and the checks allow for a tolerance" with scenarios {
  with_tool(() => {
    bus = bus_options(supply: "5", capacitance: "100p", clock: "900000")
    limits = "--mode fast-plus --sink 10m --tolerance 1"
    expect run_command("{bus} --data-capacitance 220p {limits} 100 470 680") == CommandResult {
      stdout: """
        Pull-up  Line   Rise 30-70%   Slew rate  High after  Bits
          100 Ω  clock     8.473 ns    236 V/µs       13 ns  setup met
                 data      18.64 ns  107.3 V/µs       27 ns
          470 Ω  clock     39.82 ns  50.22 V/µs       57 ns  setup met
                 data      87.61 ns  22.83 V/µs      125 ns
          680 Ω  clock     57.62 ns  34.71 V/µs       82 ns  setup met
                 data      126.8 ns  15.78 V/µs      181 ns

        Pull-up      Rise  Clock high      Sink  Result
          limit    120 ns      260 ns     10 mA
          100 Ω  18.83 ns      542 ns  46.46 mA  fails sink
          470 Ω  88.49 ns      497 ns  9.886 mA  ok
          680 Ω    128 ns      472 ns  6.833 mA  fails rise

        E24 values that fit: 470 Ω to 620 Ω
        Suggested: 560 Ω

        """,
    }

    expect run_command("{bus_options(supply: "1.8")} --mode fast --sink 3mA 510").exit_code == 0
  })
}

test "a resistance that meets setup can still fail its bits within the tolerance" with scenarios {
  with_tool(() => {
    bus = bus_options(capacitance: "300p", clock: "100000", bits: "1010")
    limits = "--setup 2880n --mode standard --tolerance 5"
    expect run_command("{bus} --data-capacitance 100p {limits} 1600 1800 2700") == CommandResult {
      stdout: """
        Pull-up  Line   Rise 30-70%   Slew rate  High after  Bits
         1.6 kΩ  clock     406.7 ns  3.246 V/µs      578 ns  setup met
                 data      135.6 ns  9.737 V/µs      193 ns
         1.8 kΩ  clock     457.5 ns  2.885 V/µs      651 ns  setup met
                 data      152.5 ns  8.655 V/µs      217 ns
         2.7 kΩ  clock     686.3 ns  1.923 V/µs      976 ns  setup met
                 data      228.8 ns   5.77 V/µs      326 ns

        Pull-up      Rise  Clock high      Sink  Result
          limit      1 µs     4000 ns      3 mA
         1.6 kΩ    427 ns     4393 ns  1.908 mA  fails bits
         1.8 kΩ  480.4 ns     4317 ns  1.696 mA  ok
         2.7 kΩ  720.6 ns     3976 ns  1.131 mA  fails high

        E24 values that fit: 1.8 kΩ to 2.4 kΩ
        Suggested: 2.2 kΩ

        """,
    }
  })
}

test "a tolerance reaches past the range of resistances that can be given" with scenarios {
  with_tool(() => {
    result = run_command("{bus_options(capacitance: "1u")} --mode fast --tolerance 20 1 1G")
    expect result.exit_code == 3
    expect result.stdout.contains(
      "1 Ω  1.017 µs        0 ns   3.625 A  fails rise, high, sink, bits\n"
    )
    expect result.stdout.contains("1 GΩ  1.017 ks        0 ns  3.625 nA  fails rise, high, bits\n")
  })
}

test "a bit that's violated at the nominal value fails the bits check" with scenarios {
  with_tool(() => {
    bus = "{bus_options(capacitance: "2p")} --data-capacitance 1.9p --setup 626n"
    expect run_command("{bus} --mode fast 6200 6800") == CommandResult {
      stdout: """
        Pull-up  Line   Rise 30-70%   Slew rate  High after  Bits
         6.2 kΩ  clock     10.51 ns  125.6 V/µs       15 ns  3 violated
                 data      9.981 ns  132.2 V/µs       15 ns
         6.8 kΩ  clock     11.52 ns  114.6 V/µs       17 ns  setup met
                 data      10.95 ns  120.6 V/µs       16 ns

        Pull-up      Rise  Clock high      Sink  Result
          limit    300 ns      600 ns      3 mA
         6.2 kΩ  10.51 ns     1235 ns  467.7 µA  fails bits
         6.8 kΩ  11.52 ns     1233 ns  426.5 µA  ok

        E24 values that fit: 1.3 kΩ, 3 kΩ, 3.9 kΩ to 5.6 kΩ, 6.8 kΩ to 160 kΩ
        Suggested: 24 kΩ

        """,
    }
  })
}

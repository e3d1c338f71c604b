// The table of rise times, which every run prints.
import server/scenarios { CommandResult, run_command }
import /src/main { bus_options, usual_bus, with_tool }

test "the table has a row for each resistance" with scenarios {
  with_tool(() => {
    expect run_command("{usual_bus} 1k 4k7 10k") == CommandResult {
      stdout: """
        Pull-up  Line  Rise 30-70%    Slew rate  High after  Bits
           1 kΩ  both     169.5 ns   7.789 V/µs      241 ns  setup met
         4.7 kΩ  both     796.5 ns   1.657 V/µs     1132 ns  setup met
          10 kΩ  both     1.695 µs  0.7789 V/µs     2408 ns  8 unclocked

        """,
    }
  })
}

test "a line's figures don't depend on the clock rate" with scenarios {
  with_tool(() => {
    expect run_command("{bus_options(clock: each("100000", "400k"))} 1000") == CommandResult {
      stdout: """
        Pull-up  Line  Rise 30-70%   Slew rate  High after  Bits
           1 kΩ  both     169.5 ns  7.789 V/µs      241 ns  setup met

        """,
    }
  })
}

test "lines with different loads each have a row" with scenarios {
  with_tool(() => {
    expect run_command("{usual_bus} --data-capacitance 400p 4k7") == CommandResult {
      stdout: """
        Pull-up  Line   Rise 30-70%    Slew rate  High after  Bits
         4.7 kΩ  clock     796.5 ns   1.657 V/µs     1132 ns  3 violated
                 data      1.593 µs  0.8287 V/µs     2264 ns

        """,
    }
  })
}

test "a resistance's outcome is on its clock's row" with scenarios {
  with_tool(() => {
    bus = "{bus_options(capacitance: "100p", bits: "1011")} --data-capacitance 400p"
    expect run_command("{bus} 1k 2200") == CommandResult {
      stdout: """
        Pull-up  Line   Rise 30-70%   Slew rate  High after  Bits
           1 kΩ  clock     84.73 ns  15.58 V/µs      121 ns  setup met
                 data      338.9 ns  3.895 V/µs      482 ns
         2.2 kΩ  clock     186.4 ns  7.081 V/µs      265 ns  2 violated
                 data      745.6 ns   1.77 V/µs     1060 ns

        """,
    }
  })
}

test "bad bits are counted by kind" with scenarios {
  with_tool(() => {
    expect run_command("{bus_options(bits: "11110")} --data-capacitance 6000p 1000 10000")
      == CommandResult {
        stdout: """
          Pull-up  Line   Rise 30-70%     Slew rate  High after  Bits
             1 kΩ  clock     169.5 ns    7.789 V/µs      241 ns  2 violated, 1 misread
                   data      5.084 µs   0.2596 V/µs     7224 ns
            10 kΩ  clock     1.695 µs   0.7789 V/µs     2408 ns  5 unclocked
                   data      50.84 µs  0.02596 V/µs    72239 ns

          """,
      }
  })
}

test "a window that starts 1 ns before the data falls is violated" with scenarios {
  with_tool(() => {
    expect run_command("{bus_options(bits: "110")} --setup 867n 1000 1100") == CommandResult {
      stdout: """
        Pull-up  Line  Rise 30-70%   Slew rate  High after  Bits
           1 kΩ  both     169.5 ns  7.789 V/µs      241 ns  2 violated
         1.1 kΩ  both     186.4 ns  7.081 V/µs      265 ns  1 violated

        """,
    }
  })
}

// These tests run the real main on a simulated machine.
import server/scenarios { CommandResult, run_command }

fn with_tool(scene: fn()) { scenarios.run(main, autostart: false, scene) }

test "the table has a row for each resistance" with scenarios {
  with_tool(() => {
    expect run_command("--supply 3.3 --capacitance 200p 1k 4k7") == CommandResult {
      stdout: """
        Pull-up  Rise 30-70%   Slew rate  High after
           1 kΩ     169.5 ns  7.789 V/µs      241 ns
         4.7 kΩ     796.5 ns  1.657 V/µs     1132 ns

        """,
    }
  })
}

// What the picture says. The scripts in test/ measure where it puts things.
import server/scenarios { run_command }
import /src/main { bus_options, each_between, saved_picture, usual_bus, with_tool }

// Returns what the picture's tooltips say, in order.
fn tooltips() -> List<Text> { each_between(saved_picture(), "<title>", "<") }

test "the picture has a panel for each resistance" with scenarios {
  with_tool(() => {
    expect run_command("{usual_bus} 1k 4k7").exit_code == 0
    svg = saved_picture()
    expect svg.starts_with("<svg ") and svg.ends_with("</svg>\n")
    expect svg.count(`class="panel"`) == 2 and svg.count(`class="curve"`) == 4
    expect svg.contains(">1 kΩ<") and svg.contains(">4.7 kΩ<")
  })
}

test "an edge is marked only if it crosses its threshold" with scenarios {
  with_tool(() => {
    expect run_command("{bus_options(bits: "1")} 1k").exit_code == 0
    expect tooltips() == ["high at 1491 ns", "low at 2500 ns", "high at 866 ns", "low at 3125 ns"]
    expect run_command("{bus_options(bits: "1")} 10k").exit_code == 0
    expect tooltips() == ["low at 2500 ns", "high at 3033 ns", "low at 3125 ns"]
    expect run_command("{bus_options(bits: "1")} 1M").exit_code == 0
    expect tooltips() == []
  })
}

test "the picture marks the bits that the table counts" with scenarios {
  with_tool(() => {
    result = run_command("{bus_options(bits: "11110")} --data-capacitance 6n 1k 10k")
    expect result.stdout.contains("2 violated, 1 misread") and result.stdout.contains("5 unclocked")
    svg = saved_picture()
    verdicts = each_between(svg, `class="bit `, `"`)
    expect verdicts[..5] == ["misread", "violated", "violated", "met", "met"]
    expect verdicts[5..] == List.filled(5, "unclocked".text())
    expect svg.count(`class="window"`) == 5
  })
}

test "the picture names the mode, its limits, the tolerance and the suggestion" with scenarios {
  with_tool(() => {
    expect run_command("{usual_bus} --mode fast --sink 6m --tolerance 0.1 1k").exit_code == 0
    svg = saved_picture()
    expect svg.contains(
      ">I²C fast mode · rise ≤ 300 ns · clock high ≥ 600 ns · sink ≤ 6 mA · 0.1% tolerance · <"
    )
    expect svg.contains(">suggested 910 Ω<")  // There are 13 values from 510 Ω to 1.6 kΩ.
    expect run_command("{bus_options(capacitance: "1n")} --mode fast-plus").exit_code == 3
    other = saved_picture()
    expect other.contains(">I²C fast-plus mode · ") and other.contains(" · 0% tolerance · ")
    expect other.contains(">no E24 value fits<")
  })
}

// Lays out the SVG: a title, and then a panel for each resistance. Distances are in pixels.
import markup
import ./axis { Axis }
import ./bus { Bus }
import ./lane { pixels }
import ./palette { css, tint }
import ./report
import ./timing { Trace }
import ./units

const page_margin = 20
const left_margin = 124
const right_margin = 60
const least_plot_width = 1000
const least_bit_width = 92
const header_height = 64

// These go down from the top of a panel.
const clock_top = 44
const data_top = clock_top + lane.height + 24
const axis_top = data_top + lane.height + 12
const panel_height = axis_top + 40

// A long pattern makes the picture wider, so that its bits stay readable.
fn time_axis(bus: Bus) -> Axis {
  Axis(bus.duration(), max(least_plot_width, bus.bits.size * least_bit_width))
}

// Passes the file to `add` a panel at a time.
pub fn write<E>(bus: Bus, traces: [Trace], add: fn([u8]) fails E) {
  axis = time_axis(bus)
  width = left_margin + axis.width + right_margin
  height = header_height + traces.size * panel_height
  opening: Html = """
    <svg xmlns="http://www.w3.org/2000/svg" width="{width}" height="{height}" viewBox="0 0 {width} {height}" font-family="DejaVu Sans, Verdana, sans-serif" font-size="11" fill="{css(palette.ink)}">
    <rect width="{width}" height="{height}" fill="{css(palette.paper)}"/>
    {header(bus)}

    """
  add(opening.xml())
  for index, trace in traces {
    add(panel(bus, trace, axis, header_height + index * panel_height).xml())
  }

  add("</svg>\n")
}

fn header(bus: Bus) -> Html {
  clock_load = units.show(bus.clock_load, :farad)
  loads = if bus.clock_load == bus.data_load {
    "{clock_load} on each line"
  } else {
    "{clock_load} on SCL, {units.show(bus.data_load, :farad)} on SDA"
  }

  supply = units.show(bus.supply, :volt)
  rate = units.show(F64(bus.rate), :hertz)

  """
    <text x="{page_margin}" y="30" font-size="18" font-weight="bold">Pull-up rise</text>
    <text x="{page_margin}" y="50" font-size="13" fill="{css(palette.faint_ink)}">{supply} supply · {loads} · {rate} clock · {bus.setup} ns setup window</text>
    """
}

fn panel(bus: Bus, trace: Trace, axis: Axis, top: Int) -> Html {
  """
    <g class="panel" transform="translate({left_margin} {top})">
    {heading(bus, trace, axis)}
    <g class="clock" transform="translate(0 {clock_top})">
    {lane.draw("SCL", trace.clock, palette.clock, bus.supply, axis)}
    </g>
    <g class="data" transform="translate(0 {data_top})">
    {lane.draw("SDA", trace.data, palette.data, bus.supply, axis)}
    </g>
    {ticks(axis)}
    </g>

    """
}

fn heading(bus: Bus, trace: Trace, axis: Axis) -> Html {
  clock =
    "rise {report.rise_time(trace.clock.rise)}, slew {report.slew_rate(trace.clock.rise, bus)}"
  data = "rise {report.rise_time(trace.data.rise)}, slew {report.slew_rate(trace.data.rise, bus)}"
  edges = if bus.clock_load == bus.data_load { clock } else { "SCL {clock} · SDA {data}" }
  left = page_margin - left_margin

  """
    <line x1="{left}" x2="{axis.width}" stroke="{css(tint(palette.faint_ink, 0.3))}"/>
    <text x="{left}" y="25" font-size="15" font-weight="bold">{units.show(trace.resistance, :ohm)}</text>
    <text y="25" font-size="13"><tspan class="outcome" font-weight="bold">{report.outcome(trace)}</tspan> · {edges}</text>
    """
}

fn ticks(axis: Axis) -> Html {
  color = css(palette.faint_ink)
  var marks = List<Html>()
  for tick in axis.ticks {
    x = pixels(axis.x(tick.time))
    marks.push("""
      <line x1="{x}" x2="{x}" y2="5" stroke="{color}"/><text x="{tick.left}" y="19" textLength="{tick.width}" lengthAdjust="spacingAndGlyphs">{tick.label}</text>

      """)
  }

  """
    <g class="ticks" transform="translate(0 {axis_top})" font-family="monospace" font-size="11.6" fill="{color}">
    <line x2="{axis.width}" stroke="{color}"/>
    {marks}</g>
    """
}

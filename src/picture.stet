// Draws the SVG: a header, and then a panel for each resistance. Distances are in pixels.
import markup
import ./advice { Advice }
import ./axis { Axis, Step }
import ./bus { Bus }
import ./lane { pixels }
import ./layout {
  Layout, axis_top, cell_height, cell_top, clock_top, data_top, lane_height, lanes_bottom,
  left_margin, page_margin,
}
import ./palette { css, tint }
import ./report
import ./results { Candidate, Results }
import ./rise { high_threshold }
import ./timing { Bit, Verdict }
import ./units

const least_plot_width = 1000
const least_bit_width = 100

// A long pattern makes the picture wider, so that its bits stay readable.
pub fn time_axis(bus: Bus, step: Step?) -> Axis {
  width = max(least_plot_width, bus.bits.size * least_bit_width)
  match step {
    none => Axis(bus.duration(), width)
    some(chosen) => Axis.with_step(bus.duration(), width, chosen, bus.exact_bit_length())
  }
}

// Passes the file to `add` a panel at a time.
pub fn write<E>(results: Results, axis: Axis, add: fn([u8]) fails E) {
  // The very longest labels can stick out past the margin.
  last_label = axis.labels.last() else panic("there's always a label at 0")
  width = left_margin + max(axis.width + layout.right_margin, last_label.left + last_label.width)
  page = if results.advice is none { Layout.plain } else { Layout.with_mode }
  height = page.page_height(results.candidates.size)
  opening: Html = """
    <svg xmlns="http://www.w3.org/2000/svg" width="{width}" height="{height}" viewBox="0 0 {width} {height}" font-family="DejaVu Sans, Verdana, sans-serif" font-size="11" fill="{css(palette.ink)}">
    <rect width="{width}" height="{height}" fill="{css(palette.paper)}"/>
    {header(results.bus, results.advice, page)}{notice(axis)}

    """
  add(opening.xml())
  for index, candidate in results.candidates {
    add(panel(results.bus, candidate, axis, page, index).xml())
  }

  add("</svg>\n")
}

fn header(bus: Bus, advice: Advice?, page: Layout) -> Html {
  clock_load = units.show(bus.clock_load, :farad)
  loads = if bus.clock_load == bus.data_load {
    "{clock_load} on each line"
  } else {
    "{clock_load} on SCL, {units.show(bus.data_load, :farad)} on SDA"
  }

  supply = units.show(bus.supply, :volt)
  rate = units.show(F64(bus.rate), :hertz)
  mode: Html = if advice is some(found) { "{mode_line(found)}\n" } else { "" }

  """
    <text x="{page_margin}" y="{layout.title_row}" font-size="18" font-weight="bold">Pull-up rise</text>
    <text x="{page_margin}" y="{layout.bus_row}" font-size="13" fill="{css(palette.faint_ink)}">{supply} supply · {loads} · {rate} clock · {bus.setup} ns setup window</text>
    {mode}{legend(page.legend_top())}
    """
}

// This goes beside the title, where it's in view however wide the picture is.
fn notice(axis: Axis) -> Html {
  words = axis.notice else return ""

  """
    <text class="notice" x="{layout.notice_left}" y="{layout.title_row}" font-size="13" font-weight="bold">{words}</text>
    """
}

fn mode_line(advice: Advice) -> Html {
  limits = advice.limits
  rise = units.show(limits.mode.longest_rise, :second)
  sink = units.show(limits.sink, :ampere)
  suggestion = if advice.suggestion() is some(value) {
    "suggested {units.show(value, :ohm)}"
  } else {
    "no E24 value fits"
  }

  """
    <text class="mode" x="{page_margin}" y="{layout.mode_row}" font-size="13" fill="{css(palette.faint_ink)}">I²C {limits.mode.label} mode · rise ≤ {rise} · clock high ≥ {limits.mode.shortest_high} ns · sink ≤ {sink} · {units.show_percent(limits.tolerance)} tolerance · <tspan font-weight="bold" fill="{css(palette.ink)}">{suggestion}</tspan></text>
    """
}

fn legend(top: Int) -> Html {
  ink = css(palette.ink)
  var keys: List<(Html, Text)> = [
    (
      "<rect width='12' height='12' fill='{css(palette.undefined)}' opacity='0.5'/>",
      "undefined level",
    ),
    ("<circle cx='6' cy='6' r='3.25' fill='{ink}'/>", "high from here"),
    ("<circle cx='6' cy='6' r='3.25' fill='none' stroke='{ink}'/>", "low from here"),
  ]

  for verdict in Verdict.all {
    color = css(palette.of_verdict(verdict))
    keys.push(("<rect width='12' height='12' fill='{color}' opacity='0.6'/>", meaning(verdict)))
  }

  var entries = List<Html>(), left = page_margin
  for (symbol, words) in keys {
    entries.push(
      "<g transform='translate({left} {top})'>{symbol}<text x='17' y='10'>{words}</text></g>\n"
    )
    left += 40 + words.size * 6
  }

  Html.join(entries)
}

table meaning(verdict: Verdict) -> Str {
  :met       => "setup window met"
  :violated  => "setup window violated"
  :misread   => "misread: steady, but wrong"
  :unclocked => "unclocked: SCL never high"
}

fn panel(bus: Bus, candidate: Candidate, axis: Axis, page: Layout, place: Size) -> Html {
  trace = candidate.trace
  bits = List.filled_by(trace.bits.size, index => bit_column(bus, trace.bits[index], index, axis))

  """
    <g class="panel" transform="translate({left_margin} {page.body_top(place)})">
    {top_rule(axis, page)}
    {heading(bus, candidate, page)}
    {bits}
    <g class="clock" transform="translate(0 {clock_top})">
    {lane.draw("SCL", trace.clock, palette.clock, bus.supply, axis)}
    </g>
    <g class="data" transform="translate(0 {data_top})">
    {lane.draw("SDA", trace.data, palette.data, bus.supply, axis)}
    </g>
    {ticks(axis)}
    </g>

    """
}

fn top_rule(axis: Axis, page: Layout) -> Html {
  // A y that's none is left out, which SVG takes for 0.
  y: Int? = if page.result_height > 0 { -page.result_height } else { none }

  """
    <line x1="{layout.name_left}" x2="{axis.width}" y1="{y}" y2="{y}" stroke="{css(tint(palette.faint_ink, 0.3))}"/>
    """
}

// The name is on the panel's first row. A result shares that row, and the summary has the next to
// itself, since the edges' figures can fill it.
fn heading(bus: Bus, candidate: Candidate, page: Layout) -> Html {
  first_row = layout.heading_row - page.result_height
  name = units.show(candidate.trace.resistance, :ohm)
  result: Html = match candidate.assessment {
    none => ""
    some(checked) => """
      <text class="result" y="{first_row}" font-size="13" font-weight="bold" fill="{css(palette.of_pass(checked.is_ok()))}">{report.result(checked)}</text>

      """
  }

  """
    <text x="{layout.name_left}" y="{first_row}" font-size="15" font-weight="bold">{name}</text>
    {result}{summary(bus, candidate)}
    """
}

// Repeats the table's outcome, rise time and slew rate.
fn summary(bus: Bus, candidate: Candidate) -> Html {
  Candidate { trace, assessment } = candidate
  clock =
    "rise {report.rise_time(trace.clock.rise)}, slew {report.slew_rate(trace.clock.rise, bus)}"
  data = "rise {report.rise_time(trace.data.rise)}, slew {report.slew_rate(trace.data.rise, bus)}"
  edges = if bus.clock_load == bus.data_load { clock } else { "SCL {clock} · SDA {data}" }

  // Green would make a resistance look fine, though it meets setup and fails a check.
  is_overruled = trace.passes() and assessment is some(checked) and not checked.is_ok()
  color = css(if is_overruled { palette.ink } else { palette.of_pass(trace.passes()) })

  """
    <text y="{layout.heading_row}" font-size="13"><tspan class="outcome" font-weight="bold" fill="{color}">{report.outcome(trace)}</tspan> · {edges}</text>
    """
}

// The bit's value goes in a cell below the lanes. A bad bit is named there too, so that color isn't
// the only sign of it, and is tinted from top to bottom.
fn bit_column(bus: Bus, bit: Bit, index: Size, axis: Axis) -> Html {
  color = palette.of_verdict(bit.verdict)
  left = axis.x(bus.bit_start(index)) + 1.0
  width = axis.x(bus.bit_start(index + 1)) - 1.0 - left
  is_bad = bit.verdict != :met
  digit = if bit.value { "1" } else { "0" }
  label = if is_bad { "{digit}: {bit.verdict.name}" } else { digit }
  top = if is_bad { clock_top - 6 } else { cell_top }
  window: Html = if bit.crossing is some(at) { setup_window(at, bus.setup, axis) } else { "" }

  """
    <g class="bit {bit.verdict.name}" fill="{css(color)}" stroke="{css(color)}" stroke-width="0">
    <rect x="{pixels(left)}" y="{top}" width="{pixels(width)}" height="{cell_top + cell_height - top}" rx="3" fill="{css(tint(color, 0.16))}"/>
    <text x="{pixels(left + width / 2.0)}" y="{cell_top + 14}" text-anchor="middle" font-weight="bold">{label}</text>
    {window}</g>

    """
}

// A line runs down from the clock's crossing, so a window that's too thin to see can still be
// found.
fn setup_window(crossing: Int, setup: Int, axis: Axis) -> Html {
  left = axis.x(max(crossing - setup, 0))  // The picture starts at 0, though the window may not.
  right = axis.x(crossing)
  top = F64(clock_top) + F64(lane_height) * (1.0 - high_threshold)

  """
    <rect class="window" x="{pixels(left)}" y="{data_top - 10}" width="{pixels(right - left)}" height="{lane_height + 16}" opacity="0.6"/>
    <line x1="{pixels(right)}" x2="{pixels(right)}" y1="{pixels(top)}" y2="{lanes_bottom + 6}" stroke-width="1" stroke-dasharray="2 2"/>
    """
}

fn ticks(axis: Axis) -> Html {
  color = css(palette.faint_ink)
  var marks = List<Html>()
  for label in axis.labels {
    x = pixels(axis.x(label.time))
    marks.push("""
      <line x1="{x}" x2="{x}" y2="5" stroke="{color}"/><text x="{label.left}" y="19" textLength="{label.width}" lengthAdjust="spacingAndGlyphs">{label.text}</text>

      """)
  }

  // These are shorter, so that it's clear which tick a label belongs to.
  for time in axis.bare_ticks {
    x = pixels(axis.x(time))
    marks.push("<line x1=\"{x}\" x2=\"{x}\" y2=\"3\" stroke=\"{color}\"/>\n")
  }

  """
    <g class="ticks" transform="translate(0 {axis_top})" font-family="monospace" font-size="11.6" fill="{color}">
    <line x2="{axis.width}" stroke="{color}"/>
    {marks}</g>
    """
}

// Draws one line's waveform. The origin is at time 0 and the full supply voltage.
import markup
import shading { Rgb }
import ./axis { Axis }
import ./curve { Sample, sample_pulse, undefined_area }
import ./layout { lane_height, name_left }
import ./line { Line }
import ./palette { css, tint }
import ./rise { high_threshold, low_threshold }
import ./units

pub fn pixels(distance: F64) -> Text { distance.to_fixed(2) }

fn y(fraction: F64) -> Text { pixels(F64(lane_height) * (1.0 - fraction)) }

fn points(samples: [Sample], axis: Axis) -> Text {
  samples.map(sample => "{pixels(axis.x(sample.time))},{y(sample.fraction)}").join(" ")
}

// The line's name, and a labeled rule at each rail and threshold.
fn voltage_scale(name: Str, color: Rgb, supply: F64, axis: Axis) -> Html {
  var rules = List<Html>()
  for fraction in [0.0, low_threshold, high_threshold, 1.0] {
    label = if fraction == 0.0 { "0 V" } else { "{units.four_digits(supply * fraction)} V" }
    dashes = if 0.0 < fraction < 1.0 { "4 3" } else { "none" }
    rules.push("""
      <line x2="{axis.width}" y1="{y(fraction)}" y2="{y(fraction)}" stroke="{css(tint(palette.faint_ink, 0.5))}" stroke-dasharray="{dashes}"/>
      <text x="-8" y="{y(fraction)}" dy="4" text-anchor="end" fill="{css(palette.faint_ink)}">{label}</text>
      <text x="{axis.width + 8}" y="{y(fraction)}" dy="4" fill="{css(palette.faint_ink)}">{(fraction * 100.0).to_fixed(0)}%</text>

      """)
  }

  """
    {rules}<text x="{name_left}" y="{lane_height / 2 + 4}" font-size="13" font-weight="bold" fill="{css(color)}">{name}</text>
    """
}

fn waveform(line: Line, color: Rgb, axis: Axis) -> Html {
  var path = "M0,{lane_height}"
  for pulse in line.released.all {
    path.add("\nL{points(sample_pulse(line.rise, pulse), axis)}")
  }

  """
    <path class="curve" d="{path} L{axis.width},{lane_height}" fill="none" stroke="{css(color)}" stroke-width="1.75" stroke-linejoin="round"/>
    """
}

// A pale band between the thresholds, and a stronger shade under each rise while it is in that
// band. Both are translucent, so that a setup window shows through.
fn undefined_shading(line: Line, axis: Axis) -> Html {
  var areas = List<Html>()
  for pulse in line.released.all {
    outline = undefined_area(line.rise, pulse) else continue
    areas.push("<polygon points=\"{points(outline, axis)}\"/>\n")
  }

  band_height = pixels(F64(lane_height) * (high_threshold - low_threshold))

  """
    <rect y="{y(high_threshold)}" width="{axis.width}" height="{band_height}" fill="{css(palette.undefined)}" opacity="0.08"/>
    <g class="undefined" fill="{css(palette.undefined)}" opacity="0.5">
    {areas}</g>
    """
}

// Hovering over a mark shows its time.
fn crossing_mark(event: Str, time: Int, threshold: F64, axis: Axis) -> Html {
  """
    <circle cx="{pixels(axis.x(time))}" cy="{y(threshold)}" r="3.25"><title>{event} at {time} ns</title></circle>

    """
}

fn crossing_marks(line: Line, color: Rgb, axis: Axis) -> Html {
  rises = line.high.all.map(span => crossing_mark("high", span.start, high_threshold, axis))
  falls = line.above_low.all.map(span => crossing_mark("low", span.end, low_threshold, axis))

  """
    <g class="rises" fill="{css(color)}">
    {rises}</g>
    <g class="falls" fill="{css(palette.paper)}" stroke="{css(color)}" stroke-width="1.25">
    {falls}</g>
    """
}

pub fn draw(name: Str, line: Line, color: Rgb, supply: F64, axis: Axis) -> Html {
  """
    {undefined_shading(line, axis)}
    {voltage_scale(name, color, supply, axis)}
    {waveform(line, color, axis)}
    {crossing_marks(line, color, axis)}
    """
}

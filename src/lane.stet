// Draws one line's waveform. The origin is at time 0 and the full supply voltage.
import markup
import shading { Rgb }
import ./axis { Axis }
import ./curve { Sample, sample_pulse }
import ./line { Line }
import ./palette { css, tint }
import ./rise { high_threshold, low_threshold }
import ./units

pub const height = 80

pub fn pixels(distance: F64) -> Text { distance.to_fixed(2) }

fn y(fraction: F64) -> Text { pixels(F64(height) * (1.0 - fraction)) }

fn points(samples: [Sample], axis: Axis) -> Text {
  samples.map(sample => "{pixels(axis.x(sample.time))},{y(sample.fraction)}").join(" ")
}

// The line's name, and a labeled rule at each rail and threshold.
fn voltage_scale(name: Str, color: Rgb, supply: F64, axis: Axis) -> Html {
  var rules = List<Html>()
  for fraction in [0.0, low_threshold, high_threshold, 1.0] {
    label = if fraction == 0.0 { "0 V" } else { units.show(supply * fraction, :volt) }
    dashes = if 0.0 < fraction < 1.0 { "4 3" } else { "none" }
    rules.push("""
      <line x2="{axis.width}" y1="{y(fraction)}" y2="{y(fraction)}" stroke="{css(tint(palette.faint_ink, 0.5))}" stroke-dasharray="{dashes}"/>
      <text x="-8" y="{y(fraction)}" dy="4" text-anchor="end" fill="{css(palette.faint_ink)}">{label}</text>

      """)
  }

  """
    {rules}<text x="-104" y="{height / 2 + 4}" font-size="13" font-weight="bold" fill="{css(color)}">{name}</text>
    """
}

fn waveform(line: Line, color: Rgb, axis: Axis) -> Html {
  var path = "M0,{height}"
  for pulse in line.released.all {
    path.add("\nL{points(sample_pulse(line.rise, pulse), axis)}")
  }

  """
    <path class="curve" d="{path} L{axis.width},{height}" fill="none" stroke="{css(color)}" stroke-width="1.75" stroke-linejoin="round"/>
    """
}

pub fn draw(name: Str, line: Line, color: Rgb, supply: F64, axis: Axis) -> Html {
  """
    {voltage_scale(name, color, supply, axis)}
    {waveform(line, color, axis)}
    """
}

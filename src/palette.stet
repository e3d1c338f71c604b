// The picture's colors. Tints are mixed with the paper in linear light, which keeps their hue.
import shading { Rgb, srgb }
import ./timing { Verdict }

pub const paper = shading.white
pub const ink = srgb(0x1f2933)
pub const faint_ink = srgb(0x616e7c)
pub const clock = srgb(0x1558b0)
pub const data = srgb(0x0b6e69)
pub const undefined = srgb(0xf5a300)

pub table of_verdict(verdict: Verdict) -> Rgb {
  :met       => srgb(0x23803a)
  :violated  => srgb(0xd11a2a)
  :misread   => srgb(0x9326c4)
  :unclocked => srgb(0x4a5578)
}

pub fn of_pass(passes: Bool) -> Rgb {
  of_verdict(if passes { :met } else { :violated })
}

// `strength` goes from 0 for bare paper to 1 for the color itself.
pub fn tint(color: Rgb, strength: F32) -> Rgb { paper.mix(color, strength) }

pub fn css(color: Rgb) -> Text {
  red_first = color.opaque().to_packed().le_bytes()
  "#{red_first[0].hex(2)}{red_first[1].hex(2)}{red_first[2].hex(2)}"
}

expect css(srgb(0x1558b0)) == "#1558b0"
expect css(tint(ink, 0)) == "#ffffff"

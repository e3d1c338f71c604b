// Reads and writes quantities as engineers do, such as 4.7k, 4k7 and 200 pF.

pub table Unit | symbol: Str | other_spellings: List<Text> {
  volt         | "V"         | ["v"]
  ampere       | "A"         | []
  farad        | "F"         | []
  ohm          | "Ω"         | ["R", "ohm", "ohms", "\u{2126}"]
  hertz        | "Hz"        | ["hz"]
  second       | "s"         | []
}

table Prefix | symbol: Str | exponent: Int | other_spellings: List<Text> {
  femto      | "f"         | -15           | []
  pico       | "p"         | -12           | []
  nano       | "n"         | -9            | []
  micro      | "µ"         | -6            | ["u", "\u{3bc}"]
  milli      | "m"         | -3            | []
  plain      | ""          | 0             | []
  kilo       | "k"         | 3             | ["K"]
  mega       | "M"         | 6             | []
  giga       | "G"         | 9             | []
}

const digits = ascii_set("0123456789")
const digits_and_point = ascii_set("0123456789.")

// Reads a number with an optional prefix and unit, and returns it times 10^`scale`. The decimal
// point is moved before the text becomes a float, so "0.1us" at a scale of 9 is exactly 100.
pub fn parse(text: Str, unit: Unit, scale: Int = 0) -> F64? {
  number_end = text.skip(0, digits_and_point)
  number = text[..number_end]
  rest = text[number_end..].trim_start()

  // In 4k7 and 3V3, the letter stands for the decimal point.
  if rest.find_in(digits) is some(at) {
    if at == 0 or number.has('.') or rest.skip(at, digits) < rest.size { return none }
    return scaled("{number}.{rest[at..]}", try exponent_of(rest[..at], unit) + scale)
  }

  scaled(number, try exponent_of(rest, unit) + scale)
}

// Like `parse`, but returns none if there's a fraction.
pub fn parse_whole(text: Str, unit: Unit, scale: Int = 0) -> Int? {
  value = try parse(text, unit, scale)
  if value == value.floor() { value.to_int() } else { none }
}

// Counts the digits from the first to the last that isn't 0.
pub fn significant_digits(text: Str) -> Size {
  text.bytes.filter(byte => byte.is_digit()).trim_chars("0").size
}

// Reads a plain number, which may have a percent sign.
pub fn parse_percent(text: Str) -> F64? {
  number_end = text.skip(0, digits_and_point)
  if number_end < text.size and text[number_end..].trim_start() != "%" { return none }
  text[..number_end].to_float()
}

fn scaled(number: Str, exponent: Int) -> F64? { "{number}e{exponent}".to_float() }

// Returns the power of ten that a suffix such as "kHz", "k" or "Hz" stands for.
fn exponent_of(suffix: Str, unit: Unit) -> Int? {
  symbol =
    unit.other_spellings.first_where(other => suffix.ends_with(other))?.text() else unit.symbol
  name = suffix.trim_suffix(symbol)
  Prefix.all.first_where(
    prefix => prefix.symbol == name or prefix.other_spellings.has(name)
  )?.exponent
}

// Writes a positive value to four significant digits, with the prefix that suits it.
pub fn show(value: F64, unit: Unit) -> Text {
  // The threshold is just under 1, so that a value which rounds to 1000 takes the next prefix.
  prefix =
    Prefix.all.last_where(each => value >= 0.99995 * 10.0.powi(each.exponent)) else Prefix.femto
  "{four_digits(value / 10.0.powi(prefix.exponent))} {prefix.symbol}{unit.symbol}"
}

// A share can be as close to 0 as anyone cares to type, so this cuts its zeros short.
pub fn show_percent(value: F64) -> Text {
  if value == 0.0 { return "0%" }
  if value < 0.0001 { "under 0.0001%" } else { "{four_digits(value)}%" }
}

// Writes a positive number to four significant digits, or all of those before its point.
pub fn four_digits(value: F64) -> Text {
  require value > 0.0

  places = (3.0 - value.log10().floor()).to_int_clamped(0, 100)
  text = value.to_fixed(places)
  if places == 0 { text } else { text.trim_end_chars("0").trim_suffix(".") }
}

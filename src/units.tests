test "a quantity may have a prefix, a unit, both or neither" {
  expect parse(each("4700", "4.7k", "4.7K", "4.7kΩ", "4.7 kohm", "4700R", ".0047M"), :ohm) == 4700.0
  expect parse(each("200p", "200pF", "0.2nF", "0.0002uF", "0.0002µF"), :farad) == 200e-12
  expect parse(each("400k", "400kHz", "0.4MHz", "400000"), :hertz) == 400e3
}

test "a letter may stand for the decimal point" {
  expect parse("4k7", :ohm) == 4700.0
  expect parse("4R7", :ohm) == 4.7
  expect parse("3V3", :volt) == 3.3
}

test "scaling is exact" (nanoseconds: u32) {
  text = "{nanoseconds / 1000}.{Int(nanoseconds % 1000).zero_pad(3)}us"
  expect parse(text, :second, scale: 9) == F64(nanoseconds)
}

test "anything else is refused" {
  expect parse(each("", "k", ".", "-1k", "1.2.3", "4.7k7", "4k7k", "4 7", "4,7k", "1e3"), :ohm)
    is none
  expect parse(each("10pF", "1kk", "nan", "inf"), :ohm) is none
}

test "no text makes the reader panic" (text: Text, unit: Unit) { _ = parse(text, unit) }

test "a value is shown to four digits, with a prefix" {
  expect show(4700.0, :ohm) == "4.7 kΩ"
  expect show(100.0, :ohm) == "100 Ω"
  expect show(796.46e-9, :second) == "796.5 ns"
  expect show(999.96e-9, :second) == "1 µs"
  expect show(1e-12, :farad) == "1 pF"
  expect four_digits(0.00123456) == "0.001235"
  expect four_digits(12340.0) == "12340"
}

test "what's shown reads back to four digits" (count: u32, unit: Unit) {
  value = (F64(count) + 1.0) * each(1e-15, 1e-7, 1.0)
  read_back = parse(show(value, unit), unit) else panic("it can't be read")
  expect (read_back / value - 1.0).abs() <= 0.00051
}

test "a percentage is a plain number, with or without its sign" {
  expect parse_percent(each("5", "5%", "5 %", "5.0", "05")) == 5.0
  expect parse_percent(each("0.1", ".1%")) == 0.1
  expect parse_percent(each("", "%", ".", "5%%", "%5", "5 ", "-1", "+1", "500m", "1e1", "nan"))
    is none
  expect [0.0, 1e-300, 0.0001, 0.1, 20.0].map(value => show_percent(value))
    == ["0%", "under 0.0001%", "0.0001%", "0.1%", "20%"]
}

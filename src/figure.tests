import random

fn read(text: Str, mark: DecimalMark = :point) -> Text? {
  parse(text, mark, ["£", "%", "*", "(p)", ""]).map(figure => "{figure}")
}

test "numbers are read as tables print them" {
  (text, value) = each(
    ("0", "0"),
    ("-0", "0"),
    (" +12.50 ", "12.50"),
    (".5", "0.5"),
    ("1,234,567.8", "1234567.8"),
    ("12,34,567", "1234567"),
    ("1\u{202f}234", "1234"),
    ("1'234", "1234"),
    ("1’234", "1234"),
    ("−3", "-3"),
    ("–3", "-3"),
    ("(1,200)", "-1200"),
    ("-£3", "-3"),
    ("£ -3", "-3"),
    ("(£0.05)*", "-0.05"),
    ("12 % (p)", "12"),
    ("12%**(p)*", "12"),
    ("1.2E+05", "120000"),
    ("15e-3", "0.015"),
    (
      "123456789012345678901234567890.000000000000000000001",
      "123456789012345678901234567890.000000000000000000001",
    ),
  )

  expect read(text) == value
}

expect read(each("", "-", ".", "£", "x", "$3", "--3", "(-3)", "(3", "1-2", "1.2.3", "<5", "NaN"))
  is none

expect read(each("1,5", "1,50", "0,500", "1234,567", ",123", "1 234,567", "1.234,5", "12 34"))
  is none

expect read(each("1,2,345", "1,2345,678", "-+3", "++3", "(+3)")) is none
expect read(each("1e5001", "1e-5001", "1e99999999999999999999")) is none
expect read(each("1e-9223372036854775808", "0.1e-9223372036854775807", "9".repeat(5001))) is none
expect read(each("1e5000", "1e-5000", "9".repeat(5000))) is not none
expect read("1.234,5", :comma) == "1234.5" and read("1 234,567", :comma) == "1234.567"
expect read(each("1.5", "1,234.5"), :comma) is none

// Many of these begin or end with another.
const overlapping: List<Text> = [
  "Rs", "Rs.", "R", "R$", "$", "US$", "S/", "S/.", "kr", "kr.", "m", "km", "p", "(p)", "*", "(*)",
]

test "a number beside a symbol is read as itself, or not at all" (amount: u16, seed: u64) {
  var rng = random.new(seed)
  var listed = overlapping.filter(_ => rng.below(2) == 0)
  rng.shuffle(edit listed)
  for symbol in overlapping {
    for gap in ["", " "] {
      for text in ["{symbol}{gap}{amount}", "{amount}{gap}{symbol}"] {
        found = parse(text, :point, listed).map(figure => "{figure}")
        expect found == "{amount}" or (found is none and not listed.has(symbol))
      }
    }
  }
}

test "a printed figure reads back the same" (units: Int, places: u8) {
  figure = Figure { units: Integer.from_int(units), places }
  expect parse("{figure}", :point, []) == figure
}

test "a sum is exact whatever the places" (a: i32, b: i32) {
  tenths = Figure { units: Integer.from_int(a), places: 1 }
  thousandths = Figure { units: Integer.from_int(b), places: 3 }
  expect "{sum([tenths, thousandths])}" == decimal.text(Int(a) * 100 + b, 3)
}

expect "{sum([])}" == "0"

test "no text makes the reader panic" (text: Text, mark: DecimalMark) { _ = read(text, mark) }

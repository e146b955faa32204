// Lengths and slopes, as people write and read them. Inside the program a length is in millimeters
// and a slope is in tenths of a percent, so that comparing one with a limit is exact.

// Rise over run, in tenths of a percent, with no sign.
pub type Slope = Int where 0 <= it

pub table Unit | symbol: Str | millimeters: F64 {
  meters       | "m"         | 1000.0
  feet         | "ft"        | 304.8
}

// Returns the nearest whole number of millimeters, or none if that doesn't fit in an Int.
pub fn Unit.to_millimeters(self, amount: F64) -> Int? { (amount * @millimeters).round().to_int() }

// Returns a length to one decimal place, without its unit.
pub fn Unit.number(self, length: Int) -> Text { @fractional_number(F64(length)) }

pub fn Unit.show(self, length: Int) -> Text { @show_fractional(F64(length)) }

// These take a length that isn't whole millimeters. Rounding it first could change the last digit.
pub fn Unit.fractional_number(self, length: F64) -> Text { one_decimal(length / @millimeters) }
pub fn Unit.show_fractional(self, length: F64) -> Text { "{@fractional_number(length)} {@symbol}" }

pub fn one_decimal(number: F64) -> Text {
  digits = number.to_fixed(1)
  if digits == "-0.0" { "0.0" } else { digits }
}

// Reads a length such as "60 m" or "200ft". A bare number is refused, since feet that were taken
// for meters would triple someone's limit.
pub fn parse_length(text: Str) -> Size? {
  Size.of(try (try parse_millimeters(text)).round().to_int())
}

// The same, before it's rounded.
pub fn parse_millimeters(text: Str) -> F64? {
  for unit in Unit.all {
    digits = text.strip_suffix(unit.symbol) else continue
    return (try digits.trim().to_float()) * unit.millimeters
  }

  none
}

// Reads a slope such as "8", "8%" or "8.33%". It's a limit, so it's rounded down.
pub fn parse_percent(text: Str) -> Slope? {
  (whole, fraction) = text.trim_suffix("%").trim().cut('.')
  decimals = fraction else "0"
  if not decimals.bytes.all(byte => byte.is_digit()) { return none }
  if whole.is_empty() { return none }
  Slope.of(try "{whole}{try decimals.slice(0, 1)}".parse_digits(10))
}

pub fn percent(slope: Slope) -> Text { "{slope / 10}.{slope % 10}%" }

test "a length needs its unit" {
  expect parse_length("60 m") == 60_000 and parse_length("200ft") == 60_960
  expect parse_length(each("60", "m", "-1 m", "60 km", "1e300 m", "")) is none
}

test "a limit on slope is never rounded up" {
  expect parse_percent("8") == 80 and parse_percent("8.39 %") == 83 and parse_percent("0") == 0
  expect parse_percent(each("", "%", "-8", "8.", ".5", "8.x", "1:12", "9".repeat(30))) is none
}

test "lengths and slopes are shown to one decimal place" {
  expect Unit.meters.show(12_340) == "12.3 m" and Unit.feet.show(3048) == "10.0 ft"
  expect Unit.meters.show(-4) == "0.0 m" and percent(83) == "8.3%"
}

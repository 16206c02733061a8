// Voltages and times. They're whole numbers inside the program, and volts and seconds on the wire.

pub type Microvolts = Int where -100_000_000 <= it <= 100_000_000
pub type Nanoseconds = Int where 0 <= it <= 100_000_000_000

type Volts = Decimal(6)
type Seconds = Decimal(9)

pub fn volts_text(microvolts: Int) -> Text {
  Volts.units(microvolts).text().without_trailing_zeros()
}

pub fn seconds_text(nanoseconds: Int) -> Text {
  Seconds.units(nanoseconds).text().without_trailing_zeros()
}

// Prints a measured time or frequency, with no exponent. One of a million or more keeps all of its
// whole digits.
pub fn six_digits(number: F64) -> Text {
  magnitude = number.log10().floor().to_int(-20, 20) else panic("no measurement is that extreme")
  number.to_fixed(max(5 - magnitude, 0)).without_trailing_zeros()
}

// Reads lower-case text such as "3.3", "3.3v" or "-20mv".
pub fn parse_volts(text: Str) -> Microvolts? {
  Microvolts.of(try parse_quantity(text, [("uv", 1.0), ("mv", 1e3), ("v", 1e6), ("", 1e6)]))
}

// Reads lower-case text such as "1e-06", "2s" or "1.5us".
pub fn parse_seconds(text: Str) -> Nanoseconds? {
  scales = [("ns", 1.0), ("us", 1e3), ("ms", 1e6), ("s", 1e9), ("", 1e9)]
  Nanoseconds.of(try parse_quantity(text, scales))
}

// Scales a number by the first suffix that it has. Scripts send floats such as
// 0.30000000000000004, so that much error is forgiven, but a real fraction of a unit is refused.
fn parse_quantity(text: Str, scales: [(Str, F64)]) -> Int? {
  (suffix, scale) = try scales.first_where(entry => text.ends_with(entry.0))
  exact = (try text.trim_suffix(suffix).to_float()) * scale
  whole = exact.round()
  if (exact - whole).abs() <= 1e-4 { whole.to_int() } else { none }
}

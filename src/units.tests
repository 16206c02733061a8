expect parse_volts("3.3") == 3_300_000
expect parse_volts("-20mv") == -20_000
expect parse_volts("0.30000000000000004v") == 300_000
expect parse_seconds("1e-06") == 1000
expect parse_seconds("1.5us") == 1500
expect parse_seconds("100s") == 100_000_000_000
expect six_digits(8.0000001e-9) == "0.000000008"
expect six_digits(1000.0 / 3.0) == "333.333"
expect six_digits(25e6) == "25000000"

test "what isn't a voltage is refused" {
  expect parse_volts(each("", "v", "1ms", "nan", "inf", "1e999", "100.000001", "0.5uv")) is none
}

test "what isn't a time is refused" {
  expect parse_seconds(each("", "s", "1v", "-1ns", "1.5ns", "101s", "1 s")) is none
}

test "what's printed reads back the same" (voltage: Microvolts, time: Nanoseconds) {
  expect parse_volts(volts_text(voltage)) == voltage
  expect parse_seconds(seconds_text(time)) == time
}

type Digits = Int where 1_000_000 <= it <= 9_999_999

test "any time or frequency that can be measured is printed to six digits" (digits: Digits) {
  for power in -16..=3 {
    number = F64(digits) * 10.0.pow(F64(power))
    text = six_digits(number)
    expect not text.contains("e")
    expect text.to_float() is some(printed) and (printed / number - 1.0).abs() <= 5.001e-6
  }
}

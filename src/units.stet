// How amounts of time, and shares of them, are shown.

// From the largest unit, each with its size in picoseconds.
const units: List<(Text, F64)> = [
  ("h", 3600e12),
  ("min", 60e12),
  ("s", 1e12),
  ("ms", 1e9),
  ("us", 1e6),
  ("ns", 1e3),
]

pub fn picos(amount: i128) -> Text {
  if amount == 0 { return "0 s" }
  (name, size) = units.first_where(unit => F64(amount.abs()) >= unit.1) else units[units.size - 1]
  "{(F64(amount) / size).to_fixed(2)} {name}"
}

pub fn micros(amount: i128) -> Text { picos(amount * 1_000_000) }

pub fn percent(part: i128, whole: i128) -> Text {
  if whole == 0 { "-" } else { "{(100.0 * F64(part) / F64(whole)).to_fixed(1)}%" }
}

// Describes the line that was fitted to the workers' times.
pub fn cost_line(base_micros: i128, picos_each: i128) -> Text {
  sign = if base_micros < 0 { "-" } else { "+" }
  "{picos(picos_each)} per particle {sign} {micros(base_micros.abs())}"
}

expect micros(0) == "0 s"
expect micros(999) == "999.00 us"
expect micros(90_000_000) == "1.50 min"
expect micros(360_000_000_000) == "100.00 h"
expect cost_line(-1_500, 250) == "0.25 ns per particle - 1.50 ms"

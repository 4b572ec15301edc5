// Writes a number with a fixed count of decimals, rounded in a chosen direction. `F64.to_fixed`
// only rounds to the nearest.

must not panic

import big { Integer }

pub type Decimals = Int where 0 <= it <= 9

// Any decimal of up to 15 digits can be recovered from the float that it was read as.
const most_recoverable = 999_999_999_999_999

const significand_bits = 53

// A number that isn't finite is written as "NaN", "Infinity" or "-Infinity".
pub fn numeral_of(number: F64, decimals: Decimals, rounding: Round) -> Text {
  claim result is "NaN" | "Infinity" | "-Infinity"
    or (result.size > 0 and every c in result.bytes { c is '0'..='9' | '.' | '-' })

  units = units_in(number, decimals, rounding) else return name_of(number)
  sign = if units.negative { "-" } else { "" }
  var digits = units.magnitude.decimal().pad_start(decimals + 1, '0')
  if decimals > 0 { digits.insert(digits.size - decimals, ".") }
  "{sign}{digits}"
}

fn name_of(number: F64) -> Text {
  if number > 0.0 { "Infinity" } else if number < 0.0 { "-Infinity" } else { "NaN" }
}

// Counts the number in units of its last decimal, or returns none if it isn't finite.
fn units_in(number: F64, decimals: Decimals, rounding: Round) -> Integer? {
  (significand, base, exponent) = try split(number)
  scaled = significand.mul(Integer.from_int(10).pow(decimals))
  power = Integer.from_int(base).pow(exponent.abs())
  if exponent >= 0 { scaled.mul(power) } else { scaled.div_rounded(power, rounding) }
}

// Returns what a finite float stands for, as a significand times a base to an exponent.
fn split(number: F64) -> (Integer, Int, Int)? {
  // The float 0.1 is a little over a tenth, but it mustn't be rounded up to 0.11.
  (digits, tens) = try number.decimal_digits()
  if tens < 0 and digits.abs() <= most_recoverable { return (Integer.from_int(digits), 10, tens) }

  (fraction, twos) = number.frexp()
  (try Integer.from_float(fraction.ldexp(significand_bits)), 2, twos - significand_bits)
}

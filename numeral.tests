import random

fn both_ways(number: F64, decimals: Decimals) -> Text {
  "{numeral_of(number, decimals, :floor)} {numeral_of(number, decimals, :ceiling)}"
}

test "a number is rounded down or up, and keeps its zeros" {
  expect both_ways(19.876, 2) == "19.87 19.88"
  expect both_ways(-19.876, 2) == "-19.88 -19.87"
  expect both_ways(99.995, 2) == "99.99 100.00"
  expect both_ways(-9.5, 0) == "-10 -9"
  expect both_ways(0.125, 2) == "0.12 0.13"
  expect both_ways(1500.0, 9) == "1500.000000000 1500.000000000"
}

test "a number whose digits are all zeros has no sign" {
  expect both_ways(-0.0, 1) == "0.0 0.0"
  expect both_ways(-0.4, 0) == "-1 0"
  expect both_ways(-5e-324, 9) == "-0.000000001 0.000000000"
  expect both_ways(5e-324, 9) == "0.000000000 0.000000001"
}

test "a short decimal stays as it was written, and the floats beside it don't" {
  expect both_ways(0.1, 2) == "0.10 0.10"
  expect both_ways(-0.7, 2) == "-0.70 -0.70"
  expect both_ways(99_999_999_999_999.9, 3) == "99999999999999.900 99999999999999.900"
  expect both_ways(0.1.nextafter(0.0), 2) == "0.09 0.10"
  expect both_ways(0.7.nextafter(1.0), 2) == "0.70 0.71"
}

test "a large number has all its digits" {
  expect both_ways(1e14 + 0.125, 2) == "100000000000000.12 100000000000000.13"
  expect both_ways(1e15 + 0.25, 1) == "1000000000000000.2 1000000000000000.3"
  expect both_ways(1e23, 0) == "99999999999999991611392 99999999999999991611392"
  expect numeral_of(F64.min_value(), 9, :floor) == F64.min_value().to_fixed(9)
}

test "a number that isn't finite is named" {
  expect both_ways(F64.nan(), 2) == "NaN NaN"
  expect both_ways(F64.infinity(), 2) == "Infinity Infinity"
  expect both_ways(-F64.infinity(), 2) == "-Infinity -Infinity"
}

// A plain version, which cuts off the digits that std prints, and adds one to the last if it must.
fn by_cutting(number: F64, decimals: Decimals, rounding: Round) -> Text {
  shortest = number.abs().without_exponent()
  significant = shortest.replace(".", "").trim_chars("0")
  is_short = shortest.has('.') and significant.size <= 15
  printed = if is_short or number.abs() < 1e-10 { shortest } else { number.abs().to_fixed(100) }
  (whole, after) = printed.cut('.')
  fraction = (after else "").pad_end(decimals, '0')

  var digits = concat(["0", whole, fraction[..decimals]])
  is_away_from_zero = (rounding == :ceiling) == (number > 0.0)
  if is_away_from_zero and fraction[decimals..].bytes.any(digit => digit != '0') {
    var at = digits.size - 1
    while digits[at] == '9' {
      digits[at] = '0'
      at -= 1
    }

    digits[at] += 1
  }

  sign = if number < 0.0 and digits.any(digit => digit != '0') { "-" } else { "" }
  if decimals > 0 { digits.insert(digits.size - decimals, '.') }
  "{sign}{digits.utf8_lossy().trim_prefix("0")}"
}

test "numbers of every size are written as the plain version writes them" {
  decimals = each(0..=9)
  rounding = each(Round.floor, Round.ceiling)
  var rng = random.new(u64(decimals))
  for _ in 0..300 {
    short = F64.from_decimal(rng.below(20_000) - 10_000, -rng.below(12))
    long = (rng.float() - 0.5).ldexp(rng.below(100) - 35)
    extreme = (rng.float() - 0.5).ldexp(rng.below(2100) - 1075)
    for number in [short, short.nextafter(1e9), short.nextafter(-1e9), long, extreme] {
      expect numeral_of(number, decimals, rounding) == by_cutting(number, decimals, rounding)
    }
  }
}

// What a receiver knows about one value.

must not panic

import ./numeral { Decimals, numeral_of }
import ./scale { Interval }

pub type Reading =
  | missing          // Neither description arrived.
  | rough(Interval)  // One arrived.
  | fine(Interval)   // Both arrived.
  | below(F64)       // The value was below the range, which starts here.
  | above(F64)       // The value was above the range, which ends here.
  | not_a_number     // The sender had no value, and sent NaN.

// Returns an interval that contains the true value. It has an infinite end if the value was out of
// range, and is none if the reading is missing or not a number.
pub fn Reading.interval(self) -> Interval? {
  match self {
    :rough(interval) | :fine(interval) => interval
    :below(limit) => Interval { low: -F64.infinity(), high: limit }
    :above(limit) => Interval { low: limit, high: F64.infinity() }
    :missing | :not_a_number => none
  }
}

// Returns the middle of a rough or fine reading's interval, and none for any other.
pub fn Reading.estimate(self) -> F64? {
  claim (result is not none) == (self is :rough(_) | :fine(_))

  // The prover can't follow the rounding closely enough for the upper end.
  claim if result is some(middle) and @interval() is some(ends) and ends.has_size() {
    ends.low <= middle
  }

  tested claim if result is some(middle) and @interval() is some(ends) and ends.has_size() {
    middle <= ends.high
  }

  // The sum of the two ends could overflow.
  match self {
    :rough(interval) | :fine(interval) => interval.low + (interval.high - interval.low) / 2.0
    :missing | :below(_) | :above(_) | :not_a_number => none
  }
}

pub data BadDecimals { found: Int }

pub BadDecimals is Shown {
  fn text(self) -> Text { "decimals must be from 0 to 9, but {@found} was given" }
}

// Returns one short line, such as "19.87 to 20.02", "19.12 to 20.17 (rough)" or "below 0.00", with
// from 0 to 9 decimals. The numbers are rounded outward, so the text is still true of the value.
pub fn Reading.text(self, decimals: Int) -> Text fails BadDecimals {
  claim succeeds == (0 <= decimals <= 9)

  // The text alone tells the kinds apart. A fine reading's is the one that has none of these.
  claim if succeeds {
    result.ends_with(" (rough)") == (self is :rough(_))
      and result.starts_with("below ") == (self is :below(_))
      and result.starts_with("above ") == (self is :above(_))
      and (result == "not a number") == (self is :not_a_number)
      and (result == "missing") == (self is :missing)
  }

  places = Decimals.of(decimals) else fail BadDecimals { found: decimals }
  match self {
    :fine(interval) => interval_text(interval, places)
    :rough(interval) => "{interval_text(interval, places)} (rough)"
    :below(limit) => "below {numeral_of(limit, places, :ceiling)}"
    :above(limit) => "above {numeral_of(limit, places, :floor)}"
    :not_a_number => "not a number"
    :missing => "missing"
  }
}

fn interval_text(ends: Interval, decimals: Decimals) -> Text {
  "{numeral_of(ends.low, decimals, :floor)} to {numeral_of(ends.high, decimals, :ceiling)}"
}

// Whether the reading is a true report of this value.
pub spec fn Reading.reports(self, value: F64) -> Bool {
  if @interval() is some(interval) {
    interval.has(value)
  } else {
    self is :not_a_number and value.is_nan()
  }
}

// Whether the reading says at least as much as an earlier one did.
pub spec fn Reading.refines(self, earlier: Reading) -> Bool {
  outer = earlier.interval() else return earlier is :missing or self is :not_a_number
  @interval() is some(inner) and outer.low <= inner.low <= inner.high <= outer.high
}

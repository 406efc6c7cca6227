// Finds a logged value that's so far from a number's usual ones that it may be a slip.

import big { Integer }
import sorted
import ./encoding { Field, Value, written }

// `value` is the field's farthest stray, and `low` and `high` are the ends of its usual range. The
// unit is "s" for a duration.
pub data Stray { field: Text, value: F64, low: F64, high: F64, unit: Text }

Stray is Shown {
  fn text(self) -> Text {
    (low, high) = (written(@low, @unit), written(@high, @unit))
    usual = if @low == @high { low } else { "{low} to {high}" }
    "check the logs: {@field} has a stray {written(@value, @unit)} (usually {usual})"
  }
}

// How many of a number's sorted values are dropped from each end, to leave the usual ones.
pub fn unusual_at_each_end(batch_count: Size) -> Size { batch_count / 20 }

// `logged` has the field's value in each batch, and isn't empty. A stray is beyond the usual range
// by more than that range's width. Returns the farthest, and the lower on a tie.
pub fn farthest_stray(field: Field, logged: [Value]) -> Stray? {
  :number(bounds) = field.kind else return none

  var numbers = logged.map(value => value.as_number())
  (last, odd) = (numbers.size - 1, unusual_at_each_end(numbers.size))
  (low, high) = (nth_lowest(edit numbers, odd), nth_lowest(edit numbers, last - odd))
  (lowest, highest) = (nth_lowest(edit numbers, 0), nth_lowest(edit numbers, last))

  (below, above) = (distance(lowest, low), distance(high, highest))
  (value, beyond) = if below.compare(above) >= 0 { (lowest, below) } else { (highest, above) }
  if beyond.compare(distance(low, high)) <= 0 { return none }
  Stray { field: field.name, value, low, high, unit: bounds.unit }
}

fn nth_lowest(edit numbers: [F64], nth: Size) -> F64 {
  sorted.select_nth(edit numbers, nth, (a, b) => a < b)
  numbers[nth]
}

// This goes by the digits that the numbers are written with, since subtracting their floats would
// put 0.4 farther from 0.3 than 0.2 is.
fn distance(from: F64, to: F64) -> Integer { exact(to).sub(exact(from)) }

// Counts in units of 10^-400, which is finer than any float's last digit.
fn exact(number: F64) -> Integer {
  (digits, exponent) = number.decimal_digits() else panic("a number within its bounds is finite")
  Integer.from_int(10).pow(exponent + 400).mul_int(digits)
}

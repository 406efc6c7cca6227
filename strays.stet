// Finds a logged value that's so far from a number's usual ones that it may be a slip.

import big { Integer }
import ./coverage { Coverage }
import ./encoding { Field }
import ./units { written }

// `value` is the field's farthest stray, and `low` and `high` are the ends of its usual range.
pub data Stray { field: Text, value: F64, low: F64, high: F64, unit: Text }

Stray is Shown {
  fn text(self) -> Text {
    (low, high) = (written(@low, @unit), written(@high, @unit))
    usual = if @low == @high { low } else { "{low} to {high}" }
    "check the logs: {@field} has a stray {written(@value, @unit)} (usually {usual})"
  }
}

// Returns a stray for each number that has any, in the order of the fields.
pub fn strays_in(fields: [Field], coverages: [Coverage]) -> List<Stray> {
  var found = List<Stray>()
  for at, covered in coverages {
    if farthest_stray(fields[at].name, covered) is some(stray) { found.push(stray) }
  }

  found
}

// A stray is beyond the usual range by more than that range's width. Returns the farthest, and the
// lower on a tie.
fn farthest_stray(field: Str, covered: Coverage) -> Stray? {
  :numbers(all, usual, unit) = covered else return none

  (below, above) = (distance(all.low, usual.low), distance(usual.high, all.high))
  (value, beyond) = if below.compare(above) >= 0 { (all.low, below) } else { (all.high, above) }
  if beyond.compare(distance(usual.low, usual.high)) <= 0 { return none }
  Stray { field, value, low: usual.low, high: usual.high, unit }
}

// This goes by the digits that the numbers are written with, since subtracting their floats would
// put 0.4 farther from 0.3 than 0.2 is.
fn distance(from: F64, to: F64) -> Integer { exact(to).sub(exact(from)) }

// Counts in units of 10^-400, which is finer than any float's last digit.
fn exact(number: F64) -> Integer {
  (digits, exponent) = number.decimal_digits() else panic("a number within its bounds is finite")
  Integer.from_int(10).pow(exponent + 400).mul_int(digits)
}

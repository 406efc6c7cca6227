// Keeps what the logs covered of each field, for warnings, strays and tips to go by.

import sorted
import ./encoding { Field, Value }
import ./units { written }

// Where a number's logged values lie, or whether each option occurred.
pub type Coverage = numbers(all: Span, usual: Span, unit: Text) | options(occurred: List<Bool>)

// Both ends are values that were logged.
pub data Span { low: F64, high: F64 }

// Why the logs can't vouch for a field's value.
pub type Outside = logged_only(low: F64, high: F64, unit: Text) | never_logged

Outside is Shown {
  fn text(self) -> Text {
    match self {
      :logged_only(low, high, unit) if low == high => "logged only at {written(low, unit)}"
      :logged_only(low, high, unit) =>
        "logged only from {written(low, unit)} to {written(high, unit)}"
      :never_logged => "never logged"
    }
  }
}

// `logged` has the field's value in each batch.
pub fn coverage_of(field: Field, logged: [Value]) -> Coverage {
  require not logged.is_empty(), every value in logged { field.allows(value) }

  claim result.describes(logged)

  match field.kind {
    :number(bounds) => {
      var low = logged[0].as_number(), high = low
      for at, value in logged {
        // Both ends were logged, and nothing so far is beyond them.
        invariant logged.has(:number(low)) and logged.has(:number(high))
        invariant every earlier in logged[..at] { earlier is :number(n) and low <= n <= high }

        number = value.as_number()
        if number < low { low = number }
        if number > high { high = number }
      }

      :numbers(Span { low, high }, usual_span(logged), bounds.unit)
    }
    :choice(options) => :options(List.filled_by(options.size, at => logged.has(:option(at))))
  }
}

// Returns the ranks of the first and last usual values among a number's sorted ones. A twentieth is
// dropped from each end, so that one odd batch neither hides itself nor becomes a recipe.
fn usual_ranks(count: Size) -> (Size, Size) {
  require count > 0

  dropped = count / 20
  (dropped, count - 1 - dropped)
}

// Training only needs the two ends, which is quicker than a sort.
fn usual_span(logged: [Value]) -> Span {
  var numbers = logged.map(value => value.as_number())
  (first, last) = usual_ranks(numbers.size)
  Span { low: nth_lowest(edit numbers, first), high: nth_lowest(edit numbers, last) }
}

fn nth_lowest(edit numbers: [F64], nth: Size) -> F64 {
  sorted.select_nth(edit numbers, nth, (a, b) => a < b)
  numbers[nth]
}

// Returns the positions of the batches whose numbers are usual, from the lowest to the highest.
pub fn usual_batches(numbers: [F64]) -> List<Size> {
  (first, last) = usual_ranks(numbers.size)
  order = List.filled_by(numbers.size, at => (numbers[at], at)).sorted_by(pair => pair.0)
  order[first..=last].map(pair => pair.1)
}

// A number's ends were both logged, and nothing was logged beyond them.
pub spec fn Coverage.describes(self, logged: [Value]) -> Bool {
  match self {
    :numbers(Span { low, high }, _, _) => logged.has(:number(low))
      and logged.has(:number(high))
      and every value in logged { value is :number(number) and low <= number <= high }
    :options(occurred) => logged.all(value => value is :option(_))
      and every at, has_occurred in occurred { has_occurred == logged.has(:option(at)) }
  }
}

// Whether a number has at least three different values, which it takes to show a curve.
pub fn Coverage.has_middle(self, logged: [Value]) -> Bool {
  :numbers(Span { low, high }, _, _) = self else return false
  logged.any(value => low < value.as_number() < high)
}

// Returns none if the value is within the logs.
pub fn Coverage.outside(self, value: Value) -> Outside? {
  match self {
    :numbers(Span { low, high }, _, unit) => if low <= value.as_number() <= high {
      none
    } else {
      :logged_only(low, high, unit)
    }
    :options(occurred) => if value is :option(chosen) and occurred[chosen] {
      none
    } else {
      :never_logged
    }
  }
}

// The value is below all the logged numbers or above them all, or is an option that never occurred.
pub spec fn is_outside(value: Value, logged: [Value]) -> Bool {
  :number(number) = value else return not logged.has(value)
  logged.all(each => each is :number(other) and number < other)
    or logged.all(each => each is :number(other) and number > other)
}

// Just the values that are outside the logs get a warning.
pub proof fn warns_when_outside(covered: Coverage, logged: [Value], value: Value) {
  require covered.describes(logged)
  require match covered {
    :numbers(_, _, _) => value is :number(number) and not number.is_nan()
    :options(occurred) => value is :option(chosen) and 0 <= chosen < occurred.size
  }

  claim (covered.outside(value) is not none) == is_outside(value, logged)
}

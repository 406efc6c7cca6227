// Says why a roast was refused, and refuses a number that's out of bounds.

must only panic explicitly

import ./encoding { Bounds, Field }
import ./units { written }

// Why a roast was refused. If it broke a rule about several fields, such as one that compares two,
// `field` is the record's name. For a log's joined lines, it may be any column's.
pub data Refusal { field: Text, reason: Reason }

pub type Reason =
  | out_of_bounds(found: F64, bounds: Bounds)
  | unreadable(found: Text, expected: Text)
  | breaks_rule(rule: Text)
  | missing
  | repeated
  | joined_lines(first: Size, last: Size)

Refusal is Shown {
  fn text(self) -> Text {
    problem = match @reason {
      :out_of_bounds(found, Bounds { low, high, unit }) => {
        range = "{written(low, unit)} to {written(high, unit)}"
        "{written(found, unit)} is outside its bounds, {range}"
      }
      :unreadable(found, expected) => "\"{found}\" isn't {expected}"
      :breaks_rule(rule) => "breaks the rule \"{rule}\""
      :missing => "has no value"
      :repeated => "is given more than once"
      :joined_lines(first, last) =>
        "runs over lines {first} to {last}, which a quote mark may have joined"
    }

    "{@field}: {problem}"
  }
}

// Refuses a number that's outside its field's bounds.
pub fn check_bounds(field: Field, number: F64) fails Refusal {
  require field.kind is :number(_)

  claim if field.kind is :number(bounds) { succeeds == (bounds.low <= number <= bounds.high) }
  claim if fails Refusal(refusal) { refusal.field == field.name }

  // Nothing that gets through is unfit to encode.
  claim if succeeds { field.allows(:number(number)) }

  if field.kind is :number(bounds) and not bounds.has(number) {
    fail Refusal { field: field.name, reason: :out_of_bounds(number, bounds) }
  }
}

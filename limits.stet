// Keeps each end that a record declares, to judge a value that a float can't tell from it.

must only panic explicitly

// One end of a range, and the rule that sets it. `words` is its value as text, and `number` is the
// nearest float. An open end is left out of its own range, as 0 is by `0.0 < gas`.
pub data Limit { number: F64, words: Text, is_lower: Bool, is_open: Bool, rule: Text }

// `end` is this limit, as a value of the field's own type.
pub fn Limit.leaves_out<T: Ordered>(self, value: T, end: T) -> Bool {
  if value == end { @is_open } else { (value < end) == @is_lower }
}

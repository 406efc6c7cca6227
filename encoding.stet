// Turns a record's values into columns: one from 0 to 1 for a number, and one for each option of a
// choice. This works on plain descriptions of the fields, whichever record they came from.

must only panic explicitly

import ./clock_form

// Both ends are included. The unit is "s" for a duration, and is otherwise unknown.
pub data Bounds { low: F64, high: F64, unit: Text = "" } where low < high, (high - low).is_finite()

// Writes a number as a refusal, a warning or a tip shows it.
pub fn written(number: F64, unit: Str) -> Text {
  if unit == "s" { clock_form.format(number) } else { "{number}{unit}" }
}

pub type Kind = number(Bounds) | choice(options: List<Text>)
pub data Field { name: Text, kind: Kind, limits: List<Limit> = [] }

// One end of a range, and the rule that sets it. `words` is its value as text, and `number` is the
// nearest float. An open end is left out of its own range, as 0 is by `0.0 < gas`.
pub data Limit { number: F64, words: Text, is_lower: Bool, is_open: Bool, rule: Text }

// `end` is this limit, as a value of the field's own type.
pub fn Limit.leaves_out<T: Ordered>(self, value: T, end: T) -> Bool {
  if value == end { @is_open } else { (value < end) == @is_lower }
}

// An option is given by its position among its field's options.
pub type Value = number(F64) | option(Int)

pub fn Value.as_number(self) -> F64 {
  :number(number) = self else panic("only a numeric field's value is taken for a number")
  number
}

// Why a roast was refused. If it broke a rule about several fields, such as one that compares two,
// `field` is the record's name. For a log's joined lines, it may be any column's.
pub data Refusal { field: Text, reason: Reason }

pub type Reason =
  | out_of_bounds(found: F64, bounds: Bounds)
  | unreadable(found: Text, expected: Text)
  | breaks_rule(rule: Text)
  | missing
  | repeated
  | joined_lines(first: Size, last: Size)

Refusal is Shown {
  fn text(self) -> Text {
    problem = match @reason {
      :out_of_bounds(found, Bounds { low, high, unit }) => {
        range = "{written(low, unit)} to {written(high, unit)}"
        "{written(found, unit)} is outside its bounds, {range}"
      }
      :unreadable(found, expected) => "\"{found}\" isn't {expected}"
      :breaks_rule(rule) => "breaks the rule \"{rule}\""
      :missing => "has no value"
      :repeated => "is given more than once"
      :joined_lines(first, last) =>
        "runs over lines {first} to {last}, which a quote mark may have joined"
    }

    "{@field}: {problem}"
  }
}

pub fn Bounds.has(self, number: F64) -> Bool { @low <= number <= @high }

pub fn Bounds.scale(self, number: F64) -> F64 {
  require @has(number)

  claim 0.0 <= result <= 1.0
  claim if number == @low { result == 0.0 }
  claim if number == @high { result == 1.0 }

  (number - @low) / (@high - @low)
}

// A higher setting never looks like a lower one.
pub proof fn scaling_keeps_order(bounds: Bounds, lower: F64, higher: F64) {
  require bounds.low <= lower <= higher <= bounds.high

  claim bounds.scale(lower) <= bounds.scale(higher)
}

// How many columns the field takes up.
pub fn Field.width(self) -> Size {
  match @kind {
    :number(_) => 1
    :choice(options) => options.size
  }
}

pub fn Field.column_names(self) -> List<Text> {
  claim result.size == @width()

  match @kind {
    :number(_) => [@name]
    :choice(options) => options.map(option => "{@name}={option}")
  }
}

pub fn Field.allows(self, value: Value) -> Bool {
  match @kind {
    :number(bounds) => value is :number(number) and bounds.has(number)
    :choice(options) => value is :option(chosen) and 0 <= chosen < options.size
  }
}

// Refuses a number that's outside this field's bounds.
pub fn Field.check(self, number: F64) fails Refusal {
  require @kind is :number(_)

  claim if @kind is :number(bounds) { succeeds == (bounds.low <= number <= bounds.high) }
  claim if fails Refusal(refusal) { refusal.field == @name }

  // Nothing that gets through is unfit to encode.
  claim if succeeds { @allows(:number(number)) }

  if @kind is :number(bounds) and not bounds.has(number) {
    fail Refusal { field: @name, reason: :out_of_bounds(number, bounds) }
  }
}

fn Field.encode(self, value: Value) -> List<F64> {
  require @allows(value)

  claim encodes(result, self, value)

  match value {
    :number(number) => {
      :number(bounds) = @kind else panic("only a numeric field allows a number")
      [bounds.scale(number)]
    }
    :option(chosen) => List.filled_by(@width(), option => if option == chosen { 1.0 } else { 0.0 })
  }
}

// Returns the columns of each field in turn.
pub fn encode(fields: [Field], values: [Value]) -> List<List<F64>> {
  require values.size == fields.size, every at, field in fields { field.allows(values[at]) }

  claim result.size == fields.size
  claim every at, field in fields { encodes(result[at], field, values[at]) }

  List.filled_by(fields.size, at => fields[at].encode(values[at]))
}

// Returns the same columns, end to end.
pub fn encode_row(fields: [Field], values: [Value]) -> List<F64> {
  require values.size == fields.size, every at, field in fields { field.allows(values[at]) }

  claim encodes_row(result, fields, values)

  var row = List<F64>()
  for at, field in fields { row.append(field.encode(values[at])) }

  row
}

// A number has one column, which says how far it is from its lower bound to its upper one. A choice
// has a 1 in the chosen option's column, and 0 in the others.
pub spec fn encodes(columns: [F64], field: Field, value: Value) -> Bool {
  match field.kind {
    :number(Bounds { low, high, .. }) => columns.size == 1
      and value is :number(number)
      and columns[0] == (number - low) / (high - low)
      and 0.0 <= columns[0] <= 1.0
    :choice(options) => columns.size == options.size
      and value is :option(chosen)
      and 0 <= chosen < columns.size
      and columns[chosen] == 1.0
      and every at, column in columns { at == chosen or column == 0.0 }
  }
}

// The row has each field's columns in turn, and nothing else.
pub spec fn encodes_row(row: [F64], fields: [Field], values: [Value]) -> Bool {
  decreases fields.size

  if values.size != fields.size { return false }
  if fields.size == 0 { return row.size == 0 }

  last = fields.size - 1
  start = row.size - if fields[last].kind is :choice(options) { options.size } else { 1 }
  start >= 0
    and encodes_row(row[..start], fields[..last], values[..last])
    and encodes(row[start..], fields[last], values[last])
}

// Turns a record's values into columns: one from 0 to 1 for a number, and one for each option of a
// choice. This works on plain descriptions of the fields, whichever record they came from.

must only panic explicitly

import ./limits { Limit }

// Both ends are included.
pub data Bounds { low: F64, high: F64, unit: Text = "" } where low < high, (high - low).is_finite()

pub type Kind = number(Bounds) | choice(options: List<Text>)
pub data Field { name: Text, kind: Kind, limits: List<Limit> = [] }

// An option is given by its position among its field's options.
pub type Value = number(F64) | option(Int)

pub fn Value.as_number(self) -> F64 {
  :number(number) = self else panic("only a numeric field's value is taken for a number")
  number
}

pub fn Bounds.has(self, number: F64) -> Bool { @low <= number <= @high }

pub fn Bounds.scale(self, number: F64) -> F64 {
  require @has(number)

  claim 0.0 <= result <= 1.0
  claim if number == @low { result == 0.0 }
  claim if number == @high { result == 1.0 }

  (number - @low) / (@high - @low)
}

// A higher setting never looks like a lower one.
pub proof fn scaling_keeps_order(bounds: Bounds, lower: F64, higher: F64) {
  require bounds.low <= lower <= higher <= bounds.high

  claim bounds.scale(lower) <= bounds.scale(higher)
}

// How many columns the field takes up.
pub fn Field.width(self) -> Size {
  match @kind {
    :number(_) => 1
    :choice(options) => options.size
  }
}

pub fn Field.column_names(self) -> List<Text> {
  claim result.size == @width()

  match @kind {
    :number(_) => [@name]
    :choice(options) => options.map(option => "{@name}={option}")
  }
}

pub fn Field.allows(self, value: Value) -> Bool {
  match @kind {
    :number(bounds) => value is :number(number) and bounds.has(number)
    :choice(options) => value is :option(chosen) and 0 <= chosen < options.size
  }
}

fn Field.encode(self, value: Value) -> List<F64> {
  require @allows(value)

  claim encodes(result, self, value)

  match value {
    :number(number) => {
      :number(bounds) = @kind else panic("only a numeric field allows a number")
      [bounds.scale(number)]
    }
    :option(chosen) => List.filled_by(@width(), option => if option == chosen { 1.0 } else { 0.0 })
  }
}

// Returns the columns of each field in turn.
pub fn encode(fields: [Field], values: [Value]) -> List<List<F64>> {
  require values.size == fields.size, every at, field in fields { field.allows(values[at]) }

  claim result.size == fields.size
  claim every at, field in fields { encodes(result[at], field, values[at]) }

  List.filled_by(fields.size, at => fields[at].encode(values[at]))
}

// Returns the same columns, end to end.
pub fn encode_row(fields: [Field], values: [Value]) -> List<F64> {
  require values.size == fields.size, every at, field in fields { field.allows(values[at]) }

  claim encodes_row(result, fields, values)

  var row = List<F64>()
  for at, field in fields { row.append(field.encode(values[at])) }

  row
}

// A number has one column, which says how far it is from its lower bound to its upper one. A choice
// has a 1 in the chosen option's column, and 0 in the others.
pub spec fn encodes(columns: [F64], field: Field, value: Value) -> Bool {
  match field.kind {
    :number(Bounds { low, high, .. }) => columns.size == 1
      and value is :number(number)
      and columns[0] == (number - low) / (high - low)
      and 0.0 <= columns[0] <= 1.0
    :choice(options) => columns.size == options.size
      and value is :option(chosen)
      and 0 <= chosen < columns.size
      and columns[chosen] == 1.0
      and every at, column in columns { at == chosen or column == 0.0 }
  }
}

// The row has each field's columns in turn, and nothing else.
pub spec fn encodes_row(row: [F64], fields: [Field], values: [Value]) -> Bool {
  decreases fields.size

  if values.size != fields.size { return false }
  if fields.size == 0 { return row.size == 0 }

  last = fields.size - 1
  start = row.size - if fields[last].kind is :choice(options) { options.size } else { 1 }
  start >= 0
    and encodes_row(row[..start], fields[..last], values[..last])
    and encodes(row[start..], fields[last], values[last])
}

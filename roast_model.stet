// Learns from a roastery's logs which roasts pass the cupping panel.

pub module

part records

import ./encoding

pub type Refusal = encoding.Refusal
pub type Reason = encoding.Reason
pub type Bounds = encoding.Bounds

// Makes a roast from pairs of a field's name and its value as text, such as a form or a sensor
// gives. It refuses the first field that's missing, unreadable or out of bounds. Other names are
// ignored.
pub fn read_roast<R: Owned + record of Setting>(cells: [(Text, Text)]) -> R fails Refusal {
  record_from<R>(name => match cells.filter(cell => cell.0 == name) {
    [cell] => cell.1
    [] => fail Refusal { field: name, reason: :missing }
    else => fail Refusal { field: name, reason: :repeated }
  })
}

// Returns the roast as a model sees it. Each number is scaled from 0 at its lower bound to 1 at its
// upper bound. Each choice has a column for each option, with a 1 in the chosen one.
pub fn encode<R: record of Setting>(roast: R) -> List<F64> {
  encoding.encode(fields_of<R>, values_of(roast)).flat_map(columns => columns)
}

// Names the columns that `encode` returns, as in "charge_temperature" and "origin=kenya".
pub fn column_names<R: record of Setting>() -> List<Text> {
  fields_of<R>.flat_map(field => field.column_names())
}

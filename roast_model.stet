// Learns from a roastery's logs which roasts pass the cupping panel.

pub module

part records

import ./encoding

// Returns the roast as a model sees it. Each number is scaled from 0 at its lower bound to 1 at its
// upper bound. Each choice has a column for each option, with a 1 in the chosen one.
pub fn encode<R: record of Setting>(roast: R) -> List<F64> {
  encoding.encode(fields_of<R>, values_of(roast)).flat_map(columns => columns)
}

// Names the columns that `encode` returns, as in "charge_temperature" and "origin=kenya".
pub fn column_names<R: record of Setting>() -> List<Text> {
  fields_of<R>.flat_map(field => field.column_names())
}

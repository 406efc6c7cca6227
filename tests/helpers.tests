// Makes batches and reads roasts of any record.

import roast_model { Batch, Setting, read_roast }

// Batches of one roast, of which the first `passes` passed.
pub fn batches_of<R: Owned + Copy>(roast: R, count: Size, passes: Int) -> List<Batch<R>> {
  List.filled_by(count, at => Batch { roast, passed: at < passes })
}

pub fn ten_of<R: Owned + Copy>(roast: R, passes: Int) -> List<Batch<R>> {
  batches_of(roast, 10, passes)
}

// Drawn batches may lack a pass or a failure, and training needs both.
pub fn with_both_outcomes<R: Owned + Copy>(
  drawn: [Batch<R>],
  passing: R,
  failing: R,
) -> List<Batch<R>> {
  drawn + [Batch { roast: passing, passed: true }, Batch { roast: failing, passed: false }]
}

// Reads a roast from a text for each field, in the record's order.
pub fn read_in_order<R: Owned + record of Setting>(texts: [Str]) -> R {
  var cells = List<(Text, Text)>()
  for part in R { cells.push((part.name, texts[part.index])) }
  read_roast<R>(cells)
}

// Returns what I'm told if those texts are refused, or else "none".
pub fn complaint<R: Owned + record of Setting>(texts: [Str]) -> Text {
  _ = read_in_order<R>(texts) catch refusal { return "{refusal}" }
  "none"
}

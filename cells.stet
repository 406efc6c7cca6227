// Finds each field's cell by its name, in a form or in a log's header.

part of roast_model

// Finds a field among the names that were given, where it has to be exactly once.
fn position_of(field: Str, names: [Text]) -> Size {
  claim succeeds == (names.count(name => name == field) == 1)
  claim if succeeds { result < names.size and names[result] == field }
  claim if succeeds {
    every at, name in names { at == result or name != field }
  }

  claim if fails Refusal(refusal) {
    refusal.field == field
      and refusal.reason == if names.any(name => name == field) { :repeated } else { :missing }
  }

  at = names.find_where(name => name == field) else fail Refusal { field, reason: :missing }
  if names[at + 1..].any(name => name == field) { fail Refusal { field, reason: :repeated } }
  at
}

fn text_for(field: Str, cells: [(Text, Text)]) -> Text {
  claim succeeds == (times_given(cells, field) == 1)
  claim if succeeds { text_given(cells, field) is some(text) and result == text }
  claim if fails Refusal(refusal) {
    refusal.field == field and refusal.reason is :missing | :repeated
  }

  cells[position_of(field, cells.map(cell => cell.0))].1
}

internal spec fn times_given(cells: [(Text, Text)], name: Str) -> Int {
  opaque
  cells.count(cell => cell.0 == name)
}

// The text of the first cell that has this name.
internal spec fn text_given(cells: [(Text, Text)], name: Str) -> Text? {
  opaque
  at = try cells.find_where(cell => cell.0 == name)
  cells[at].1
}

// The number that the cells give for R's field `at`, whatever its bounds are.
spec fn number_given<R: record of Setting>(cells: [(Text, Text)], at: Int) -> F64? {
  for part<F> in R {
    if part.index == at and text_given(cells, part.name) is some(text) {
      return F.number_in(text.trim())
    }
  }

  none
}

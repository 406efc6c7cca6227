// Reads batches from a CSV log.

part of roast_model

import csv

// The column that says whether the cupping panel passed a batch.
const outcome_column = "passed"

// Lines are counted from 1, which is the header's.
pub data RefusedLine { line: Size, refusal: Refusal }

RefusedLine is Shown {
  fn text(self) -> Text { "line {@line}: {@refusal}" }
}

// Reads a log whose header names each field of R, and `passed`. Other columns are ignored. It fails
// at the first line that's refused.
pub fn read_log<R: Owned + record of Setting>(text: Str) -> List<Batch<R>>
    fails RefusedLine | csv.ParseError {
  read_log_skipping<R>(text, refused => fail refused)
}

// Like `read_log`, but passes each refused line to `report`, and goes on without that batch. It
// still fails if the header lacks a column, or the text isn't CSV.
pub fn read_log_skipping<R: Owned + record of Setting, E>(
  text: Str,
  report: fn(RefusedLine) fails E,
) -> List<Batch<R>> fails E | RefusedLine | csv.ParseError {
  var reader = csv.named_reader(text, ',')
  reader.rename_columns(name => name.trim())
  for name in fields_of<R>.map(field => field.name) + [outcome_column] {
    if not reader.names.has(name) {
      fail RefusedLine { line: reader.line, refusal: Refusal { field: name, reason: :missing } }
    }
  }

  var batches = List<Batch<R>>()
  while reader.next() {
    batch = batch_from<R>(reader) catch refusal {
      report(RefusedLine { line: reader.line, refusal })
      continue
    }

    batches.push(batch)
  }

  batches
}

fn batch_from<R: Owned + record of Setting>(reader: csv.Reader) -> Batch<R> {
  Batch {
    roast: record_from<R>(name => cell_in(reader, name)),
    passed: read_bool(outcome_column, cell_in(reader, outcome_column).trim()),
  }
}

fn cell_in(reader: csv.Reader, name: Str) -> Str {
  reader.get(name) else panic("the header has every column")
}

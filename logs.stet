// Reads batches from a CSV log.

part of roast_model

import csv

// The column that says whether the cupping panel passed a batch.
const outcome_column = "passed"

// Lines are counted from 1, which is the header's.
pub data RefusedLine { line: Size, refusal: Refusal }

RefusedLine is Shown {
  fn text(self) -> Text { "line {@line}: {@refusal}" }
}

// Reads a log whose header names each field of R, and `passed`. Other columns are ignored. It fails
// at the first line that's refused.
pub fn read_log<R: Owned + record of Setting>(text: Str) -> List<Batch<R>>
    fails RefusedLine | csv.ParseError {
  claim if succeeds { result.size == rows_in(text).size - 1 }

  read_log_skipping<R>(text, refused => fail refused)
}

// Like `read_log`, but passes each refused line to `report`, and goes on without that batch. It
// still fails if the header lacks or repeats a column that's needed, or the text isn't CSV.
pub fn read_log_skipping<R: Owned + record of Setting, E>(
  text: Str,
  report: fn(RefusedLine) fails E,
) -> List<Batch<R>> fails E | RefusedLine | csv.ParseError {
  // Each row after the header is read once, in order, and is then either kept or reported.
  claim before batch_from(row, _, _) {
    rows_in(text).get(batch_from.calls.size + 1) is some(cells)
      and csv.has_same_cells([row], [cells])
  } except [report]

  claim if succeeds {
    batch_from.calls.size == rows_in(text).size - 1
      and result.size + report_line.calls.size == rows_in(text).size - 1
  } except [report]

  // csv.named_reader would refuse any repeated name, even that of a column which is ignored.
  var reader = csv.reader(text, ',')
  header: List<Text> = if reader.next() { reader.row.map(name => name.trim()) } else { [] }
  layout = layout_of<R>(header) catch refusal { fail RefusedLine { line: reader.line, refusal } }

  // A quote mark in the header can swallow batches too. The columns are still where it says.
  check_not_joined(reader.row, reader.line, header) catch refusal {
    report(RefusedLine { line: reader.line, refusal })
  }

  var batches = List<Batch<R>>()
  while reader.next() {
    invariant batches.size + report_line.calls.size == batch_from.calls.size
    invariant csv.table_of(reader.remaining(), ',') == rows_in(text)[batch_from.calls.size + 1..]

    // With a cell too many or too few, a value could be taken for its neighbor's.
    if reader.row.size != header.size {
      fail csv.ParseError { line: reader.line, kind: :wrong_cell_count }
    }

    batch = batch_from<R>(reader.row, reader.line, layout) catch refusal {
      report_line(RefusedLine { line: reader.line, refusal }, report)
      continue
    }

    batches.push(batch)
  }

  batches
}

// The cells of each row, with the header first and blank lines left out.
spec fn rows_in(text: Str) -> List<List<List<u8>>> {
  csv.table_of(csv.without_bom(text, true), ',')
}

// A claim can count the calls of this, as it can't those of a closure.
fn report_line<E>(refused: RefusedLine, report: fn(RefusedLine) fails E) fails E { report(refused) }

// A log's columns: which has each field, in the record's order, and which has the outcome.
data Layout { header: List<Text>, fields: List<Size>, outcome: Size }

fn layout_of<R: record of Setting>(header: [Text]) -> Layout {
  Layout {
    header,
    fields: fields_of<R>.map(field => position_of(field.name, header)),
    outcome: position_of(outcome_column, header),
  }
}

fn batch_from<R: Owned + record of Setting>(row: [Text], line: Size, layout: Layout) -> Batch<R> {
  check_not_joined(row, line, layout.header)

  Batch {
    roast: record_from<R>(at => row[layout.fields[at]]),
    passed: read_bool(outcome_column, row[layout.outcome].trim()),
  }
}

// Two ditto marks quote all that's between them, which includes a whole line's worth of commas. A
// real note of several lines seldom has that many. The row starts at `line`.
fn check_not_joined(row: [Text], line: Size, header: [Text]) fails Refusal {
  column = row.find_where(cell => cell.has('\n')) else return
  if row.sum(cell => cell.count(",")) >= header.size - 1 {
    last = line + row.sum(cell => cell.count("\n"))
    fail Refusal { field: header[column], reason: :joined_lines(line, last) }
  }
}

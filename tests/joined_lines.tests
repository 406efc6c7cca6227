// A ditto mark is a quote mark to CSV, so two of them join their lines into one row.

import csv
import roast_model { Batch, Refusal, RefusedLine, read_log, read_log_skipping }

data Roast { development: Duration, end: F64 } where 0s <= development <= 6m, 150.0 <= end <= 250.0

// These lines start at line 4.
fn log_with(lines: [Text]) -> Text {
  """
    development,end,note,passed
    100s,208,fine,yes
    70s,215,scorched,no
    {lines.join("\n")}
    101s,208,fine,yes
    """
}

fn batch(development: Duration, end: F64, passed: Bool) -> Batch<Roast> {
  Batch { roast: Roast { development, end }, passed }
}

fn expect_refused(lines: [Text], column: Str, last: Int) {
  log = log_with(lines)
  message = "line 4: {column}: runs over lines 4 to {last}, which a quote mark may have joined"
  expect read_log<Roast>(log) fails RefusedLine { line: 4, refusal } and refusal.field == column

  var reports = List<Text>()
  expect read_log_skipping<Roast>(log, refused => reports.push("{refused}"))
    == [batch(100s, 208.0, true), batch(70s, 215.0, false), batch(101s, 208.0, true)]
  expect reports == [message]
}

test "two ditto marks don't make one batch of two" {
  expect_refused([`72s,216,",no`, `104s,207,",yes`], "note", 5)
}

test "ditto marks in a field are refused as joined lines, and not as a bad value" {
  expect_refused([`72s,",flat,no`, "99s,209,fine,yes", `104s,",fine,yes`], "end", 6)
}

test "a note of several lines is read until it has as many commas as the header" {
  batches = read_log<Roast>(log_with([`72s,216,"flat, ashy,`, `thin",no`]))
  expect batches.size == 4 and batches[2] == batch(72s, 216.0, false)
  expect_refused([`72s,216,"flat, ashy,`, `thin, dry",no`], "note", 5)
}

test "a note of one line may have any number of commas" {
  batches = read_log<Roast>(log_with([`72s,216,"flat, ashy, thin, dry",no`]))
  expect batches.size == 4 and batches[2] == batch(72s, 216.0, false)
}

data Typed { passed: Bool, has_ditto: Bool, is_after_empty_line: Bool }

test "wherever ditto marks are, each line is kept with its own verdict or is reported" (
  typed: List<Typed>,
) {
  names: List<Text> = ["bag", "development", "end", "note", "passed", "taster"]
  (column, newline) = (each(0..names.size), each("\n", "\r\n"))
  var lines: List<Text> = [names.join(",")], logged = List<(Int, Batch<Roast>)>()
  var marked = List<Int>()
  for at, entry in typed {
    if entry.is_after_empty_line { lines.push("") }
    var cells: List<Text> = ["", "{at}ms", "208", "fine", "{entry.passed}", "Ana"]
    if entry.has_ditto {
      cells[column] = `"`
      marked.push(lines.size + 1)
    }

    lines.push(cells.join(","))
    logged.push((lines.size, batch(at * 1ms, 208.0, entry.passed)))
  }

  log = lines.join(newline)
  if marked.size % 2 == 1 {
    expect read_log_skipping<Roast>(log, _ => {}) fails csv.ParseError { kind: :unclosed_quote, .. }
    return
  }

  // Only the lines from one ditto mark to the next are given up.
  spans = List.filled_by(marked.size / 2, pair => (marked[2 * pair], marked[2 * pair + 1]))
  var reports = List<RefusedLine>()
  kept = read_log_skipping<Roast>(log, refused => reports.push(refused))
  expect reports.size == spans.size
  for at, (first, last) in spans {
    expect reports[at].line == first and reports[at].refusal.field == names[column]
    expect "{reports[at]}".contains("lines {first} to {last},")
  }

  others = logged.filter(((line, _)) => not spans.any(((first, last)) => first <= line <= last))
  expect kept == others.map(pair => pair.1)
}

test "a quote mark in the header doesn't swallow the first batch" {
  log = "development,end,passed,\"note\n72s,216,no,\"\n101s,208,yes,fine"
  expect read_log<Roast>(log) fails RefusedLine { line: 1, .. }

  var reports = List<Text>()
  expect read_log_skipping<Roast>(log, refused => reports.push("{refused}"))
    == [batch(101s, 208.0, true)]
  expect reports.size == 1 and reports[0].contains("lines 1 to 2,")
}

test "commas and line breaks count in every cell, and the first cell with a break is named" {
  log = "bag,development,end,note,passed,taster\n\"a,b,c\",72s,216,\"\nflat,\",no,\"Ana,\n\nBo,\""
  expect read_log<Roast>(log) fails RefusedLine { line: 2, refusal }
    and refusal == Refusal { field: "note", reason: :joined_lines(2, 5) }
}

test "a header's name may have commas or several lines, and only its separators count" {
  header = "development,end,\"note,\nif any\",passed"
  expect read_log<Roast>("{header}\n72s,216,\"a,b,\nc\",no") == [batch(72s, 216.0, false)]
  expect read_log<Roast>("{header}\n72s,216,\"a,b,\nc,d\",no") fails RefusedLine { line: 3, .. }
}

test "ditto marks in different columns still fail the whole log" {
  log = log_with([`72s,216,",no`, `104s,",fine,yes`])
  expect read_log_skipping<Roast>(log, _ => {}) fails csv.ParseError {
    line: 4,
    kind: :wrong_cell_count,
  }
}

test "joined lines pass for a note if one of them also lacks a cell" {
  log = "development,end,note,passed\n1:12,216,\"\n1:44,207,\",yes"
  expect read_log<Roast>(log) == [batch(72s, 216.0, true)]
}

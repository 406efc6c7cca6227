// A ditto mark is a quote mark to CSV, so two of them join their lines into one row.

import roast_model { Batch, RefusedLine, read_log, read_log_skipping }

data Roast { development: Duration, end: F64 } where 0s <= development <= 6m, 150.0 <= end <= 250.0

// These lines start at line 4.
fn log_with(lines: [Text]) -> Text {
  """
    development,end,note,passed
    100s,208,fine,yes
    70s,215,scorched,no
    {lines.join("\n")}
    101s,208,fine,yes
    """
}

fn batch(development: Duration, end: F64, passed: Bool) -> Batch<Roast> {
  Batch { roast: Roast { development, end }, passed }
}

fn expect_refused(lines: [Text], column: Str, last: Int) {
  log = log_with(lines)
  message = "line 4: {column}: runs over lines 4 to {last}, which a quote mark may have joined"
  expect read_log<Roast>(log) fails RefusedLine { line: 4, refusal } and refusal.field == column

  var reports = List<Text>()
  expect read_log_skipping<Roast>(log, refused => reports.push("{refused}"))
    == [batch(100s, 208.0, true), batch(70s, 215.0, false), batch(101s, 208.0, true)]
  expect reports == [message]
}

test "two ditto marks don't make one batch of two" {
  expect_refused([`72s,216,",no`, `104s,207,",yes`], "note", 5)
}

test "ditto marks in a field are refused as joined lines, and not as a bad value" {
  expect_refused([`72s,",flat,no`, "99s,209,fine,yes", `104s,",fine,yes`], "end", 6)
}

test "a note of several lines is read until it has as many commas as the header" {
  batches = read_log<Roast>(log_with([`72s,216,"flat, ashy,`, `thin",no`]))
  expect batches.size == 4 and batches[2] == batch(72s, 216.0, false)
  expect_refused([`72s,216,"flat, ashy,`, `thin, dry",no`], "note", 5)
}

test "a note of one line may have any number of commas" {
  batches = read_log<Roast>(log_with([`72s,216,"flat, ashy, thin, dry",no`]))
  expect batches.size == 4 and batches[2] == batch(72s, 216.0, false)
}

import csv
import roast_model { Batch, Refusal, RefusedLine, read_log, read_log_skipping }
import ./sample { Charge, Origin }
import ./tasting { Timed }

data Roast { charge: Charge, origin: Origin }

const glitchy = """
  charge,origin,passed
  200,kenya,yes
  912,kenya,yes

  190,brazil,no
  195,brazil,
  """

test "columns are found by name, and others are ignored" {
  log =
    "\u{feff}passed, origin ,note,charge\r\n yes,Kenya,\"thin, sour\", 201.5\r\nno,brazil,,150\r\n"
  expect read_log<Roast>(log) == [
    Batch { roast: Roast { charge: 201.5, origin: :kenya }, passed: true },
    Batch { roast: Roast { charge: 150.0, origin: :brazil }, passed: false },
  ]
}

test "columns that aren't fields may share a name, have none, or resemble a field" {
  log =
    "note,charge_target,charge,note,,origin, note ,,passed_by,passed\na,160,200,b,,kenya,c,,no,yes"
  expect read_log<Roast>(log)
    == [Batch { roast: Roast { charge: 200.0, origin: :kenya }, passed: true }]
}

test "a sensor glitch is refused with its line and its field" {
  expect read_log<Roast>(glitchy) fails RefusedLine {
    line: 3,
    refusal: Refusal { field: "charge", reason: :out_of_bounds(..) },
  }
}

test "each skipped line is reported" {
  var reports = List<Text>()
  batches = read_log_skipping<Roast>(glitchy, refused => reports.push("{refused}"))
  expect batches.map(batch => F64(batch.roast.charge)) == [200.0, 190.0]
  expect reports
    == ["line 3: charge: 912 is outside its bounds, 150 to 250", "line 6: passed: has no value"]
}

test "every line is either kept as it was or reported" (rows: List<(u8, Origin, Bool)>) {
  var log = "charge,origin,passed\n", kept = List<Batch<Roast>>(), bad_lines = List<Int>()
  for at, (charge, origin, passed) in rows {
    log.add("{charge},{origin},{passed}\n")
    if 150 <= charge <= 250 {
      kept.push(Batch { roast: Roast { charge: F64(charge), origin }, passed })
    } else {
      bad_lines.push(at + 2)
    }
  }

  var reported = List<Int>()
  expect read_log_skipping<Roast>(log, refused => reported.push(refused.line)) == kept
  expect reported == bad_lines
}

test "a header that lacks a column fails the whole log" {
  (log, name) =
    each(("charge,passed\n200,yes", "origin"), ("origin,charge", "passed"), ("", "charge"))
  expect read_log_skipping<Roast>(log, _ => {}) fails RefusedLine { line: 1, refusal }
    and refusal == Refusal { field: name, reason: :missing }
}

test "a header that repeats a field or the outcome fails the whole log" {
  name = each("charge", "origin", "passed")
  log = "\ncharge,origin,passed, {name}\n200,kenya,yes,200"
  expect read_log_skipping<Roast>(log, _ => {}) fails RefusedLine { line: 2, refusal }
    and refusal == Refusal { field: name, reason: :repeated }
}

test "a line that's too short fails the whole log, even if it has every field" {
  log = "charge,origin,passed,note\n200,kenya,yes,\n{each("200,kenya,yes", "200")}\n"
  expect read_log_skipping<Roast>(log, _ => {}) fails csv.ParseError {
    line: 3,
    kind: :wrong_cell_count,
  }
}

test "an unclosed quote fails the whole log, and doesn't hide the lines after it" {
  log = "charge,origin,passed,note\n200,kenya,yes,\"thin\n190,brazil,no,sour\n"
  expect read_log_skipping<Roast>(log, _ => {}) fails csv.ParseError { kind: :unclosed_quote, .. }
}

test "text that isn't CSV fails the whole log" {
  log = "charge,origin,passed\n200,5,kenya,yes\n"
  expect read_log_skipping<Roast>(log, _ => {}) fails csv.ParseError {
    line: 2,
    kind: :wrong_cell_count,
  }
}

test "no text makes the reader panic" (text: Text) {
  _ = read_log_skipping<Roast>("charge,origin,passed\n{text}", _ => {}) catch csv.ParseError(_) {
    return
  }
}

data Cooled { charge: Charge, end: Charge }

test "each cell goes to its own field, in any order of columns" (cooled: Cooled, passed: Bool) {
  var columns: List<(Text, Text)> = [
    ("charge", "{cooled.charge}"),
    ("end", "{cooled.end}"),
    ("passed", "{passed}"),
    ("note", "1"),
  ]
  columns.swap(0, each(0..4))
  columns.swap(1, each(1..4))
  columns.swap(2, each(2..4))

  log = "{columns.map(column => column.0).join(",")}\n{columns.map(column => column.1).join(",")}"
  expect read_log<Cooled>(log) == [Batch { roast: cooled, passed }]
}

test "a line is reported by its number in the file, even if it's empty or follows a long note" {
  log =
    "charge,origin,passed,note\n200,kenya,yes,\"thin,\nsour\"\n,,,\n200,kenya,maybe,\n912,mars,,"
  var reports = List<Text>()
  expect read_log_skipping<Roast>(log, refused => reports.push("{refused}")).size == 1
  expect reports == [
    "line 4: charge: has no value",
    `line 5: passed: "maybe" isn't yes or no`,
    "line 6: charge: 912 is outside its bounds, 150 to 250",
  ]
}

test "a line with only a space fails the whole log" {
  log = "charge,origin,passed\n200,kenya,yes\n \n190,brazil,no\n"
  expect read_log_skipping<Roast>(log, _ => {}) fails csv.ParseError {
    line: 3,
    kind: :wrong_cell_count,
  }
}

test "a log that's cut short in its last cell is read as a shorter value" {
  expect read_log<Timed>("passed,development\nno,1m10s\nyes,1m") == [
    Batch { roast: Timed { development: 70s }, passed: false },
    Batch { roast: Timed { development: 60s }, passed: true },
  ]
}

fn charge() -> Field {
  Field { name: "charge", kind: :number(Bounds { low: 150.0, high: 250.0 }) }
}

fn process() -> Field {
  Field { name: "process", kind: :choice(["washed", "natural", "honey"]) }
}

test "a number is scaled by its bounds" {
  expect charge().encode(:number(150.0)) == [0.0]
  expect charge().encode(:number(175.0)) == [0.25]
  expect charge().encode(:number(250.0)) == [1.0]
  expect Bounds { low: -30.0, high: 10.0 }.scale(0.0) == 0.75
}

test "a choice has a column for each option" {
  expect process().column_names() == ["process=washed", "process=natural", "process=honey"]
  expect process().encode(:option(0)) == [1.0, 0.0, 0.0]
  expect process().encode(:option(2)) == [0.0, 0.0, 1.0]
}

test "a record's fields are encoded in order" {
  columns = encode([process(), charge()], [:option(1), :number(200.0)])
  expect columns == [[0.0, 1.0, 0.0], [0.5]]
}

test "a field allows only its own values" {
  beyond = each(F64(150.0).nextafter(0.0), F64(250.0).nextafter(300.0), F64.nan(), F64.infinity())
  expect not charge().allows(:number(beyond)) and not charge().allows(:option(0))
  expect not process().allows(:option(each(-1, 3))) and not process().allows(:number(1.0))
}

test "scaling keeps numbers in order, whatever the bounds" (bounds: Bounds, a: F64, b: F64) {
  if bounds.has(a) and bounds.has(b) and a <= b {
    expect 0.0 <= bounds.scale(a) <= bounds.scale(b) <= 1.0
  }
}

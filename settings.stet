// The types that a roast's field can have, and how each is read from a cell.

part of roast_model

import time
import type_parts { Nothing, Unmet }
import ./clock_form
import ./encoding { Field, Value }
import ./limits { Limit }
import ./refusals { check_bounds }
import ./units { duration_unit, no_unit }

// A type that a roast's field can have. A program's types meet this without saying so.
pub trait Setting: Owned + Copy reads, builds {
  internal declared() -> Declared
  internal value(self) -> Value

  internal read(field: Field, cell: Str) -> Self fails Refusal
    claim if succeeds and result.value() is :number(number) {
      Self.number_in(cell) == number and is_within(number, field)
    }
    claim if fails Refusal(refusal) {
      refusal.field == field.name
        and if is_within(Self.number_in(cell), field) { refusal.reason is :breaks_rule(_) }
    }

  // Decides in the type's own terms, for a value whose float is the same as the limit's.
  internal is_past(self, limit: Limit) -> Bool

  // The number that a cell spells, whatever the bounds are. It's none for a choice.
  internal spec number_in(cell: Str) -> F64?

  else "A field has to be an Int, an F64, a Decimal or a Duration with bounds, a Bool, or a variant whose cases hold nothing."
}

spec fn is_within(given: F64?, field: Field) -> Bool {
  given is some(number) and field.kind is :number(bounds) and bounds.low <= number <= bounds.high
}

Int is Setting {
  fn declared() -> Declared { :number([], no_unit) }
  fn value(self) -> Value { :number(F64(self)) }
  spec fn number_in(cell: Str) -> F64? { cell.to_int().map(whole => F64(whole)) }

  fn is_past(self, limit: Limit) -> Bool {
    limit.words.to_int() is some(end) and limit.leaves_out(self, end)
  }

  fn read(field: Field, cell: Str) -> Int {
    whole = cell.to_int() else fail unreadable(field.name, cell, "a whole number")
    check_bounds(field, F64(whole))
    whole
  }
}

F64 is Setting {
  fn declared() -> Declared { :number([], no_unit) }
  fn value(self) -> Value { :number(self) }
  spec fn number_in(cell: Str) -> F64? { cell.to_float() }
  fn is_past(self, limit: Limit) -> Bool { limit.is_open }

  fn read(field: Field, cell: Str) -> F64 {
    number = cell.to_float() else fail unreadable(field.name, cell, "a number")
    check_bounds(field, number)
    number
  }
}

Duration is Setting {
  fn declared() -> Declared { :number([], duration_unit) }
  fn value(self) -> Value { :number(@float_seconds()) }
  spec fn number_in(cell: Str) -> F64? { duration_in(cell)?.float_seconds() }

  fn is_past(self, limit: Limit) -> Bool {
    time.parse_duration(limit.words) is some(end) and limit.leaves_out(self, end)
  }

  fn read(field: Field, cell: Str) -> Duration {
    duration =
      duration_in(cell) else fail unreadable(field.name, cell, "a duration, such as 9:30 or 9m30s")
    check_bounds(field, duration.float_seconds())
    duration
  }
}

fn duration_in(cell: Str) -> Duration? {
  if cell.has(':') { clock_form.parse(cell) } else { time.parse_duration(cell) }
}

every Decimal is Setting {
  fn declared() -> Declared { :number([], no_unit) }
  fn value(self) -> Value { :number(nearest_float(self)) }
  spec fn number_in(cell: Str) -> F64? { Self.read(cell).map(nearest_float) }

  fn is_past(self, limit: Limit) -> Bool {
    Self.read(limit.words) is some(end) and limit.leaves_out(@units, end.units)
  }

  fn read(field: Field, cell: Str) -> Self {
    decimal = Self.read(cell) else fail unreadable(
      field.name,
      cell,
      "a number with at most {Self.places.with_noun("decimal place", "decimal places")}",
    )

    check_bounds(field, nearest_float(decimal))
    decimal
  }
}

// This rounds just as the text of a bound does, so a value that's on a bound stays on it.
fn nearest_float<D: Decimal>(decimal: D) -> F64 { F64.from_decimal(decimal.units, -D.places) }

Bool is Setting {
  fn declared() -> Declared { :choice(["false", "true"]) }
  fn is_past(self, _limit: Limit) -> Bool { false }
  spec fn number_in(cell: Str) -> F64? { none }

  fn value(self) -> Value {
    :option(if self { 1 } else { 0 })
  }

  fn read(field: Field, cell: Str) -> Bool { read_bool(field.name, cell) }
}

fn read_bool(name: Str, cell: Str) -> Bool {
  match cell.lower_ascii() {
    "yes" | "true" | "1" => true
    "no" | "false" | "0" => false
    else => fail unreadable(name, cell, "yes or no")
  }
}

every variant of Nothing is Setting {
  const options: List<Text> = case_names()

  fn case_names() -> List<Text> {
    var names = List<Text>()
    for case in Self { names.push(case.name) }
    names
  }

  fn only_option_like(cell: Str) -> Size? {
    if options.count(option => option.equals_no_case_ascii(cell)) > 1 { return none }
    options.find_where(option => option.equals_no_case_ascii(cell))
  }

  fn declared() -> Declared { :choice(options) }
  fn is_past(self, _limit: Limit) -> Bool { false }
  spec fn number_in(cell: Str) -> F64? { none }

  fn value(self) -> Value {
    match self {
      for case(_) => :option(case.index)
    }
  }

  fn read(field: Field, cell: Str) -> Self {
    // An exact match comes first, since two options may differ only in their capitals.
    chosen = options.find_where(option => option == cell)
      else only_option_like(cell)
      else fail unreadable(field.name, cell, "one of {options.join(", ")}")

    match chosen {
      for case in Self => case { for _ => never }
      else => panic("each option is a case")
    }
  }
}

every wrapper of Setting is Setting {
  fn declared() -> Declared {
    for part<F> in Self { return F.declared().narrowed(Self.facts.rules, "it", ["it"]) }
    panic("a wrapper has one part")
  }

  fn value(self) -> Value {
    for part<F> in Self { return self[part].value() }
    panic("a wrapper has one part")
  }

  fn is_past(self, limit: Limit) -> Bool {
    for part<F> in Self { return self[part].is_past(limit) }
    panic("a wrapper has one part")
  }

  spec fn number_in(cell: Str) -> F64? {
    for part<F> in Self { return F.number_in(cell) }
    none
  }

  fn read(field: Field, cell: Str) -> Self {
    (Self { for _part<F> => F.read(field, cell) }) catch Unmet(unmet) {
      fail broken(field.name, Self.facts.rules[unmet.rule])
    }
  }
}

fn unreadable(name: Str, cell: Str, expected: Str) -> Refusal {
  Refusal {
    field: name,
    reason: if cell.is_empty() { :missing } else { :unreadable(cell, expected) },
  }
}

// Finds the bounds and the choices that a program's own record declares.

part of roast_model

import time
import type_parts { Each, Nothing, Range, Refused, Rule, Unmet }
import ./clock_form
import ./conditions
import ./encoding { Field, Limit, Value }

// A type that a roast's field can have. A program's types meet this without saying so.
pub trait Setting: Owned + Copy reads, builds {
  internal declared() -> Declared
  internal value(self) -> Value

  internal read(field: Field, cell: Str) -> Self fails Refusal
    claim if succeeds and result.value() is :number(number) {
      Self.number_in(cell) == number and is_within(number, field)
    }
    claim if fails Refusal(refusal) {
      refusal.field == field.name
        and if is_within(Self.number_in(cell), field) { refusal.reason is :breaks_rule(_) }
    }

  // Decides in the type's own terms, for a value whose float is the same as the limit's.
  internal is_past(self, limit: Limit) -> Bool

  // The number that a cell spells, whatever the bounds are. It's none for a choice.
  internal spec number_in(cell: Str) -> F64?

  else "A field has to be an Int, an F64, a Decimal or a Duration with bounds, a Bool, or a variant whose cases hold nothing."
}

spec fn is_within(given: F64?, field: Field) -> Bool {
  given is some(number) and field.kind is :number(bounds) and bounds.low <= number <= bounds.high
}

// What a field's type says about it. A number has the rules that may bound it, which all apply.
type Declared = number(rules: List<Rule>, unit: Text) | choice(options: List<Text>)

Int is Setting {
  fn declared() -> Declared { :number([], "") }
  fn value(self) -> Value { :number(F64(self)) }
  spec fn number_in(cell: Str) -> F64? { cell.to_int().map(whole => F64(whole)) }

  fn is_past(self, limit: Limit) -> Bool {
    limit.words.to_int() is some(end) and limit.leaves_out(self, end)
  }

  fn read(field: Field, cell: Str) -> Int {
    whole = cell.to_int() else fail unreadable(field.name, cell, "a whole number")
    field.check(F64(whole))
    whole
  }
}

F64 is Setting {
  fn declared() -> Declared { :number([], "") }
  fn value(self) -> Value { :number(self) }
  spec fn number_in(cell: Str) -> F64? { cell.to_float() }
  fn is_past(self, limit: Limit) -> Bool { limit.is_open }

  fn read(field: Field, cell: Str) -> F64 {
    number = cell.to_float() else fail unreadable(field.name, cell, "a number")
    field.check(number)
    number
  }
}

Duration is Setting {
  fn declared() -> Declared { :number([], "s") }
  fn value(self) -> Value { :number(@float_seconds()) }
  spec fn number_in(cell: Str) -> F64? { duration_in(cell)?.float_seconds() }

  fn is_past(self, limit: Limit) -> Bool {
    time.parse_duration(limit.words) is some(end) and limit.leaves_out(self, end)
  }

  fn read(field: Field, cell: Str) -> Duration {
    duration =
      duration_in(cell) else fail unreadable(field.name, cell, "a duration, such as 9:30 or 9m30s")
    field.check(duration.float_seconds())
    duration
  }
}

fn duration_in(cell: Str) -> Duration? {
  if cell.has(':') { clock_form.parse(cell) } else { time.parse_duration(cell) }
}

every Decimal is Setting {
  fn declared() -> Declared { :number([], "") }
  fn value(self) -> Value { :number(nearest_float(self)) }
  spec fn number_in(cell: Str) -> F64? { Self.read(cell).map(nearest_float) }

  fn is_past(self, limit: Limit) -> Bool {
    Self.read(limit.words) is some(end) and limit.leaves_out(@units, end.units)
  }

  fn read(field: Field, cell: Str) -> Self {
    decimal = Self.read(cell) else fail unreadable(
      field.name,
      cell,
      "a number with at most {Self.places.with_noun("decimal place", "decimal places")}",
    )

    field.check(nearest_float(decimal))
    decimal
  }
}

// This rounds just as the text of a bound does, so a value that's on a bound stays on it.
fn nearest_float<D: Decimal>(decimal: D) -> F64 { F64.from_decimal(decimal.units, -D.places) }

Bool is Setting {
  fn declared() -> Declared { :choice(["false", "true"]) }
  fn is_past(self, _limit: Limit) -> Bool { false }
  spec fn number_in(cell: Str) -> F64? { none }

  fn value(self) -> Value {
    :option(if self { 1 } else { 0 })
  }

  fn read(field: Field, cell: Str) -> Bool { read_bool(field.name, cell) }
}

fn read_bool(name: Str, cell: Str) -> Bool {
  match cell.lower_ascii() {
    "yes" | "true" | "1" => true
    "no" | "false" | "0" => false
    else => fail unreadable(name, cell, "yes or no")
  }
}

every variant of Nothing is Setting {
  const options: List<Text> = case_names()

  fn case_names() -> List<Text> {
    var names = List<Text>()
    for case in Self { names.push(case.name) }
    names
  }

  fn only_option_like(cell: Str) -> Size? {
    if options.count(option => option.equals_no_case_ascii(cell)) > 1 { return none }
    options.find_where(option => option.equals_no_case_ascii(cell))
  }

  fn declared() -> Declared { :choice(options) }
  fn is_past(self, _limit: Limit) -> Bool { false }
  spec fn number_in(cell: Str) -> F64? { none }

  fn value(self) -> Value {
    match self {
      for case(_) => :option(case.index)
    }
  }

  fn read(field: Field, cell: Str) -> Self {
    // An exact match comes first, since two options may differ only in their capitals.
    chosen = options.find_where(option => option == cell)
      else only_option_like(cell)
      else fail unreadable(field.name, cell, "one of {options.join(", ")}")

    match chosen {
      for case in Self => case { for _ => never }
      else => panic("each option is a case")
    }
  }
}

every wrapper of Setting is Setting {
  fn declared() -> Declared {
    for part<F> in Self { return F.declared().narrowed(Self.facts.rules, "it", ["it"]) }
    panic("a wrapper has one part")
  }

  fn value(self) -> Value {
    for part<F> in Self { return self[part].value() }
    panic("a wrapper has one part")
  }

  fn is_past(self, limit: Limit) -> Bool {
    for part<F> in Self { return self[part].is_past(limit) }
    panic("a wrapper has one part")
  }

  spec fn number_in(cell: Str) -> F64? {
    for part<F> in Self { return F.number_in(cell) }
    none
  }

  fn read(field: Field, cell: Str) -> Self {
    (Self { for _part<F> => F.read(field, cell) }) catch Unmet(unmet) {
      fail broken(field.name, Self.facts.rules[unmet.rule])
    }
  }
}

fn unreadable(name: Str, cell: Str, expected: Str) -> Refusal {
  Refusal {
    field: name,
    reason: if cell.is_empty() { :missing } else { :unreadable(cell, expected) },
  }
}

fn broken(name: Str, rule: Rule) -> Refusal {
  Refusal { field: name, reason: :breaks_rule(wording_of(rule)) }
}

fn wording_of(rule: Rule) -> Text { rule.message else rule.source }

// Adds the rules that may bound `part`. It's one of `parts`, which are the names that they can use.
fn Declared.narrowed(take self, rules: [Rule], part: Str, parts: [Text]) -> Declared {
  :number(earlier, unit) = self else return self
  more = rules.filter(rule => match rule.range {
    some(range) => range.part == part or range.part.is_empty()
    none => conditions.bounded_fields(rule.source, parts).has(part)
  })

  :number(earlier + more, unit)
}

// As this is a constant, a record that can't be encoded stops its program's build.
const fields_of<R: record of Setting>: List<Field> = describe<R>()

fn describe<R: record of Setting>() -> List<Field> {
  names = field_names<R>()

  var fields = List<Field>()
  for part<F> in R {
    field = field_from(part.name, F.declared().narrowed(R.facts.rules, part.name, names)) catch e {
      fail Refused { message: e.message, at: part.place }
    }

    fields.push(field)
  }

  fields
}

fn field_names<R: record of Setting>() -> List<Text> {
  var names = List<Text>()
  for part in R { names.push(part.name) }
  names
}

// For each of R's rules, the name that it's refused under: its field's, or if it's about several,
// the record's.
const subjects_of<R: record of Setting>: List<Text> = R.facts.rules.map(rule => {
  conditions.only_field(rule.source, field_names<R>()) else R.facts.name
})

fn field_from(name: Str, declared: Declared) -> Field {
  if name.is_empty() {
    fail Refused { message: "A roast's fields need names, so it can't be a tuple." }
  }

  // A model that was given the outcome would learn to copy it, and nothing else.
  if name == outcome_column {
    fail Refused {
      message: "`{name}` is what's predicted, so it belongs in the Batch and not in its roast.",
    }
  }

  match declared {
    :choice(options) => Field { name, kind: :choice(options) }
    :number(rules, unit) => {
      limits = rules.flat_map(rule => limits_of(range_of(name, rule), wording_of(rule)))
      Field { name, kind: :number(tightest_bounds(name, limits, unit)), limits }
    }
  }
}

// If such a rule were passed over, the number would be scaled by wider bounds than it really has.
fn range_of(name: Str, rule: Rule) -> Range {
  rule.range else fail Refused {
    message: "`{name}` may be bounded by `{rule.source}`, but that isn't a plain range. Give each range a condition of its own, with its ends written out, as in `where 0 <= fan <= 9, 0s <= crack <= 570s`.",
  }
}

// An open end, as in `0.0 < it`, scales as a closed one does. The type itself refuses a value on
// it.
fn tightest_bounds(name: Str, limits: [Limit], unit: Str) -> Bounds {
  low = limits.filter(limit => limit.is_lower).map(limit => limit.number).max()
  high = limits.filter(limit => not limit.is_lower).map(limit => limit.number).min()
  (some(lowest), some(highest)) = (low, high) else fail Refused {
    message: "`{name}` needs a lower and an upper bound to be scaled by, as in `where 0 <= it <= 9`.",
  }

  if not (lowest < highest and (highest - lowest).is_finite()) {
    fail Refused { message: "`{name}` can't be scaled: its bounds are equal or too far apart." }
  }

  Bounds { low: lowest, high: highest, unit }
}

fn limits_of(range: Range, rule: Str) -> List<Limit> {
  var limits = List<Limit>()
  for (given, is_lower) in [(range.low, true), (range.high, false)] {
    end = given else continue
    words = end.words.replace("_", "")
    limits.push(Limit {
      number: number_in_bound(words),
      words,
      is_lower,
      is_open: end.is_open,
      rule,
    })
  }

  limits
}

// A duration is counted in seconds, as its values are.
fn number_in_bound(words: Str) -> F64 {
  words.to_float()
    else time.parse_duration(words)?.float_seconds()
    else panic("a bound is a number or a duration")
}

fn values_of<R: record of Setting>(roast: R) -> List<Value> {
  var values = List<Value>()
  for part<F> in R { values.push(roast[part].value()) }
  values
}

// A value whose float is within its bounds may still be on an open end, or just past one.
fn refusal_at_limit<F: Setting>(field: Field, setting: F) -> Refusal? {
  :number(number) = setting.value() else return none
  limit = try field.limits.first_where(limit => limit.number == number and setting.is_past(limit))
  Refusal { field: field.name, reason: :breaks_rule(limit.rule) }
}

// `cell_of` is asked for each field's text, by the field's position in the record.
fn record_from<R: Owned + record of Setting>(cell_of: fn(Size) -> Text fails Refusal) -> R {
  // The record itself decides whether a value at a limit is refused, since the words of a named
  // constant may be rounded. But it only does that last, so this is kept to name the right field.
  var at_limit: Refusal? = none

  (R {
    for part<F> => {
      field = fields_of<R>[part.index]
      setting = F.read(field, cell_of(part.index).trim())
      if at_limit is none { at_limit = refusal_at_limit(field, setting) }
      setting
    }
  }) catch e {
    fail at_limit else match e {
      Refusal(refusal) => refusal
      Unmet(unmet) => broken(subjects_of<R>[unmet.rule], R.facts.rules[unmet.rule])
    }
  }
}

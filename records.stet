// Finds the bounds and the choices that a program's own record declares.

part of roast_model

import time
import type_parts { End, Nothing, Range, Refused, Rule }
import ./encoding { Bounds, Field, Value }

// A type that a roast's field can have. A program's types meet this without saying so.
pub trait Setting reads {
  internal declared() -> Declared
  internal value(self) -> Value

  else "A field has to be an Int, an F64, a Decimal or a Duration with bounds, a Bool, or a variant whose cases hold nothing."
}

// What a field's type says about it. A number may have several ranges, which all apply.
type Declared = number(ranges: List<Range>) | choice(options: List<Text>)

Int is Setting {
  fn declared() -> Declared { :number([]) }
  fn value(self) -> Value { :number(F64(self)) }
}

F64 is Setting {
  fn declared() -> Declared { :number([]) }
  fn value(self) -> Value { :number(self) }
}

Duration is Setting {
  fn declared() -> Declared { :number([]) }
  fn value(self) -> Value { :number(@float_seconds()) }
}

every Decimal is Setting {
  fn declared() -> Declared { :number([]) }

  // This rounds just as the text of a bound does, so a value that's on a bound stays on it.
  fn value(self) -> Value { :number(F64.from_decimal(@units, -Self.places)) }
}

Bool is Setting {
  fn declared() -> Declared { :choice(["false", "true"]) }
  fn value(self) -> Value {
    :option(if self { 1 } else { 0 })
  }
}

every variant of Nothing is Setting {
  fn declared() -> Declared {
    var options = List<Text>()
    for case in Self { options.push(case.name) }
    :choice(options)
  }

  fn value(self) -> Value {
    match self {
      for case(_) => :option(case.index)
    }
  }
}

every wrapper of Setting is Setting {
  fn declared() -> Declared {
    for part<F> in Self { return F.declared().narrowed(Self.facts.rules, "") }
    panic("a wrapper has one part")
  }

  fn value(self) -> Value {
    for part<F> in Self { return self[part].value() }
    panic("a wrapper has one part")
  }
}

// Adds the ranges that these rules give to `part`, which is a field's name, or "" for `it`.
fn Declared.narrowed(take self, rules: [Rule], part: Str) -> Declared {
  :number(ranges) = self else return self
  :number(ranges + rules.filter_map(rule => rule.range).filter(range => range.part == part))
}

// As this is a constant, a record that can't be encoded stops its program's build.
const fields_of<R: record of Setting>: List<Field> = describe<R>()

fn describe<R: record of Setting>() -> List<Field> {
  var fields = List<Field>()
  for part<F> in R {
    field = field_from(part.name, F.declared().narrowed(R.facts.rules, part.name)) catch e {
      fail Refused { message: e.message, at: part.place }
    }

    fields.push(field)
  }

  fields
}

fn field_from(name: Str, declared: Declared) -> Field {
  if name.is_empty() {
    fail Refused { message: "A roast's fields need names, so it can't be a tuple." }
  }

  match declared {
    :choice(options) => Field { name, kind: :choice(options) }
    :number(ranges) => Field { name, kind: :number(tightest_bounds(name, ranges)) }
  }
}

// An open end, as in `0.0 < it`, scales as a closed one does.
fn tightest_bounds(name: Str, ranges: [Range]) -> Bounds {
  low = ranges.filter_map(range => range.low).map(number_at).max()
  high = ranges.filter_map(range => range.high).map(number_at).min()
  (some(lowest), some(highest)) = (low, high) else fail Refused {
    message: "`{name}` needs a lower and an upper bound to be scaled by, as in `where 0 <= it <= 9`.",
  }

  if not (lowest < highest and (highest - lowest).is_finite()) {
    fail Refused { message: "`{name}` can't be scaled: its bounds are equal or too far apart." }
  }

  Bounds { low: lowest, high: highest }
}

// A duration is counted in seconds, as its values are.
fn number_at(end: End) -> F64 {
  words = end.words.replace("_", "")
  words.to_float()
    else time.parse_duration(words)?.float_seconds()
    else panic("a bound is a number or a duration")
}

fn values_of<R: record of Setting>(roast: R) -> List<Value> {
  var values = List<Value>()
  for part<F> in R { values.push(roast[part].value()) }
  values
}

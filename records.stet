// Finds the bounds and the choices that a program's own record declares.

part of roast_model

import time
import type_parts { Range, Refused, Rule }
import ./conditions
import ./encoding { Field }
import ./limits { Limit }

// What a field's type says about it. A number has the rules that may bound it, which all apply.
type Declared = number(rules: List<Rule>, unit: Text) | choice(options: List<Text>)

// Adds the rules that may bound `part`. It's one of `parts`, which are the names that they can use.
fn Declared.narrowed(take self, rules: [Rule], part: Str, parts: [Text]) -> Declared {
  :number(earlier, unit) = self else return self
  more = rules.filter(rule => match rule.range {
    some(range) => range.part == part or range.part.is_empty()
    none => conditions.bounded_fields(rule.source, parts).has(part)
  })

  :number(earlier + more, unit)
}

// As this is a constant, a record that can't be encoded stops its program's build.
const fields_of<R: record of Setting>: List<Field> = describe<R>()

fn describe<R: record of Setting>() -> List<Field> {
  names = field_names<R>()

  var fields = List<Field>()
  for part<F> in R {
    field = field_from(part.name, F.declared().narrowed(R.facts.rules, part.name, names)) catch e {
      fail Refused { message: e.message, at: part.place }
    }

    fields.push(field)
  }

  fields
}

fn field_names<R: record of Setting>() -> List<Text> {
  var names = List<Text>()
  for part in R { names.push(part.name) }
  names
}

fn field_from(name: Str, declared: Declared) -> Field {
  if name.is_empty() {
    fail Refused { message: "A roast's fields need names, so it can't be a tuple." }
  }

  // A model that was given the outcome would learn to copy it, and nothing else.
  if name == outcome_column {
    fail Refused {
      message: "`{name}` is what's predicted, so it belongs in the Batch and not in its roast.",
    }
  }

  match declared {
    :choice(options) => Field { name, kind: :choice(options) }
    :number(rules, unit) => {
      limits = rules.flat_map(rule => limits_of(range_of(name, rule), wording_of(rule)))
      Field { name, kind: :number(tightest_bounds(name, limits, unit)), limits }
    }
  }
}

// If such a rule were passed over, the number would be scaled by wider bounds than it really has.
fn range_of(name: Str, rule: Rule) -> Range {
  rule.range else fail Refused {
    message: "`{name}` may be bounded by `{rule.source}`, but that isn't a plain range. Give each range a condition of its own, with its ends written out, as in `where 0 <= fan <= 9, 0s <= crack <= 570s`.",
  }
}

// An open end, as in `0.0 < it`, scales as a closed one does. The type itself refuses a value on
// it.
fn tightest_bounds(name: Str, limits: [Limit], unit: Str) -> Bounds {
  low = limits.filter(limit => limit.is_lower).map(limit => limit.number).max()
  high = limits.filter(limit => not limit.is_lower).map(limit => limit.number).min()
  (some(lowest), some(highest)) = (low, high) else fail Refused {
    message: "`{name}` needs a lower and an upper bound to be scaled by, as in `where 0 <= it <= 9`.",
  }

  if not (lowest < highest and (highest - lowest).is_finite()) {
    fail Refused { message: "`{name}` can't be scaled: its bounds are equal or too far apart." }
  }

  Bounds { low: lowest, high: highest, unit }
}

fn limits_of(range: Range, rule: Str) -> List<Limit> {
  var limits = List<Limit>()
  for (given, is_lower) in [(range.low, true), (range.high, false)] {
    end = given else continue
    words = end.words.replace("_", "")
    limits.push(Limit {
      number: number_in_bound(words),
      words,
      is_lower,
      is_open: end.is_open,
      rule,
    })
  }

  limits
}

// A duration is counted in seconds, as its values are.
fn number_in_bound(words: Str) -> F64 {
  words.to_float()
    else time.parse_duration(words)?.float_seconds()
    else panic("a bound is a number or a duration")
}

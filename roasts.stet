// Builds a roast from its cells, and takes one apart into its values.

part of roast_model

import type_parts { Unmet }
import ./encoding { Value }

// `cell_of` is asked for each field's text, by the field's position in the record.
fn record_from<R: Owned + record of Setting>(cell_of: fn(Size) -> Text fails Refusal) -> R {
  // The record itself decides whether a value at a limit is refused, since the words of a named
  // constant may be rounded. But it only does that last, so this is kept to name the right field.
  var at_limit: Refusal? = none

  (R {
    for part<F> => {
      field = fields_of<R>[part.index]
      setting = F.read(field, cell_of(part.index).trim())
      if at_limit is none { at_limit = refusal_at_limit(field, setting) }
      setting
    }
  }) catch e {
    fail at_limit else match e {
      Refusal(refusal) => refusal
      Unmet(unmet) => rule_refusals<R>[unmet.rule]
    }
  }
}

fn values_of<R: record of Setting>(roast: R) -> List<Value> {
  var values = List<Value>()
  values.reserve(fields_of<R>.size)
  for part<F> in R { values.push(roast[part].value()) }
  values
}

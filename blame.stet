// Chooses which field to name when a roast breaks a rule.

part of roast_model

import type_parts { Rule }
import ./conditions
import ./encoding { Field }

// A value whose float is within its bounds may still be on an open end, or just past one.
fn refusal_at_limit<F: Setting>(field: Field, setting: F) -> Refusal? {
  :number(number) = setting.value() else return none
  limit = try field.limits.first_where(limit => limit.number == number and setting.is_past(limit))
  Refusal { field: field.name, reason: :breaks_rule(limit.rule) }
}

// The refusal for each of R's rules. It names the rule's field, or if it's about several, the
// record.
const rule_refusals<R: record of Setting>: List<Refusal> = R.facts.rules.map(rule => {
  broken(conditions.only_field(rule.source, field_names<R>()) else R.facts.name, rule)
})

fn broken(name: Str, rule: Rule) -> Refusal {
  Refusal { field: name, reason: :breaks_rule(wording_of(rule)) }
}

fn wording_of(rule: Rule) -> Text { rule.message else rule.source }

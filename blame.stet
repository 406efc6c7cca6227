// Chooses which field to name when a roast breaks a rule.

part of roast_model

import type_parts { Rule }
import ./conditions
import ./encoding { Field }

// A value whose float is within its bounds may still be on an open end, or just past one.
fn refusal_at_limit<F: Setting>(field: Field, setting: F) -> Refusal? {
  :number(number) = setting.value() else return none
  limit = try field.limits.first_where(limit => limit.number == number and setting.is_past(limit))
  Refusal { field: field.name, reason: :breaks_rule(limit.rule) }
}

// `at` is the broken rule's position among R's.
fn refusal_for_rule<R: record of Setting>(at: Int) -> Refusal {
  broken(subjects_of<R>[at], R.facts.rules[at])
}

// For each of R's rules, the name that it's refused under: its field's, or if it's about several,
// the record's.
const subjects_of<R: record of Setting>: List<Text> = R.facts.rules.map(rule => {
  conditions.only_field(rule.source, field_names<R>()) else R.facts.name
})

fn broken(name: Str, rule: Rule) -> Refusal {
  Refusal { field: name, reason: :breaks_rule(wording_of(rule)) }
}

fn wording_of(rule: Rule) -> Text { rule.message else rule.source }

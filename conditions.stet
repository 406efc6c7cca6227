// Spots a bound in the source of a `where` condition. The compiler only gives the ends of a plain
// range. Any other condition is either a rule that can't matter to scaling, or may be a bound whose
// value we can't learn, and only its source tells the two apart.

import ./named_values { has_unknown_result, item_by_item, written_out }
import ./tokens {
  comparisons, fields_named, only_field_named, outside_brackets, split_at, tokens_of, unbracketed,
}
import ./unknown_names { may_hide_a_bound }

// Returns the fields that `source` may put a bound on by themselves. A comparison of several
// fields, such as `crack <= drop`, is no bound. Nor is a gap or a step, such as `fan != 3` or
// `fan % 5 == 0`. Anything else that's said of just one field may be, and so may any field
// that's beside a name which can't be written out.
pub fn bounded_fields(source: Str, fields: [Text]) -> List<Text> {
  var bounded = List<Text>()
  for demand in demands_of(written_out(tokens_of(source), fields), false, fields) {
    if has_unknown_result(demand.tokens) or may_hide_a_bound(demand.tokens, fields) {
      for field in fields_named(demand.tokens, fields) { bounded.push_unique(field) }
    } else if only_field_named(demand.tokens, fields) is some(field) {
      if not demand.is_never_a_bound(field) { bounded.push_unique(field) }
    }
  }

  bounded
}

// Returns the field that `source` is about, if it names just one.
pub fn only_field(source: Str, fields: [Text]) -> Text? {
  only_field_named(written_out(tokens_of(source), fields), fields)
}

// A part of a condition that has to be true by itself, or if it's negated, false.
data Demand { tokens: List<Text>, is_negated: Bool }

// The operators are tried from the loosest to the tightest.
fn demands_of(tokens: [Text], is_negated: Bool, fields: [Text]) -> List<Demand> {
  whole: List<Demand> = [Demand { tokens, is_negated }]
  if has_unknown_result(tokens) { return whole }

  for joiner in ["or", "and"] {
    parts = split_at(tokens, [joiner])
    if parts.size > 1 {
      needs_all = joiner == if is_negated { "or" } else { "and" }

      // allow(may-not-terminate): each call gets a smaller part, and it only runs in a build.
      return if needs_all {
        parts.flat_map(part => demands_of(part, is_negated, fields))
      } else {
        whole
      }
    }
  }

  if tokens is ["not", ..] { return demands_of(tokens[1..], not is_negated, fields) }
  bare = unbracketed(tokens)
  if bare.size < tokens.size { return demands_of(bare, is_negated, fields) }
  if item_by_item(tokens, fields) is some(items) { return demands_of(items, is_negated, fields) }

  // `0 <= crack <= drop` demands `0 <= crack` and `crack <= drop`.
  sides = split_at(tokens, comparisons)
  if is_negated or sides.size <= 2 { return whole }
  signs = outside_brackets(tokens).map(at => tokens[at]).filter(token => comparisons.has(token))
  List.filled_by(signs.size, at => {
    Demand { tokens: sides[at] + [signs[at]] + sides[at + 1], is_negated }
  })
}

// Whether it's a gap, a step or a test for NaN or infinity, each of which names its field once.
fn Demand.is_never_a_bound(self, field: Text) -> Bool {
  if fields_named(@tokens, [field]).size > 1 { return false }
  if @is_negated { return @tokens == [field, ".is_nan", "(", ")"] }
  if @tokens == [field, ".is_finite", "(", ")"] { return true }
  if split_at(@tokens, ["!="]) is [left, right] { return left == [field] or right == [field] }
  split_at(@tokens, ["=="]) is [left, _]
    and split_at(unbracketed(left), ["%"]) is [value, _]
    and value.has(field)
}

// Decides when to give up on a name in a condition, because it could hide a bound. README.md lists
// these forms in the same order, under "Conditions that name a value".

import ./tokens { comparisons, fields_named, reach, split_at, unbracketed }

// A line of a block is `left = value`. Returns its name, or none if it can't be followed.
pub fn name_to_follow(left: [Text], value: [Text], fields: [Text]) -> Text? {
  (name, may_be_a_check) = match left {
    [word] => (word, word.starts_with("_"))
    [label, kind] => (try label.strip_suffix(":"), not unbounded_types.has(kind))
    else => return none  // It's a pattern, as in `(first, last) = (crack, drop)`.
  }

  // After `pair = (crack, drop)`, `pair.0` would seem to be about both.
  has_several_fields = Set.of(fields_named(value, fields)).size > 1
  if has_several_fields and has_parts(unbracketed(value)) { return none }

  // A condition is false if a value doesn't fit its type, even if it's never used. So both
  // `late: Late = crack` and `_ = Late(crack)` are bounds, which writing out would lose.
  is_literal = not value.any(token => token[0].is_letter())
  if may_be_a_check and not is_literal and not has_several_fields { return none }
  name
}

const unbounded_types: List<Text> = ["Int", "F64", "Duration", "Bool"]

// Whether it's a tuple, a list or a record.
fn has_parts(value: [Text]) -> Bool {
  split_at(value, [","]).size > 1
    or value is ["[", .., "]"]
    or (value is [kind, "\{", .., "}"] and kind[0] is 'A'..='Z')
}

// Whether a name that's left in one part of a written-out condition could hide a bound.
pub fn may_hide_a_bound(tokens: [Text], fields: [Text]) -> Bool {
  // Only a line that wasn't followed still has its `=`.
  if tokens.has("=") { return true }

  patterns = patterns_in(tokens).filter(pattern => has_name(pattern, fields))
  if patterns.is_empty() { return false }
  if not patterns.all(pattern => names_whole_value(pattern)) { return true }

  // Each of these would be judged as a whole, by the same fields, even if it were written out.
  not (is_comparison(tokens) or is_either(tokens) or is_if(tokens) or only_unwraps(tokens))
}

fn is_comparison(tokens: [Text]) -> Bool { split_at(tokens, comparisons).size > 1 }

// An `and` is only left in a part if it's negated, which makes it an `or`.
fn is_either(tokens: [Text]) -> Bool { split_at(tokens, ["or", "and"]).size > 1 }

fn is_if(tokens: [Text]) -> Bool { tokens is ["if", ..] }

// As in `fan.checked_add(gas) is some(total)`, which says nothing about `total` itself.
fn only_unwraps(tokens: [Text]) -> Bool {
  tokens is [.., "is", "some", "(", _, ")"]
    and not tokens.any(token => comparisons.has(token) or token is "and" | "or")
}

// Returns what follows each `is`, and the parameters of each closure, arm, `every` and `any`.
fn patterns_in(tokens: [Text]) -> List<List<Text>> {
  var patterns = List<List<Text>>()
  for at, token in tokens {
    rest = tokens[at + 1..]
    if token == "is" {
      patterns.push(rest[..reach(rest, ["and", "or", "\{", "=>", ",", ";"])])
    } else if token is "(" | "\{" | "," | ";" | "every" | "any" {
      end = reach(rest, ["=>", "in", ",", ";", "every", "any"])
      if rest[end..] is ["=>" | "in", ..] { patterns.push(rest[..reach(rest[..end], ["if"])]) }
    }
  }

  patterns
}

// A word with a member after it is a module's or a type's. A record's type counts as a name, since
// `patterns_in` may leave out its braces.
fn has_name(pattern: [Text], fields: [Text]) -> Bool {
  for at, token in pattern {
    is_word = token[0].is_letter() and not token.ends_with(":") and not fields.has(token)
    is_keyword = token is "not" | "else" | "none" | "some" | "true" | "false"
    has_member = pattern.get(at + 1) is some(next) and next.starts_with(".") and next != ".."
    if is_word and not is_keyword and not has_member { return true }
  }

  false
}

fn names_whole_value(pattern: [Text]) -> Bool {
  pattern is [name] | ["some", "(", name, ")"] | ["not", "some", "(", name, ")"]
    and name[0] is 'a'..='z'
}

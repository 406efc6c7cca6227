// Writes out the values that a condition names, so that it's judged as if it had no names.

part of conditions

// The tokens that each name stands for.
type Values = Map<Text, List<Text>>

// Replaces each name by its value, and each block's lines by its last.
fn written_out(tokens: [Text], values: Values, fields: [Text]) -> List<Text> {
  var out = List<Text>(), at = 0
  while at < tokens.size {
    token = tokens[at]
    at += 1
    if token == "\{" {
      inside = tokens[at..][..reach(tokens[at..], [])]
      at += inside.size

      // allow(may-not-terminate): each call gets fewer tokens, and it only runs in a build.
      out += ["\{"] + block_result(inside, values, fields)
    } else if values.get(token) is some(value) and tokens[at..] is not ["(", ..] {
      out += bracketed(value)
    } else if token.starts_with("\"") {
      used = interpolated(token).filter_map(word => values.get(word).map(value => bracketed(value)))
      out += bracketed([token] + used.join([","]))
    } else {
      out.push(token)
    }
  }

  out
}

// Returns all of the lines if one can't be followed, or if these braces aren't a block's.
fn block_result(inside: [Text], outer: Values, fields: [Text]) -> List<Text> {
  lines = split_at(inside, [";"])
  var values = copy outer
  for line in lines[..lines.size - 1] {
    (name, value) = binding_in(line, values, fields) else return written_out(inside, outer, fields)
    values[name] = value
  }

  written_out(lines[lines.size - 1], values, fields)
}

// Whether these are the lines of a block that couldn't be written out.
fn has_lines(tokens: [Text]) -> Bool { outside_brackets(tokens).any(at => tokens[at] == ";") }

const unbounded_types: List<Text> = ["Int", "F64", "Duration", "Bool"]

// Reads `name = value` or `name: Type = value`.
fn binding_in(line: [Text], values: Values, fields: [Text]) -> (Text, List<Text>)? {
  [left, right] = split_at(line, ["="]) else return none
  value = written_out(right, values, fields)
  (name, may_be_a_check) = match left {
    [word] => (word, word.starts_with("_"))
    [label, kind] => (try label.strip_suffix(":"), not unbounded_types.has(kind))
    else => return none
  }

  // A condition is false if a value doesn't fit its type, even if it's never used. So both
  // `late: Late = crack` and `_ = Late(crack)` are bounds, which writing out would lose.
  is_literal = not value.any(token => token[0].is_letter())
  has_several_fields = Set.of(fields_named(value, fields)).size > 1
  if may_be_a_check and not is_literal and not has_several_fields { return none }

  // After `pair = (crack, drop)`, `pair.0` would seem to be about both.
  if has_several_fields and has_parts(unbracketed(value)) { return none }
  (name, value)
}

// Whether it's a tuple, a list or a record.
fn has_parts(value: [Text]) -> Bool {
  split_at(value, [","]).size > 1
    or value is ["[", .., "]"]
    or (value is [kind, "\{", .., "}"] and kind[0] is 'A'..='Z')
}

// Writes out `[a, b].all(v => v < 5)` or `every v in [a, b] { v < 5 }` as `(a < 5) and (b < 5)`,
// and an `any` with `or`. Returns none for anything else.
fn item_by_item(tokens: [Text], fields: [Text]) -> List<Text>? {
  start = if tokens is ["every" | "any", _, "in", ..] { 3 } else { 0 }
  ["[", ..] = tokens[start..] else return none
  list = tokens[start + 1..][..reach(tokens[start + 1..], [])]
  rest = tokens[start + 1 + list.size..]
  (word, name, body) = match (tokens[..start], rest) {
    ([keyword, item, _], ["]", "\{", ..]) => (keyword, item, copy rest[1..])
    ([], ["]", method, "(", item, "=>", ..]) => (method, item, ["("] + rest[5..])
    else => return none
  }

  if word is not "every" | "any" | ".all" | ".any" or unbracketed(body) == body { return none }
  items = split_at(list, [","]).filter(item => not item.is_empty())
  parts = items.map(item => written_out(body, Map.of_pairs([(name, item)]), fields))
  parts.join([if word is "any" | ".any" { "or" } else { "and" }])
}

// Whether a name that wasn't written out could hide a bound on one of its fields.
fn Demand.has_unknown_name(self, fields: [Text]) -> Bool {
  if @tokens.has("=") or has_lines(@tokens) { return true }

  patterns = patterns_in(@tokens).filter(pattern => has_name(pattern, fields))
  if patterns.is_empty() { return false }
  if not patterns.all(pattern => names_whole_value(pattern)) { return true }

  // These would be judged as a whole, by the same fields, even if they were written out.
  operators = comparisons + ["and", "or"]
  is_unwrapping =
    @tokens is [.., "is", "some", "(", _, ")"] and not @tokens.any(token => operators.has(token))
  not (@tokens is ["if", ..] or split_at(@tokens, operators).size > 1 or is_unwrapping)
}

// Returns what follows each `is`, and the parameters of each closure, arm, `every` and `any`.
fn patterns_in(tokens: [Text]) -> List<List<Text>> {
  var patterns = List<List<Text>>()
  for at, token in tokens {
    rest = tokens[at + 1..]
    if token == "is" {
      patterns.push(rest[..reach(rest, ["and", "or", "\{", "=>", ",", ";"])])
    } else if token is "(" | "\{" | "," | ";" | "every" | "any" {
      end = reach(rest, ["=>", "in", ",", ";", "every", "any"])
      if rest[end..] is ["=>" | "in", ..] { patterns.push(rest[..reach(rest[..end], ["if"])]) }
    }
  }

  patterns
}

// A word with a member after it is a module's or a type's. A record's type counts as a name, since
// `patterns_in` may leave out its braces.
fn has_name(pattern: [Text], fields: [Text]) -> Bool {
  for at, token in pattern {
    is_word = token[0].is_letter() and not token.ends_with(":") and not fields.has(token)
    is_keyword = token is "not" | "else" | "none" | "some" | "true" | "false"
    has_member = pattern.get(at + 1) is some(next) and next.starts_with(".") and next != ".."
    if is_word and not is_keyword and not has_member { return true }
  }

  false
}

fn names_whole_value(pattern: [Text]) -> Bool {
  pattern is [name] | ["some", "(", name, ")"] | ["not", "some", "(", name, ")"]
    and name[0] is 'a'..='z'
}

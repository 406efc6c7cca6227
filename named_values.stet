// Writes out the values that a condition names, so that it's judged as if it had no names.

part of conditions

// The tokens that each name stands for.
type Values = Map<Text, List<Text>>

// Replaces each name by its value, and each block's lines by its last.
fn written_out(tokens: [Text], values: Values, fields: [Text]) -> List<Text> {
  var out = List<Text>(), at = 0
  while at < tokens.size {
    token = tokens[at]
    at += 1
    if token == "\{" {
      inside = tokens[at..][..reach(tokens[at..], [])]
      at += inside.size

      // allow(may-not-terminate): each call gets fewer tokens, and it only runs in a build.
      out += ["\{"] + block_result(inside, values, fields)
    } else if values.get(token) is some(value) and tokens[at..] is not ["(", ..] {
      out += bracketed(value)
    } else if token.starts_with("\"") {
      used = interpolated(token).filter_map(word => values.get(word).map(value => bracketed(value)))
      out += bracketed([token] + used.join([","]))
    } else {
      out.push(token)
    }
  }

  out
}

// Returns all of the lines if one can't be followed, or if these braces aren't a block's.
fn block_result(inside: [Text], outer: Values, fields: [Text]) -> List<Text> {
  lines = split_at(inside, [";"])
  var values = copy outer
  for line in lines[..lines.size - 1] {
    (name, value) = binding_in(line, values, fields) else return written_out(inside, outer, fields)
    values[name] = value
  }

  written_out(lines[lines.size - 1], values, fields)
}

const unbounded_types: List<Text> = ["Int", "F64", "Duration", "Bool"]

// Reads `name = value` or `name: Type = value`.
fn binding_in(line: [Text], values: Values, fields: [Text]) -> (Text, List<Text>)? {
  [left, right] = split_at(line, ["="]) else return none
  value = written_out(right, values, fields)
  (name, may_be_a_check) = match left {
    [word] => (word, word.starts_with("_"))
    [label, kind] => (try label.strip_suffix(":"), not unbounded_types.has(kind))
    else => return none
  }

  // A condition is false if a value doesn't fit its type, even if it's never used. So both
  // `late: Late = crack` and `_ = Late(crack)` are bounds, which writing out would lose.
  if may_be_a_check and Set.of(fields_named(value, fields)).size == 1 { return none }
  (name, value)
}

fn bracketed(tokens: [Text]) -> List<Text> {
  bare = unbracketed(tokens)
  if bare.size == 1 { bare } else { ["("] + bare + [")"] }
}

// Whether it has lines that weren't written out, which may do anything with its fields.
fn Demand.has_unknown_name(self) -> Bool { @tokens.has("=") or split_at(@tokens, [";"]).size > 1 }

// Counts the tokens before the first stop that isn't inside brackets, or before a closing bracket
// that they didn't open.
fn reach(tokens: [Text], stops: [Text]) -> Size {
  var depth = 0
  for at, token in tokens {
    if depth == 0 and stops.has(token) { return at }
    if token is "(" | "[" | "\{" { depth += 1 }
    if token is ")" | "]" | "}" { depth -= 1 }
    if depth < 0 { return at }
  }

  tokens.size
}

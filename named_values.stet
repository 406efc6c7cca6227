// Writes out the values that a condition names, so that it's judged as if it had no names.

import ./tokens { bracketed, interpolated, outside_brackets, reach, split_at, unbracketed }
import ./unknown_names

// The tokens that each name stands for.
type Values = Map<Text, List<Text>>

// This stands for the result of lines that couldn't be followed. No source has such a token.
const unknown_result = "<unknown result>"

// Replaces each name by its value, and each block's lines by its last. Any other lines are kept,
// and end in `unknown_result`. They may be a match's arms, a block that can't be followed, or one
// line that was broken where it could have ended.
pub fn written_out(tokens: [Text], fields: [Text], values: Values = Values()) -> List<Text> {
  lines = lines_of(tokens).map(line => line_written_out(line, fields, values))
  if lines is [only] { only } else { lines.join([";"]) + [";", unknown_result] }
}

pub fn has_unknown_result(tokens: [Text]) -> Bool {
  outside_brackets(tokens).any(at => tokens[at] == unknown_result)
}

// A list's item can be written into lines that were kept before, so their mark is dropped here.
fn lines_of(tokens: [Text]) -> List<List<Text>> {
  split_at(tokens, [";"]).filter(line => line != [unknown_result])
}

fn line_written_out(line: [Text], fields: [Text], values: Values) -> List<Text> {
  var out = List<Text>(), at = 0
  while at < line.size {
    token = line[at]
    at += 1
    if token is "\{" | "(" {
      inside = line[at..][..reach(line[at..], [])]
      at += inside.size

      // allow(may-not-terminate): each call gets fewer tokens, and it only runs in a build.
      followed = if token == "\{" { block_result(inside, fields, values) } else { none }
      out += [token] + (followed else written_out(inside, fields, values))
    } else if values.get(token) is some(value) and line[at..] is not ["(", ..] {
      out += bracketed(value)
    } else if token.starts_with("\"") {
      used = interpolated(token).filter_map(word => values.get(word).map(value => bracketed(value)))
      out += bracketed([token] + used.join([","]))
    } else {
      out.push(token)
    }
  }

  out
}

// Writes out a block's last line. Returns none unless each earlier one gives a name to follow.
fn block_result(inside: [Text], fields: [Text], outer: Values) -> List<Text>? {
  lines = lines_of(inside)
  var values = copy outer
  for line in lines[..lines.size - 1] {
    [left, right] = split_at(line, ["="]) else return none
    value = written_out(right, fields, values)
    name = try unknown_names.name_to_follow(left, value, fields)
    values[name] = value
  }

  line_written_out(lines[lines.size - 1], fields, values)
}

// Writes out `[a, b].all(v => v < 5)` or `every v in [a, b] { v < 5 }` as `(a < 5) and (b < 5)`,
// and an `any` with `or`. Returns none for anything else.
pub fn item_by_item(tokens: [Text], fields: [Text]) -> List<Text>? {
  start = if tokens is ["every" | "any", _, "in", ..] { 3 } else { 0 }
  ["[", ..] = tokens[start..] else return none
  list = tokens[start + 1..][..reach(tokens[start + 1..], [])]
  rest = tokens[start + 1 + list.size..]
  (word, name, body) = match (tokens[..start], rest) {
    ([keyword, item, _], ["]", "\{", ..]) => (keyword, item, copy rest[1..])
    ([], ["]", method, "(", item, "=>", ..]) => (method, item, ["("] + rest[5..])
    else => return none
  }

  if word is not "every" | "any" | ".all" | ".any" or unbracketed(body) == body { return none }
  items = split_at(list, [","]).filter(item => not item.is_empty())
  parts = items.map(item => {
    written_out(body, fields, Map.of_pairs([(name, written_out(item, fields))]))
  })

  parts.join([if word is "any" | ".any" { "or" } else { "and" }])
}

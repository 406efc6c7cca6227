// Spots a bound in the source of a `where` condition. The compiler only gives the ends of a plain
// range. Any other condition is either a rule that can't matter to scaling, or may be a bound whose
// value we can't learn, and only its source tells the two apart.

part named_values

// Returns the fields that `source` may put a bound on by themselves. A comparison of several
// fields, such as `crack <= drop`, is no bound. Nor is a gap or a step, such as `fan != 3` or
// `fan % 5 == 0`. Anything else that's said of just one field may be, and so may any field
// that's beside a name which can't be written out.
pub fn bounded_fields(source: Str, fields: [Text]) -> List<Text> {
  var bounded = List<Text>()
  for demand in demands_of(written_out(tokens_of(source), Values(), fields), false, fields) {
    named = fields_named(demand.tokens, fields)
    if demand.has_unknown_name(fields) {
      for field in named { bounded.push_unique(field) }
    } else if named is [first, ..] and named.all(name => name == first) {
      if named.size > 1 or not demand.is_never_a_bound(first) { bounded.push_unique(first) }
    }
  }

  bounded
}

// Returns the field that `source` is about, if it names just one.
pub fn only_field(source: Str, fields: [Text]) -> Text? {
  named = fields_named(written_out(tokens_of(source), Values(), fields), fields)
  first = try named.first()
  if named.all(name => name == first) { first } else { none }
}

// A part of a condition that has to be true by itself, or if it's negated, false.
data Demand { tokens: List<Text>, is_negated: Bool }

const comparisons: List<Text> = ["<", "<=", ">", ">=", "==", "!="]

// The operators are tried from the loosest to the tightest.
fn demands_of(tokens: [Text], is_negated: Bool, fields: [Text]) -> List<Demand> {
  whole: List<Demand> = [Demand { tokens, is_negated }]
  if has_lines(tokens) { return whole }

  for joiner in ["or", "and"] {
    parts = split_at(tokens, [joiner])
    if parts.size > 1 {
      needs_all = joiner == if is_negated { "or" } else { "and" }

      // allow(may-not-terminate): each call gets a smaller part, and it only runs in a build.
      return if needs_all {
        parts.flat_map(part => demands_of(part, is_negated, fields))
      } else {
        whole
      }
    }
  }

  if tokens is ["not", ..] { return demands_of(tokens[1..], not is_negated, fields) }
  bare = unbracketed(tokens)
  if bare.size < tokens.size { return demands_of(bare, is_negated, fields) }
  if item_by_item(tokens, fields) is some(items) { return demands_of(items, is_negated, fields) }

  // `0 <= crack <= drop` demands `0 <= crack` and `crack <= drop`.
  sides = split_at(tokens, comparisons)
  if is_negated or sides.size <= 2 { return whole }
  signs = outside_brackets(tokens).map(at => tokens[at]).filter(token => comparisons.has(token))
  List.filled_by(signs.size, at => {
    Demand { tokens: sides[at] + [signs[at]] + sides[at + 1], is_negated }
  })
}

// A name that's followed by a parenthesis is a function's, even if a field has it too.
fn fields_named(tokens: [Text], fields: [Text]) -> List<Text> {
  var named = List<Text>()
  for at, token in tokens {
    if fields.has(token) and tokens[at + 1..] is not ["(", ..] { named.push(token) }
    if token.starts_with("\"") {
      named += interpolated(token).filter(word => fields.has(word))
    }
  }

  named
}

// Returns the tokens that are in a string's braces.
fn interpolated(string: Str) -> List<Text> {
  string.replace(`\{`, "").split('{').list()[1..].flat_map(rest => tokens_of(rest.cut('}').0))
}

fn Demand.is_never_a_bound(self, field: Text) -> Bool {
  if @is_negated { return @tokens == [field, ".is_nan", "(", ")"] }
  if @tokens == [field, ".is_finite", "(", ")"] { return true }
  if split_at(@tokens, ["!="]) is [left, right] { return left == [field] or right == [field] }
  split_at(@tokens, ["=="]) is [left, _]
    and split_at(unbracketed(left), ["%"]) is [value, _]
    and value.has(field)
}

// Drops any parentheses or braces that are around all the rest.
fn unbracketed(tokens: [Text]) -> List<Text> {
  var bare = tokens
  while bare is ["(", .., ")"] | ["\{", .., "}"] and outside_brackets(bare).is_empty() {
    bare = bare[1..bare.size - 1]
  }

  bare
}

// Splits at each of these operators that isn't inside brackets.
fn split_at(tokens: [Text], operators: [Text]) -> List<List<Text>> {
  var parts = List<List<Text>>(), start = 0
  for at in outside_brackets(tokens) {
    if operators.has(tokens[at]) {
      parts.push(tokens[start..at])
      start = at + 1
    }
  }

  parts.push(tokens[start..])
  parts
}

// Returns the positions of the tokens that aren't brackets, or inside any. What an `if` or a
// `match` tests counts as being inside, since an `and` there doesn't join two demands.
fn outside_brackets(tokens: [Text]) -> List<Size> {
  var positions = List<Size>(), depth = 0, is_in_test = false
  for at, token in tokens {
    if depth == 0 and token is "if" | "match" | "\{" { is_in_test = token != "\{" }
    match token {
      "(" | "[" | "\{" => depth += 1
      ")" | "]" | "}" => depth -= 1
      else => if depth == 0 and not is_in_test { positions.push(at) }
    }
  }

  positions
}

// Both `@fan` and `self.fan` become `fan`. A line break that ends a statement becomes `;`.
fn tokens_of(source: Str) -> List<Text> {
  var tokens = List<Text>(), at = 0, is_new_line = false
  while at < source.size {
    end = token_end(source.bytes, at)
    token = source.bytes[at..end].utf8_lossy()
    at = end
    if token == "\n" { is_new_line = true }
    if token.is_blank() or token == "@" { continue }

    if is_new_line and tokens is [.., last] and can_end(last) and can_start(token) {
      tokens.push(";")
    }

    is_new_line = false
    if token.starts_with(".") and tokens is [.., "self"] {
      tokens[tokens.size - 1] = token[1..]
    } else {
      tokens.push(token)
    }
  }

  tokens
}

const joining_words: List<Text> = ["and", "or", "is", "in", "else", "catch"]

// These say whether a statement can end or start with a token. The source lacks the indentation of
// its first line, so that can't tell us where one does.
fn can_end(token: Text) -> Bool {
  last = token[token.size - 1]
  (name_bytes.has(last) or ")]}\"'`".has(last))
    and not (joining_words.has(token) or token is "not" | "if" | "match")
}

fn can_start(token: Text) -> Bool {
  (name_bytes.has(token[0]) or "([\{\"'`:~".has(token[0]) or token == "-")
    and not joining_words.has(token)
}

const name_bytes = ascii_set_where(byte => byte.is_letter() or byte.is_digit() or byte == '_')
const sign_bytes = ascii_set("<>=!")

// A member keeps its dot, and a case or a label its colon, so that none is taken for a field. A
// minus keeps the space after it, which tells subtraction from a sign.
fn token_end(source: [u8], start: Size) -> Size {
  first = source[start]
  if source[start..] is ['.', '.', '=', ..] { return start + 3 }
  if source[start..] is ['.', '.', ..] | ['-', ' ', ..] { return start + 2 }
  if name_bytes.has(first) or first is '.' | ':' {
    end = source.skip(start + 1, name_bytes)
    return if source[end..].starts_with(":") { end + 1 } else { end }
  }

  if sign_bytes.has(first) { return source.skip(start, sign_bytes) }
  if first is not '"' | '\'' | '`' { return start + 1 }

  var at = start + 1
  while at < source.size and source[at] != first {
    at += if source[at] == '\\' and first != '`' { 2 } else { 1 }
  }

  min(at + 1, source.size)
}

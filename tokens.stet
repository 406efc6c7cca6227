// Cuts the source of a `where` condition into tokens, and finds the brackets and fields in them.

// Both `@fan` and `self.fan` become `fan`. A line break that ends a statement becomes `;`.
pub fn tokens_of(source: Str) -> List<Text> {
  var tokens = List<Text>(), at = 0, is_new_line = false
  while at < source.size {
    end = token_end(source.bytes, at)
    token = source.bytes[at..end].utf8_lossy()
    at = end
    if token == "\n" { is_new_line = true }
    if token.is_blank() or token == "@" { continue }

    if is_new_line and tokens is [.., last] and can_end(last) and can_start(token) {
      tokens.push(";")
    }

    is_new_line = false
    if token.starts_with(".") and tokens is [.., "self"] {
      tokens[tokens.size - 1] = token[1..]
    } else {
      tokens.push(token)
    }
  }

  tokens
}

pub const comparisons: List<Text> = ["<", "<=", ">", ">=", "==", "!="]

const joining_words: List<Text> = ["and", "or", "is", "in", "else", "catch"]

// These say whether a statement can end or start with a token. The source lacks the indentation of
// its first line, so that can't tell us where one does.
fn can_end(token: Text) -> Bool {
  last = token[token.size - 1]
  (name_bytes.has(last) or ")]}\"'`".has(last))
    and not (joining_words.has(token) or token is "not" | "if" | "match")
}

fn can_start(token: Text) -> Bool {
  (name_bytes.has(token[0]) or "([\{\"'`:~".has(token[0]) or token == "-")
    and not joining_words.has(token)
}

const name_bytes = ascii_set_where(byte => byte.is_letter() or byte.is_digit() or byte == '_')
const sign_bytes = ascii_set("<>=!")

// A member keeps its dot, and a case or a label its colon, so that none is taken for a field. A
// minus keeps the space after it, which tells subtraction from a sign.
fn token_end(source: [u8], start: Size) -> Size {
  first = source[start]
  if source[start..] is ['.', '.', '=', ..] { return start + 3 }
  if source[start..] is ['.', '.', ..] | ['-', ' ', ..] { return start + 2 }
  if name_bytes.has(first) or first is '.' | ':' {
    end = source.skip(start + 1, name_bytes)
    return if source[end..].starts_with(":") { end + 1 } else { end }
  }

  if sign_bytes.has(first) { return source.skip(start, sign_bytes) }
  if first is not '"' | '\'' | '`' { return start + 1 }

  var at = start + 1
  while at < source.size and source[at] != first {
    at += if source[at] == '\\' and first != '`' { 2 } else { 1 }
  }

  min(at + 1, source.size)
}

fn is_opening(token: Text) -> Bool { token is "(" | "[" | "\{" }
fn is_closing(token: Text) -> Bool { token is ")" | "]" | "}" }

// Returns the position after the token at `start`, or if it's a bracket, after its partner.
fn step_over(tokens: [Text], start: Size) -> Size {
  var depth = 0
  for at in start..tokens.size {
    if is_opening(tokens[at]) { depth += 1 }
    if is_closing(tokens[at]) { depth -= 1 }
    if depth == 0 { return at + 1 }
  }

  tokens.size
}

// Counts the tokens before the first stop that isn't inside brackets, or before a closing bracket
// that they didn't open.
pub fn reach(tokens: [Text], stops: [Text]) -> Size {
  var at = 0
  while at < tokens.size and not stops.has(tokens[at]) and not is_closing(tokens[at]) {
    at = step_over(tokens, at)
  }

  at
}

// Returns the positions of the tokens that aren't brackets, or inside any. What an `if` or a
// `match` tests counts as being inside, since an `and` there doesn't join two demands.
pub fn outside_brackets(tokens: [Text]) -> List<Size> {
  var positions = List<Size>(), at = 0, is_in_test = false
  while at < tokens.size {
    token = tokens[at]
    if token is "if" | "match" | "\{" { is_in_test = token != "\{" }
    if not (is_in_test or is_opening(token) or is_closing(token)) { positions.push(at) }
    at = step_over(tokens, at)
  }

  positions
}

// Drops any parentheses or braces that are around all the rest.
pub fn unbracketed(tokens: [Text]) -> List<Text> {
  var bare = tokens
  while bare is ["(", .., ")"] | ["\{", .., "}"] and outside_brackets(bare).is_empty() {
    bare = bare[1..bare.size - 1]
  }

  bare
}

// Splits at each of these operators that isn't inside brackets.
pub fn split_at(tokens: [Text], operators: [Text]) -> List<List<Text>> {
  var parts = List<List<Text>>(), start = 0
  for at in outside_brackets(tokens) {
    if operators.has(tokens[at]) {
      parts.push(tokens[start..at])
      start = at + 1
    }
  }

  parts.push(tokens[start..])
  parts
}

pub fn bracketed(tokens: [Text]) -> List<Text> {
  bare = unbracketed(tokens)
  if bare.size == 1 { bare } else { ["("] + bare + [")"] }
}

// A name that's followed by a parenthesis is a function's, even if a field has it too.
pub fn fields_named(tokens: [Text], fields: [Text]) -> List<Text> {
  var named = List<Text>()
  for at, token in tokens {
    if fields.has(token) and tokens[at + 1..] is not ["(", ..] { named.push(token) }
    if token.starts_with("\"") {
      named += interpolated(token).filter(word => fields.has(word))
    }
  }

  named
}

// Returns the tokens that are in a string's braces.
pub fn interpolated(string: Str) -> List<Text> {
  string.replace(`\{`, "").split('{').list()[1..].flat_map(rest => tokens_of(rest.cut('}').0))
}

// Returns the field that the tokens name, however often, if they name no other.
pub fn only_field_named(tokens: [Text], fields: [Text]) -> Text? {
  named = fields_named(tokens, fields)
  first = try named.first()
  if named.all(name => name == first) { first } else { none }
}

fn bounded(source: Str) -> Text {
  bounded_fields(source, ["x", "y", "max_x", "origin", "min"]).join(" ")
}

test bounded {
  // Anything about one field may be a bound.
  "x is 1..=5"                                => "x"
  "x is 1..max_x_limit"                       => "x"
  "x <= 9m + 30s"                             => "x"
  "@x <= late"                                => "x"
  "self.x <= late"                            => "x"
  "x.abs() <= 4.0"                            => "x"
  "x * x <= 25"                               => "x"
  "x < 2 or x == 4"                           => "x"
  "x == x.clamp(1, 5)"                        => "x"
  "x / 6 != 1"                                => "x"
  "x % 100 <= 5"                              => "x"
  "x % 6 == x"                                => "x"
  "not x.is_finite()"                         => "x"
  "is_cool(max_x)"                            => "max_x"

  // So may one part of a longer condition.
  "x <= 5 and y <= 5"                         => "x y"
  "x <= y and\n  (y <= 5 and x != 3)"         => "y"
  "(x <= 5) and (x <= y)"                     => "x"
  "0 <= x <= y <= 9"                          => "x y"
  "x <= y < 1 << 3"                           => "y"
  "not (x > 5 or y > 5)"                      => "x y"
  "not x > y and not not y <= 5"              => "y"

  // A member, a function, a case or a string isn't a second field.
  "x <= limits.y"                             => "x"
  "min(x, 5) > 2"                             => "x"
  "x <= limit(:origin)"                       => "x"
  `x <= limit("a \" y")`                      => "x"

  // These compare several fields, or none.
  "x <= y"                                    => ""
  "x + y <= 7"                                => ""
  "(x + 1) * (y + 1) <= 7"                    => ""
  "x <= y <= max_x"                           => ""
  "x <= y and y <= max_x"                     => ""
  "x is 0..y"                                 => ""
  "x <= 5 or y <= 5"                          => ""
  "x <= 5 and y <= 5 or origin == :kenya"     => ""
  "not (x > 5 and y > 5)"                     => ""
  "not (3 < x < y)"                           => ""
  "if origin == :kenya and y > 2 \{ x <= 5 }" => ""
  "in_order(x, y)"                            => ""
  "is_sensible(self)"                         => ""

  // These leave the ends where they were.
  "x != 3"                                    => ""
  "3 != x and y % 5 == 0"                     => ""
  "x.seconds() % 5 == 0"                      => ""
  "x.is_finite() and not y.is_nan()"          => ""
}

// Conditions with the field that each one bounds, if any.
table Clause | source: Str                                    | bounds: Str {
  plain      | "x <= 5"                                       | "x"
  pattern    | "y is 1..=5"                                   | "y"
  labeled    | "x <= limit(y: 5, origin: :kenya)"             | "x"
  in_record  | "is_low(Probe \{ x: y })"                      | "y"
  spelled    | `"x is {y}, not \{x}".size < 9`                | "y"
  own_if     | "if x > 1 or x < 0 \{ x <= 5 } else \{ true }" | "x"
  compared   | "x <= y"                                       | ""
  passed_on  | "in_order(x: x, y: y)"                         | ""
  step       | "y % 5 == 0"                                   | ""
  if_and     | "if y > 2 and x > 1 \{ x != y }"               | ""
  if_or      | "if y > 2 \{ x != y } else if x < 1 or x > 2 \{ x < y }" | ""
  match_on   | "match x > 1 or x < 0 \{ true => y > 1; false => y < 9 }" | ""
}

type Wrapping = bare | parentheses | braces | negated_twice

test "however conditions are joined, each one's bound is found, and no other" (
  first: Clause,
  more: List<(Clause, Wrapping)>,
) {
  var source: Text = first.source, expected = Set.of([first.bounds])
  for (clause, wrapping) in more.first_items(6) {
    expected.add(clause.bounds)
    source = match wrapping {
      :bare => "{source} and {clause.source}"
      :parentheses => "{clause.source} and ({source})"
      :braces => "\{ {source} } and {clause.source}"
      :negated_twice => "not (not ({source}) or not ({clause.source}))"
    }
  }

  found = bounded_fields(source, ["x", "y", "origin"])
  for field in ["x", "y", "origin"] { expect found.has(field) == expected.has(field) }
}

test "no source makes the search for bounds panic" (source: Text) { _ = bounded(source) }

test "a line that can't be followed may bound any field in its block" {
  lines = each("low: Low = x", "_ = Low(x)", "(a, b) = (x, y)", "a = x; (b, _) = (1, 2)")
  expect bounded("\{ {lines}; x <= y and y <= 2 * x }") == "x y"
}

test "a name for a tuple, a list or a record of several fields may bound any of them" {
  (value, part) = each(("(x, y)", ".0"), ("[x, y]", "[0]"), ("Pair \{ a: x, b: y }", ".a"))
  expect bounded("\{ pair = {value}; pair{part} <= 5 }") == "x y"
  expect bounded("\{ most = [4, 5]; x + y <= most[0] }") == ""
}

test "a type that's given to a closure's value may bound any field beside it" {
  expect bounded("[x].all(v => \{ low: Low = v; low <= y })") == "x y"
}

test "a pattern with no name, or a whole value's name in a wider rule, is no bound" {
  expect bounded(
    each(
      "match origin \{\n  :kenya if y > limit => x <= limit\n  else => true\n}",
      "match (origin, y) \{ (Origin.kenya, 1..=limits.most) => x <= 5; _ => true }",
      "if origin is :kenya | :brazil \{ x <= limit }",
      "if ratio(x, y) is some(r) \{ r <= 5 }",
      "ratio(x, y) is not some(r) or r <= 5",
      "[x, y].any(v => v <= 5)",
      "[x, y].count(v => v > 0) == 1",
    )
  ) == ""
}

test "a pattern that only unwraps a value is no bound" {
  expect bounded("ratio(x, y) is some(r) and x <= y") == ""
  expect bounded("holds(x, v => v <= y) is some(r)") == "x y"
}

test "a line that can't be followed alone is followed once a list's item is written into it" {
  expect bounded("[x + y].all(v => \{ low: Low = v; low <= 5 })") == ""

  // That's only so while it's in its block's braces, which a name for the block doesn't keep.
  expect bounded("[x + y].all(v => \{ w = \{ low: Low = v; low }; w <= 5 })") == "x y"
}

test "a line break that's taken for the end of a line may bound any field beside it" {
  (before, after) = each(("", ""), ("x != 3 and (", ")"), ("[", "].all(v => v)"))
  expect bounded("{before}every\n  u in [x + y] \{ u < 5 } or x < y{after}") == "x y"
}

test "a name isn't confused with a type, a function or a line that goes on" {
  expect bounded("\{ gap: Low = y - x; least: Low = 1; gap >= least }") == ""
  expect bounded("\{ max = y; max(x, 1) <= 5 and x < max }") == "x"
  expect bounded("\{\n  gap = y\n    - x\n  -gap <= 4\n}") == ""
}

// Conditions that have a value where the $ is, with the field that each one bounds, if any.
table Use     | value: Str                    | clause: Str       | bounds: Str {
  alias       | "x"                           | "$ <= 5"          | "x"
  scaled      | "2 * y"                       | "-$ >= -9"        | "y"
  constant    | "5"                           | "x <= $"          | "x"
  range_end   | "5"                           | "(0..=$).has(y)"  | "y"
  truth       | "x >= 5"                      | "$"               | "x"
  both_truths | "y > 5 or x > y"              | "not $"           | "y"
  in_string   | "y"                           | `"{$}".size == 1` | "y"
  twice       | "x + 1"                       | "x != $"          | "x"
  in_chain    | "y - x"                       | "$ <= y <= 9"     | "y"
  difference  | "y - x"                       | "$ <= 4"          | ""
  share       | "y - x"                       | "1 <= $ <= y / 4" | ""
  other       | "y"                           | "x <= $"          | ""
  either      | "x <= 5 or y <= 5"            | "$"               | ""
  both        | "x > 5 and y > 5"             | "not $"           | ""
  gap         | "x"                           | "$ != 3"          | ""
  remainder   | "y % 5"                       | "$ == 0"          | ""
  finite      | "x"                           | "$.is_finite()"   | ""
  chosen      | "if x > y \{ x } else \{ y }" | "$ <= 5"          | ""
}

// Lines that give the value in $ the name #.
table Naming    | lines: Str {
  plain         | "# = $"
  typed         | "#: Int = $"
  bracketed     | "# = ($)"
  next_line     | "# =\n    $"
  by_another    | "first_# = $; # = first_#"
  by_block      | "# = \{\n    inner = $\n    inner\n  }"
  beside_unused | "# = $\n  \n  _# = x + y"
}

// Puts the clause after the lines, as a block's last.
table Layout    | form: Str {
  one_line      | "\{ LINES; CLAUSE }"
  many_lines    | "\{\n  LINES\n  CLAUSE\n}"
  nested        | "\{\n  LINES\n  \{ CLAUSE }\n}"
  after_rule    | "x <= y and (\{ LINES\n  CLAUSE })"
  negated_twice | "not (\{\n  LINES\n  not (CLAUSE)\n})"
}

test "however values are named in a block, each bound is found, and no other" (
  first: (Use, Naming),
  more: List<(Use, Naming)>,
  layout: Layout,
) {
  var lines = List<Text>(), clauses = List<Text>(), expected = Set<Str>()
  for at, (use, naming) in [first].list() + more.first_items(3) {
    lines.push(naming.lines.replace("$", use.value).replace("#", "v{at}"))
    clauses.push(use.clause.replace("$", "v{at}"))
    expected.add(use.bounds)
  }

  joined = clauses.join(each(" and ", "\n    and ", " and\n    "))
  source = layout.form.replace("LINES", lines.join("\n  ")).replace("CLAUSE", joined)
  found = bounded_fields(source, ["x", "y", "origin"])
  for field in ["x", "y", "origin"] { expect found.has(field) == expected.has(field) }
}

test "a refusal is named for the fields that a condition uses, whatever it calls them" {
  (use, naming) = (each(Use.all), each(Naming.all))
  lines = naming.lines.replace("$", use.value).replace("#", "v")
  expect only_field("\{ {lines}; {use.clause.replace("$", "v")} }", ["x", "y"])
    == only_field(use.clause.replace("$", "({use.value})"), ["x", "y"])
}

// Other ways to give the value in $ the name v, and whether the package can always follow them.
table Scope   | form: Str                                  | is_followed: Bool {
  all_items   | "[$].all(v => CLAUSE)"                     | true
  all_twice   | "[\n  $,\n  $,\n].all(v => \{\n  w = v\n  CLAUSE\n})" | true
  not_any     | "not [$, $].any(v => not (CLAUSE))"        | true
  every_item  | "every v in [$] \{ CLAUSE }"               | true
  any_item    | "any v in [$] \{ CLAUSE }"                 | true
  every_index | "every at, v in [$] \{ at > 0 or CLAUSE }" | false
  mapped      | "[$].map(u => u).all(v => CLAUSE)"         | false
  passed_on   | "holds($, v => CLAUSE)"                    | false
  arm         | "match $ \{ v => CLAUSE }"                 | false
  later_arm   | "match some($) \{\n  none if x > y => false\n  some(v) => CLAUSE\n}" | false
  tuple       | "\{ (v, _) = ($, x + y); CLAUSE }"         | false
  tuple_is    | "($, x + y) is (v, 0..) and CLAUSE"        | false
  tuple_arm   | "(match ($, x + y) \{ (v, _) => CLAUSE }) == true" | false
  record_is   | "Pair \{ a: $, b: x + y } is Pair \{ a: v, b: 0.. } and CLAUSE" | false
  unwrapped   | "some($) is some(v) and CLAUSE"            | false
}

test "no bound is hidden by the name that a closure, an `every`, an arm or a pattern gives" {
  (use, scope) = (each(Use.all), each(Scope.all))
  clause = use.clause.replace("$", "v") + each("", " and x <= y")
  source = scope.form.replace("$", use.value).replace("CLAUSE", clause)
  found = bounded_fields(source, ["x", "y", "origin"])
  expect use.bounds == "" or found.has(use.bounds)
  expect not found.has("origin")
  if scope.is_followed { expect found.join(" ") == use.bounds }
}

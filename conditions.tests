fn bounded(source: Str) -> Text {
  bounded_fields(source, ["x", "y", "max_x", "origin", "min"]).join(" ")
}

test bounded {
  // Anything about one field may be a bound.
  "x is 1..=5"                                => "x"
  "x is 1..max_x_limit"                       => "x"
  "x <= 9m + 30s"                             => "x"
  "@x <= late"                                => "x"
  "self.x <= late"                            => "x"
  "x.abs() <= 4.0"                            => "x"
  "x * x <= 25"                               => "x"
  "x < 2 or x == 4"                           => "x"
  "x == x.clamp(1, 5)"                        => "x"
  "x / 6 != 1"                                => "x"
  "x % 100 <= 5"                              => "x"
  "x % 6 == x"                                => "x"
  "not x.is_finite()"                         => "x"
  "is_cool(max_x)"                            => "max_x"

  // So may one part of a longer condition.
  "x <= 5 and y <= 5"                         => "x y"
  "x <= y and\n  (y <= 5 and x != 3)"         => "y"
  "(x <= 5) and (x <= y)"                     => "x"
  "0 <= x <= y <= 9"                          => "x y"
  "x <= y < 1 << 3"                           => "y"
  "not (x > 5 or y > 5)"                      => "x y"
  "not x > y and not not y <= 5"              => "y"

  // A member, a function, a case or a string isn't a second field.
  "x <= limits.y"                             => "x"
  "min(x, 5) > 2"                             => "x"
  "x <= limit(:origin)"                       => "x"
  `x <= limit("a \" y")`                      => "x"

  // These compare several fields, or none.
  "x <= y"                                    => ""
  "x + y <= 7"                                => ""
  "(x + 1) * (y + 1) <= 7"                    => ""
  "x <= y <= max_x"                           => ""
  "x <= y and y <= max_x"                     => ""
  "x is 0..y"                                 => ""
  "x <= 5 or y <= 5"                          => ""
  "x <= 5 and y <= 5 or origin == :kenya"     => ""
  "not (x > 5 and y > 5)"                     => ""
  "not (3 < x < y)"                           => ""
  "if origin == :kenya and y > 2 \{ x <= 5 }" => ""
  "in_order(x, y)"                            => ""
  "is_sensible(self)"                         => ""

  // These leave the ends where they were.
  "x != 3"                                    => ""
  "3 != x and y % 5 == 0"                     => ""
  "x.seconds() % 5 == 0"                      => ""
  "x.is_finite() and not y.is_nan()"          => ""
}

// Conditions with the field that each one bounds, if any.
table Clause | source: Str                                    | bounds: Str {
  plain      | "x <= 5"                                       | "x"
  pattern    | "y is 1..=5"                                   | "y"
  labeled    | "x <= limit(y: 5, origin: :kenya)"             | "x"
  in_record  | "is_low(Probe \{ x: y })"                      | "y"
  spelled    | `"x is {y}, not \{x}".size < 9`                | "y"
  own_if     | "if x > 1 or x < 0 \{ x <= 5 } else \{ true }" | "x"
  compared   | "x <= y"                                       | ""
  passed_on  | "in_order(x: x, y: y)"                         | ""
  step       | "y % 5 == 0"                                   | ""
  if_and     | "if y > 2 and x > 1 \{ x != y }"               | ""
  if_or      | "if y > 2 \{ x != y } else if x < 1 or x > 2 \{ x < y }" | ""
  match_on   | "match x > 1 or x < 0 \{ true => y > 1; false => y < 9 }" | ""
}

type Wrapping = bare | parentheses | braces | negated_twice

test "however conditions are joined, each one's bound is found, and no other" (
  first: Clause,
  more: List<(Clause, Wrapping)>,
) {
  var source: Text = first.source, expected = Set.of([first.bounds])
  for (clause, wrapping) in more.first_items(6) {
    expected.add(clause.bounds)
    source = match wrapping {
      :bare => "{source} and {clause.source}"
      :parentheses => "{clause.source} and ({source})"
      :braces => "\{ {source} } and {clause.source}"
      :negated_twice => "not (not ({source}) or not ({clause.source}))"
    }
  }

  found = bounded_fields(source, ["x", "y", "origin"])
  for field in ["x", "y", "origin"] { expect found.has(field) == expected.has(field) }
}

test "no source makes it panic" (source: Text) { _ = bounded(source) }

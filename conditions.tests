fn bounded(source: Str) -> Text {
  bounded_fields(source, ["x", "y", "max_x", "origin", "min"]).join(" ")
}

test bounded {
  // Anything about one field may be a bound.
  "x is 1..=5"                                => "x"
  "x is 1..max_x_limit"                       => "x"
  "x <= 9m + 30s"                             => "x"
  "@x <= late"                                => "x"
  "self.x <= late"                            => "x"
  "x.abs() <= 4.0"                            => "x"
  "x * x <= 25"                               => "x"
  "x < 2 or x == 4"                           => "x"
  "x == x.clamp(1, 5)"                        => "x"
  "x / 6 != 1"                                => "x"
  "x % 100 <= 5"                              => "x"
  "x % 6 == x"                                => "x"
  "not x.is_finite()"                         => "x"
  "is_cool(max_x)"                            => "max_x"

  // So may one part of a longer condition.
  "x <= 5 and y <= 5"                         => "x y"
  "x <= y and\n  (y <= 5 and x != 3)"         => "y"
  "(x <= 5) and (x <= y)"                     => "x"
  "0 <= x <= y <= 9"                          => "x y"
  "x <= y < 1 << 3"                           => "y"
  "not (x > 5 or y > 5)"                      => "x y"
  "not x > y and not not y <= 5"              => "y"

  // A member, a function, a case or a string isn't a second field.
  "x <= limits.y"                             => "x"
  "min(x, 5) > 2"                             => "x"
  "x <= limit(:origin)"                       => "x"
  `x <= limit("a \" y")`                      => "x"

  // These compare several fields, or none.
  "x <= y"                                    => ""
  "x + y <= 7"                                => ""
  "(x + 1) * (y + 1) <= 7"                    => ""
  "x <= y <= max_x"                           => ""
  "x <= y and y <= max_x"                     => ""
  "x is 0..y"                                 => ""
  "x <= 5 or y <= 5"                          => ""
  "x <= 5 and y <= 5 or origin == :kenya"     => ""
  "not (x > 5 and y > 5)"                     => ""
  "not (3 < x < y)"                           => ""
  "if origin == :kenya and y > 2 \{ x <= 5 }" => ""
  "in_order(x, y)"                            => ""
  "is_sensible(self)"                         => ""

  // These leave the ends where they were.
  "x != 3"                                    => ""
  "3 != x and y % 5 == 0"                     => ""
  "x.seconds() % 5 == 0"                      => ""
  "x.is_finite() and not y.is_nan()"          => ""
}

test "no source makes it panic" (source: Text) { _ = bounded(source) }

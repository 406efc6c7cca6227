type Positive = Int where it >= 1
type Seven = Int where 7 <= it <= 7
type Vast = F64 where -1e308 <= it <= 1e308

data Unbounded { charge: F64 }
data HalfBounded { is_decaf: Bool, grams: Positive }
data Fixed { fan: Seven }
data Overflowing { charge: Vast }
data Leaky { is_decaf: Bool, passed: Bool }

fn complaint<R: record of Setting>() -> Text {
  _ = describe<R>() catch e { return e.message }
  "none"
}

test "a record that can't be scaled is refused, with the field named" {
  expect complaint<Unbounded>().starts_with("`charge` needs a lower and an upper bound")
  expect complaint<HalfBounded>().starts_with("`grams` needs a lower and an upper bound")
  expect complaint<Fixed>().starts_with("`fan` can't be scaled")
  expect complaint<Overflowing>().starts_with("`charge` can't be scaled")
  expect complaint<(Bool, Bool)>().contains("can't be a tuple")
}

test "the outcome can't be one of the settings" {
  expect complaint<Leaky>().starts_with("`passed` is what's predicted")
}

#!/bin/sh
# A program whose record has a bound that the package can't read doesn't build, and is told why.
# The same program builds once that's a plain range.
set -eu

mkdir -p tmp
folder=$(mktemp -d tmp/unreadable_bound.XXXXXX)
trap 'rm -r "$folder"' EXIT

run_with() {
  cat > "$folder/main.stet" <<STET
import roast_model

type Dial = Int where 0 <= it <= 10
data Roast { fan: Dial } where $1

fn main() { Console.print("{roast_model.encode(Roast { fan: 5 })}") }
STET
  stet run "$folder/main.stet" > "$folder/output" 2>&1
}

expect_output() {
  grep -qF "$1" "$folder/output" || { cat "$folder/output"; exit 1; }
}

if run_with 'fan is 1..=5'; then
  echo "it was built with a bound that can't be read"
  exit 1
fi
expect_output '`fan` may be bounded by `fan is 1..=5`'

if run_with '{
  doubled = 2 * fan
  doubled <= 10
}'; then
  echo "it was built with a bound behind a name"
  exit 1
fi
expect_output '`fan` may be bounded by'

run_with '1 <= fan <= 5'
expect_output '[1]'

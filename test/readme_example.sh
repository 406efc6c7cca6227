#!/bin/sh
# README.md's program, set up and run as it says, prints what's shown there.
set -eu

package=$PWD
folder=$(mktemp -d)
trap 'rm -r "$folder"' EXIT

# Prints README.md's first block of this kind.
block() {
  awk -v kind="$1" 'on && $0 == "```" { exit } on; $0 == "```" kind { on = 1 }' "$package/README.md"
}

cd "$folder"
eval "$(block sh | sed 's/PATH_TO_THIS_FOLDER/"$package"/')" > "$folder/setup"
block output > "$folder/shown"

block stet > src/main.stet
stet run | diff "$folder/shown" -

# It also gives the chance that a straight model would.
block stet | sed 's/, :curved)/)/' > src/main.stet
stet run | grep -F 'chance of a pass: 62.2%' > /dev/null
grep -qF '62.2%' "$package/README.md"

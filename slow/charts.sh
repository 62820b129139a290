#!/bin/sh
# Checks that charts 1 to 300 still have the stamps in slow/stamps.txt, and so are the same bays.
# Run it from the project's top. It takes up to a minute or two.
set -eu

stamps() {
  stet eval site/src/rules/edition.stet --for 20m --json \
    'number = each(1..=300); "chart {number} is {Edition.of(puzzle.find(number).bay).stamp}"' |
    grep -oE 'chart [0-9]+ is [0-9a-f]{16}'
}

if ! stamps | diff slow/stamps.txt - >&2; then
  echo "The charts above have been redrawn, or couldn't be made." >&2
  exit 1
fi

echo "All 300 charts are as they were."

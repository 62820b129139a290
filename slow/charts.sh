#!/bin/sh
# Checks that charts 1 to 300 are the bays that they were before the poor ones were passed over,
# apart from those twelve. Run it from the project's top. It takes a minute or two.
set -eu

sum=$(
  stet eval site/src/rules/edition.stet --for 20m --json \
    'number = each(1..=300); "chart {number} is {Edition.of(puzzle.find(number).bay).stamp}"' |
    grep -oE 'chart [0-9]+ is [0-9a-f]{16}' |
    grep -vE '^chart (38|72|85|98|106|114|131|185|190|192|242|247) ' |
    sha256sum | cut -c1-16
)

if [ "$sum" != 9fa52bf88f23b940 ]; then
  echo "Some chart has been redrawn, or couldn't be made." >&2
  exit 1
fi

echo "The other 288 charts are as they were."

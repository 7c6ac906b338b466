#!/bin/sh
# The example in README.md makes the extract that's shown there, apart from its time of receipt.
set -eu

project="$(dirname "$0")/.."
cp -r "$project/demo" demo
"$PROGRAM" demo/library --scanner demo/scanner --stacks demo/stacks \
  --extension txt --keep 1s --until-idle

sed -n '/^    {$/,/^    }$/s/^    //p' "$project/README.md" | grep -v '"received"' > shown
grep -v '"received"' demo/library/offices/alvarez/extracts/water-bill/extract.json | diff shown -

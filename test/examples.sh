#!/bin/sh
# Each of README.md's examples builds without a warning, and prints what README.md shows.
set -eu
. test/shared/importer.sh

for example in "$(readme_examples)"/*.stet; do
  test -f "$example" || fail "README.md has no examples"
  place="README.md:$(basename "$example" .stet)"
  shown=${example%.stet}.txt
  test -f "$shown" || fail "$place: no text block says what this example prints"

  cp "$example" src/main.stet
  stet check > checked.txt 2>&1 || fail "$place: $(cat checked.txt)"
  if grep -q 'warning' checked.txt; then fail "$place: $(cat checked.txt)"; fi

  stet build src/main.stet --dev -o example
  ./example > printed.txt || fail "$place: this example failed"
  diff "$shown" printed.txt || fail "$place: this example doesn't print what's shown"
done

#!/bin/sh
# README.md's examples run as shown.
set -eu
. test/shared/importer.sh

block stet 1 > src/main.stet
stet build src/main.stet --dev -o example
test "$(./example)" = 'clean the membranes: flow is down to 34'

block stet 2 > src/main.stet
stet build src/main.stet --dev -o example
test "$(./example)" = "$(block text 1)"

block stet 3 > src/main.stet
stet build src/main.stet --dev -o example
test "$(./example)" = "$(block text 2)"

block stet 4 > src/main.stet
stet build src/main.stet --dev -o example
test "$(./example)" = "$(block text 3)"

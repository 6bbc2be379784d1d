# Each script in test/ starts by reading this. It adds the package to a new program, as a user would,
# and moves to that program's folder.

package=$PWD
work=$(mktemp -d)
trap 'rm -rf "$work"' EXIT
cd "$work"

stet new . tool empty
stet add "$package" plant/skidflow > added.txt 2>&1
cat added.txt
grep -q 'added to deps' added.txt
if grep -q -i -E 'unproved|panic' added.txt; then exit 1; fi

# Prints README.md's Nth block in a language.
block() {
  awk -v fence='```'"$1" -v n="$2" '/^```/ { on = $0 == fence && ++seen == n; next } on' \
    "$package/README.md"
}

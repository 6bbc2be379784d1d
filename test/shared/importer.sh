# Each script in test/ starts by reading this. It adds the package to a new program, as a user would,
# and moves to that program's folder.

package=$PWD
work=$(mktemp -d)
trap 'rm -rf "$work"' EXIT
mkdir "$work/program"
cd "$work/program"

stet new . tool empty
stet add "$package" plant/skidflow > added.txt 2>&1
cat added.txt
grep -q 'added to deps' added.txt
if grep -q -i -E 'unproved|panic' added.txt; then exit 1; fi

# Prints a message, and fails the script.
fail() {
  echo "$1" >&2
  exit 1
}

# Writes each Stet block in README.md to LINE.stet in a new folder, whose path it prints. LINE is
# where the block starts. A text block that follows one is what it prints, and goes in LINE.txt.
readme_examples() {
  mkdir "$work/examples"
  awk -v folder="$work/examples" '
    $0 == "```stet" { example = folder "/" NR; file = example ".stet"; next }
    $0 == "```text" && example { file = example ".txt"; example = ""; next }
    /^```/ { file = ""; next }
    file { print > file }
  ' "$package/README.md"
  echo "$work/examples"
}

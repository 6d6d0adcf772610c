#!/bin/sh
# Does what README.md tells a user to: adds the package to a new program, and releases the example.
# The example's comment says what it prints. This script starts in the package's folder.
set -eu

package=$PWD
work=$(mktemp -d)
trap 'rm -rf "$work"' EXIT

name=$(sed -n 's|.*`stet add PATH/TO/THIS/FOLDER \([^`]*\)`.*|\1|p' README.md)
stet new "$work/app" tool empty
cd "$work/app"
stet add "$package" "$name"

rm -f src/*.tests
sed -n '/^```stet$/,/^```$/{/^```/!p;}' "$package/README.md" > src/main.stet
sed -n 's|.*Console\.print.*  // ||p' src/main.stet > "$work/expected"
test -s "$work/expected"

stet release
out/main > "$work/printed"
diff "$work/expected" "$work/printed"

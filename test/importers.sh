#!/bin/sh
# Releases programs that add the package. Such a release checks the package's generic code again,
# with less help from its claims, so it can refuse what the package's own proofs and tests accept.
# This script starts in the package's folder.
set -eu

package=$PWD
work=$(mktemp -d)
trap 'rm -rf "$work"' EXIT

stet new "$work/app" tool empty
cd "$work/app"
stet add "$package" local/treesketch

# Releases the program that's on standard input, and checks that it prints $1.
release() {
  cat > src/main.stet
  stet release
  out/main > "$work/printed"
  echo "$1" | diff - "$work/printed"
}

release '[0, 2]' <<'END'
import local/treesketch { Tree, find }

fn main() {
  document = Tree.of(1, id => if id < 3 { [id + 1] } else { [] })
  for found in find(Tree(1, [Tree(3)]), document, (part, node) => part == node) {
    Console.print("{found.nodes}")
  }
}
END

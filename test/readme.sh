#!/bin/sh
# Does what README.md tells a user to: runs the demo, adds the package to a new program, and releases
# each example. The text block after an example says what it prints. This script starts in the
# package's folder.
set -eu

package=$PWD
work=$(mktemp -d)
trap 'rm -rf "$work"' EXIT

# Prints the lines of README.md's one block in the language $1.
only_block() { sed -n "/^\`\`\`$1\$/,/^\`\`\`\$/p" "$package/README.md" | sed '1d;$d'; }

# The demo's block has its command, and then what that prints.
eval "$(only_block console | sed -n '1s/^\$ //p')" > "$work/printed"
test -s "$work/printed"
only_block console | sed 1d | diff - "$work/printed"

cd "$work"
eval "$(only_block sh | sed 's|PATH/TO/THIS/FOLDER|"$package"|')"

# Prints the lines of README.md's blocks in the language $1 that belong to example number $2.
block() {
  awk -v start="\`\`\`$1" -v wanted="$2" '
    $0 == "```stet" { example++ }
    /^```/ { inside = ($0 == start); next }
    inside && example == wanted
  ' "$package/README.md"
}

for example in $(seq "$(grep -c '^```stet$' "$package/README.md")"); do
  block stet "$example" > src/main.stet
  block text "$example" > "$work/expected"
  test -s "$work/expected"

  stet release > "$work/report" 2>&1 || { cat "$work/report"; exit 1; }

  # A `proved require` on a `pub` function makes each user's release prove our claims again, which
  # can take minutes. Such a function has to be `internal`.
  if grep '^Proved' "$work/report"; then exit 1; fi

  out/main > "$work/printed"
  diff "$work/expected" "$work/printed"
done

test -s "$work/printed"

# Runs the second example on another flat page, and checks that it prints $2. $1 has the section's
# children, with a | between them.
check_flat_page() {
  page="  page = Tree(\"section\", \"$1\".split('|').map(text => Tree(text)))"
  block stet 2 | sed "/^  page = /,/^  ])/c\\
$page" > src/main.stet
  stet run src/main.stet > "$work/printed"
  echo "$2" | diff - "$work/printed"
}

check_flat_page '# Mixer|Sold out|$40' '# Mixer: sold out'
check_flat_page '# Kettle|$24|was $30' '# Kettle: $24 (was $30)'

# One page has an offer for every sequence of up to four of these texts.
awk -v page="$work/page" -v expected="$work/expected" '
  function offer(children, was, prices, is_sold_out, room) {
    name = "# " ++count
    printf "%s%s|", name, children > page
    print name ": " (is_sold_out ? "sold out" : prices " (" (was ? was : "full price") ")") > expected
    if (room-- == 0) return

    offer(children "|was $30", was ? was : "was $30", prices, is_sold_out, room)
    offer(children "|was $35", was ? was : "was $35", prices, is_sold_out, room)
    offer(children "|$6", was, prices ? prices " or $6" : "$6", is_sold_out, room)
    offer(children "|$9", was, prices ? prices " or $9" : "$9", is_sold_out, room)
    offer(children "|Sold out", was, prices, 1, room)
    offer(children "|img", was, prices, is_sold_out, room)
  }

  BEGIN { offer("", "", "", 0, 4) }
'
check_flat_page "$(cat "$work/page")" "$(cat "$work/expected")"

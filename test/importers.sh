#!/bin/sh
# Releases programs that add the package. Such a release checks the package's generic code again,
# with less help from its claims, so it can refuse what the package's own proofs and tests accept.
# This script starts in the package's folder.
set -eu

package=$PWD
work=$(mktemp -d)
trap 'rm -rf "$work"' EXIT

stet new "$work/app" tool empty
cd "$work/app"
stet add "$package" local/treesketch

# Releases the program that's on standard input, and checks that it prints $1.
release() {
  cat > src/main.stet
  stet release
  out/main > "$work/printed"
  echo "$1" | diff - "$work/printed"
}

release '[0, 2]' <<'END'
import local/treesketch { Tree, find }

fn main() {
  document = Tree.of(1, id => if id < 3 { [id + 1] } else { [] })
  for found in find(Tree(1, [Tree(3)]), document, (part, node) => part == node) {
    Console.print("{found.nodes}")
  }
}
END

# Releases a program that searches and reads trees of several types. Standard input has the code
# that makes `tree`, which is a(b(c) d), from four `values`. What a release checks again depends on
# which calls share a function, so that code goes in the same one as the search.
release_maker() {
  release "$(yes '[0, 2, 3] [1, 3] 1 3 true' | head -n 5)" <<END
import local/treesketch { Tree, find }

data Element { name: Text, attributes: Map<Text, Text> = Map(), children: List<Element> = [] }

fn report<T: Copy + Equal>(values: [T]) {
$(cat)

  for found in find(Tree(0, [Tree(2), Tree(3)]), tree, (part, node) => values[part] == node) {
    children = tree.children(found.branch())
    wrapper = tree.parent(found.nodes[1]) else panic("only the root has no parent")
    is_b = tree.value(wrapper) == values[1]
    Console.print("{found.nodes} {children} {wrapper} {tree.end(wrapper)} {is_b}")
  }
}

fn main() {
  names: List<Text> = ["a", "b", "c", "d"]
  report([1, 2, 3, 4])
  report([0.5, 1.5, 2.5, 3.5])
  report(names)
  report("a b c d".words().list())
  report(names.map(name => Element { name }))
}
END
}

release_maker <<'END'
  tree = Tree(values[0], [Tree(values[1], [Tree(values[2])]), Tree(values[3])])
END

release_maker <<'END'
  var builder = treesketch.Builder(values[0])
  builder.open(values[1])
  builder.leaf(values[2])
  builder.close()
  builder.leaf(values[3])
  tree = builder.finish()
END

release_maker <<'END'
  tree = Tree<T>.of(values[0], value => match values.find(value) {
    some(0) => [values[1], values[3]]
    some(1) => [values[2]]
    else => []
  })
END

# No claim covers a closure that edits a variable, uses a port and can fail, as one that reads a
# database would.
release_maker <<'END'
  var calls = 0
  tree = Tree<T>.of(values[0], _ => {
    calls += 1
    Log.line("call {calls}")
    match calls {
      1 => [values[1], values[3]]
      2 => [values[2]]
      3 | 4 => []
      else => fail NoAnswer {}
    }
  })
END

# A user can have the package's rules proved for their own types and test, as README.md says.
release '["$24"]' <<'END'
import local/treesketch { Match, Tree, find, is_match }

data Word { text: Text, size: Int }

fn is_large(least: Int, word: Word) -> Bool { word.size >= least }

fn large_words(pattern: Tree<Int>, page: Tree<Word>) -> List<Match> {
  claim never panics
  claim terminates
  claim every found in result { is_match(pattern, page, is_large, found.nodes) }
  claim every nodes: List<Size> {
    if is_match(pattern, page, is_large, nodes) { not result.is_empty() }
  }

  find(pattern, page, is_large)
}

fn main() {
  page = Tree(Word { text: "Now", size: 9 }, [Tree(Word { text: "$24", size: 14 })])
  Console.print("{large_words(Tree(12), page).map(found => page.value(found.branch()).text)}")
}
END

# A pattern with marks and groups is written out for several types, and is also made by a Builder
# and by Tree.of. One of the tests edits a variable, uses a port and can fail.
release "$(yes '0 [[2, 3], []]' | head -n 7)" <<'END'
import local/treesketch { Builder, Occurrence, Piece, Tree, any_number, find_copies, group, one }

data Element { name: Text, attributes: Map<Text, Text> = Map(), children: List<Element> = [] }

fn print(roots: [Occurrence]) {
  for root in roots {
    prices = root.copies(1).map(offer => offer.copies(3).filter_map(price => price.node()))
    Console.print("{root.branch()} {prices}")
  }
}

fn report<T: Copy + Equal>(s: T, h: T, p: T) {
  pattern = one(s, [group(:repeated, [one(h), any_number(p)])])
  page = Tree(s, [Tree(h), Tree(p), Tree(p), Tree(h)])
  print(find_copies(pattern, page, (part, node) => part == node))
}

fn report_built() {
  page = Tree.of(0, id => if id == 0 { [2, 3, 3, 2] } else { [] })
  var builder = Builder<Piece<Int>>(:part(:one, 0)), calls = 0
  builder.open(:group(:repeated))
  builder.leaf(:part(:one, 2))
  builder.leaf(:part(:any_number, 3))
  builder.close()
  print(find_copies(builder.finish(), page, (part, node) => {
    calls += 1
    Log.line("call {calls}")
    if calls > 15 { fail NoAnswer {} }
    part == node
  }))

  followed = Tree<Piece<Int>>.of(:part(:one, 0), piece => match piece {
    :part(_, 0) => [:group(:repeated)]
    :group(_) => [:part(:one, 2), :part(:any_number, 3)]
    else => []
  })

  print(find_copies(followed, page, (part, node) => part == node))
}

fn main() {
  names: List<Text> = ["s", "h", "p"]
  report(1, 2, 3)
  report(0.5, 1.5, 2.5)
  report(names[0], names[1], names[2])
  report(names[0][..], names[1][..], names[2][..])
  report(Element { name: "s" }, Element { name: "h" }, Element { name: "p" })
  report_built()
}
END

# Both searches take a limit that's only known at run time, and stop before the test would fail. A user
# can have it proved that they get no more than they asked for.
release '[1, 2] [1, 2]' <<'END'
import local/treesketch { Match, Tree, find, find_copies, one }

data NotANumber {}

fn is_at_least(least: Int, text: Text) -> Bool { (text.to_int() else fail NotANumber {}) >= least }

fn first_large(page: Tree<Text>, limit: Size) -> List<Match> {
  claim if succeeds { result.size <= limit }

  find(Tree(5), page, is_at_least, limit)
}

fn main() {
  page = Tree<Text>("0", "7 8 9 1 2 oops".words().map(word => Tree<Text>(word)))
  limit = Env.args().size + 2
  plain = first_large(page, limit).map(found => found.branch())
  marked = find_copies(one(5), page, is_at_least, limit).map(root => root.branch())
  Console.print("{plain} {marked}")
}
END

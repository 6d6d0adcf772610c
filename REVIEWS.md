# Reviews

## 2027-01-08, at 7c07291
I found no wrong result from `find` or `find_copies`. There's one broken promise about time, and one
wrong answer in the demo. The notation is TICKET.md's, with `*` for any number and `[...]` for a group.

### Bugs
**1. `find_copies` can take time for the whole document, although it reached its limit.**
- Input: `s(h p)` in `b(s(h p) s(h p x x x …))`, with a limit of 1. That's a short record and then a
  long one, such as a summary followed by the page's main section.
- Right answer: branch 1, in a time that doesn't depend on how many x there are. The test is only asked
  about nodes 0 to 6, and README.md's "Cost" says "If a limit is reached, only the nodes that the test
  is asked about count toward the time and memory". The ticket says that the search "stops once it has
  that many".
- What it did: the result and the calls of the test are right, but the time grows as parts × all the
  nodes. It's about a fifth to a third of the time with no limit, so it's a cost and never a hang.
  In a released program:

  | Pattern | 200,000 x | 2 million | 20 million | 20 million, moved to after the second s |
  |-|-|-|-|-|
  | `s(h p)` | 0.25 ms | 2.4 ms | 24 ms | 0.012 ms |
  | `s(h p k? k? …)`, with 20 k | 2.6 ms | 30 ms | 260 ms | 0.014 ms |
  | The same, with 100 k | 13 ms | 140 ms | 1,300 ms | 0.031 ms |

  `find` takes at most 0.01 ms for `s(h p)` at each of those sizes.

**2. The demo reads a script or a style sheet as a price or a name.** Its two built-in pages are read
correctly, but README.md offers it as the program to start from.
- Input, to `print_offers` in demo/main.stet:
  `<section><h2>Kettle</h2><script>$(".buy").show()</script><s>$30</s><b>$24</b></section>`
- Right answer: `Kettle: was $30, now $24`, since a script isn't text on the page.
- What it did: it printed `Kettle: was $(".buy").show(), now $30`, which gives the old price as today's.
  Likewise, the heading `<h2><style>h2{color:red}</style>Kettle</h2>` gave the name `h2{color:red}Kettle`.

### For the owner to decide
These follow the rules, but could hurt a user. I ran each of them.
- **README's flat page only reads "Sold out" if no price follows it.** `# Mixer`, `Sold out`, `$40`
  prints `# Mixer: $40 (full price)`. So a last, sold-out offer followed by `Delivery`, `$5` is on sale
  for $5. Order loses a price too: `# Kettle`, `$24`, `was $30` prints `# Kettle:  (was $30)`. The warning
  covers missing members, but not ones in another order.
- **An optional part can be lost below the root too.** `s(d(h p?))` in `s(d(d(h) p))` gives no p, by
  step 3. README's advice, to make the root's test specific, doesn't help there.
- **`Tree.of` takes quadratic memory for values that own their children,** as README says. The obvious
  call, `Tree.of(root, x => x.kids)`, took 250 MB for a chain of 4,000.
- **A program that says `must not panic` can't be released with the package,** as README says. One that
  says `must only panic explicitly` can. A user's claim about what `find` finds also still isn't proved
  if the test compares floats.

You've already settled the other gaps that README names: a record that lacks a required member, an
optional part outside the smallest branch, and cycles. The first two behave as it says, and counting
nodes in `children_of` does stop a cycle.

### What else I tried, with no fault found
- 40,000 random searches against a new model, written from README's steps, with up to 14 parts and 260
  nodes, nested groups and many ties. They had no limit, or one from 0 to one more than there are
  results. Every node, the number of calls and the furthest node asked about were right.
- 900 deep, wide and repetitive documents of 600,000 nodes, with up to 40 parts. Both searches ran with
  no limit and with one that isn't reached. The slowest took 0.6 s.
- Released importers with `json.Node`s, with borrows, with a claim on a caller of `find_copies`, and
  with four searches at once whose test waits and itself searches.
- README's flat page with the same offer twice, and the demo with entities, capitals and nested offers.

### What's called proved
README.md now says that these three are only tested:
- **That one record doesn't swallow the next.** For `s([h p*]+)` in `s(h p h p)`, the claims allow a
  single copy of the group, with h 1 and p at 2 and 4. It's a true match, it's the earliest with those
  counts, and no copy can be added to it. The program rightly gives two copies.
- **That the proof about reading ahead sees every call of the test.** In a scratch copy, I made `find`
  call the test directly on the last node. `stet prove` passed, and five tests failed.
- **That `node()` returns its own copy's node.** `stet prove` passed with it returning the root's. The
  tests caught that too.

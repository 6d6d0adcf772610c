# Reviews

## 2027-01-08, at 7c07291
I found no wrong result from `find` or `find_copies`. There's one broken promise about time, and one
wrong answer in the demo. The notation is TICKET.md's, with `*` for any number and `[...]` for a group.

### Bugs
**1. `find_copies` can take time for the whole document, although it reached its limit.**
- Input: `s(h p)` in `b(s(h p) s(h p x x x …))`, with a limit of 1. That's a short record and then a
  long one, such as a summary followed by the page's main section.
- Right answer: branch 1, in a time that doesn't depend on how many x there are. The test is only asked
  about nodes 0 to 6, and README.md's "Cost" says "If a limit is reached, only the nodes that the test
  is asked about count toward the time and memory". The ticket says that the search "stops once it has
  that many".
- What it did: the result and the calls of the test are right, but the time grows as parts × all the
  nodes. It's about a fifth to a third of the time with no limit, so it's a cost and never a hang.
  In a released program:

  | Pattern | 200,000 x | 2 million | 20 million | 20 million, moved to after the second s |
  |-|-|-|-|-|
  | `s(h p)` | 0.25 ms | 2.4 ms | 24 ms | 0.012 ms |
  | `s(h p k? k? …)`, with 20 k | 2.6 ms | 30 ms | 260 ms | 0.014 ms |
  | The same, with 100 k | 13 ms | 140 ms | 1,300 ms | 0.031 ms |

  `find` takes at most 0.01 ms for `s(h p)` at each of those sizes.

**2. The demo reads a script or a style sheet as a price or a name.** Its two built-in pages are read
correctly, but README.md offers it as the program to start from.
- Input, to `print_offers` in demo/main.stet:
  `<section><h2>Kettle</h2><script>$(".buy").show()</script><s>$30</s><b>$24</b></section>`
- Right answer: `Kettle: was $30, now $24`, since a script isn't text on the page.
- What it did: it printed `Kettle: was $(".buy").show(), now $30`, which gives the old price as today's.
  Likewise, the heading `<h2><style>h2{color:red}</style>Kettle</h2>` gave the name `h2{color:red}Kettle`.

### For the owner to decide
These follow the rules, but could hurt a user. I ran each of them.
- **README's flat page only reads "Sold out" if no price follows it.** `# Mixer`, `Sold out`, `$40`
  prints `# Mixer: $40 (full price)`. So a last, sold-out offer followed by `Delivery`, `$5` is on sale
  for $5. Order loses a price too: `# Kettle`, `$24`, `was $30` prints `# Kettle:  (was $30)`. The warning
  covers missing members, but not ones in another order.
- **An optional part can be lost below the root too.** `s(d(h p?))` in `s(d(d(h) p))` gives no p, by
  step 3. README's advice, to make the root's test specific, doesn't help there.
- **`Tree.of` takes quadratic memory for values that own their children,** as README says. The obvious
  call, `Tree.of(root, x => x.kids)`, took 250 MB for a chain of 4,000.
- **A program that says `must not panic` can't be released with the package,** as README says. One that
  says `must only panic explicitly` can. A user's claim about what `find` finds also still isn't proved
  if the test compares floats.

You've already settled the other gaps that README names: a record that lacks a required member, an
optional part outside the smallest branch, and cycles. The first two behave as it says, and counting
nodes in `children_of` does stop a cycle.

### What else I tried, with no fault found
- 40,000 random searches against a new model, written from README's steps, with up to 14 parts and 260
  nodes, nested groups and many ties. They had no limit, or one from 0 to one more than there are
  results. Every node, the number of calls and the furthest node asked about were right.
- 900 deep, wide and repetitive documents of 600,000 nodes, with up to 40 parts. Both searches ran with
  no limit and with one that isn't reached. The slowest took 0.6 s.
- Released importers with `json.Node`s, with borrows, with a claim on a caller of `find_copies`, and
  with four searches at once whose test waits and itself searches.
- README's flat page with the same offer twice, and the demo with entities, capitals and nested offers.

### What's called proved
README.md now says that these three are only tested:
- **That one record doesn't swallow the next.** For `s([h p*]+)` in `s(h p h p)`, the claims allow a
  single copy of the group, with h 1 and p at 2 and 4. It's a true match, it's the earliest with those
  counts, and no copy can be added to it. The program rightly gives two copies.
- **That the proof about reading ahead sees every call of the test.** In a scratch copy, I made `find`
  call the test directly on the last node. `stet prove` passed, and five tests failed.
- **That `node()` returns its own copy's node.** `stet prove` passed with it returning the root's. The
  tests caught that too.

## 2027-01-08, a second review, at d53c589
I looked where the review above didn't, and found no bug in the package itself. There are two more wrong
answers in the demo. Each input below is for `print_offers` in demo/main.stet, unless it says otherwise.

### Bugs
**1. The demo skips a price that follows `&nbsp;`, and prints a later amount as today's price.**
- Input: `<section><h2>Kettle</h2><s>$30</s>&nbsp;$24<p>Delivery <b>$5</b></p></section>`
- Right answer: `Kettle: was $30, now $24`, which it prints if the space is a plain one. The page looks
  the same either way, and the price is one run of text, as the demo asks.
- What it did: it printed `Kettle: was $30, now $5`, and did the same with `&thinsp;`. Without the
  delivery line, it printed no offer and no error.

**2. The demo joins the words on either side of a line break in a name.**
- Input: `<section><h2>Kettle 1<br>2 litres</h2><s>$30</s><b>$24</b></section>`
- Right answer: a name that keeps the 1 and the 2 apart, as the page does.
- What it did: it printed `Kettle 12 litres`. Likewise, `Kettle<br>2 litres` gave `Kettle2 litres`.

The earlier review's bug 2 also happens with other text that a page doesn't show:
- `<section><h2>Kettle</h2><template><b>$0</b></template><s>$30</s><b>$24</b></section>` printed
  `Kettle: was $0, now $30`. A `<span hidden>` was read as a price too.
- An icon in the heading, with `<svg><title>Star</title>…</svg>`, gave the name `StarKettle`.

### For the owner to decide
These follow the rules, but could hurt a user. I ran each of them.
- **One inner section can hide all the offers on README's flat page.** I gave that program a section with
  `# Kettle`, `$24`, `# Mug`, `$6` and then an inner section with just `# Reviews`. It printed only
  `# Reviews:  (full price)`. README warns about copies outside the smallest branch. But its other advice,
  to require only the heading, lets any inner section with a heading do this, and it doesn't say so.
- **If no offer matches, the demo prints the page around them as one.** Take the two old prices out of its
  own `redesigned_page`, or change each h3 to h4. It prints `Winter sale: was $5, now $50`, from the line
  about delivery.
- **The demo cuts short a price that has markup inside it,** as its comment says. `<span>$</span>24` is
  printed as `$`, and `$1<span>,024</span>` as `$1`, with no error.

### What else I tried, with no fault found
- 21,000 searches of 3,000 documents built from a known answer, by writing a pattern out with random
  counts and adding wrappers and unrelated nodes. They had up to 167 parts and 22,637 nodes, and every limit
  from 0 to one more than there are results, or none. The nodes, the number of calls and the furthest
  node asked about were right.
- Those ran through a library released for Python. Its JavaScript and Wasm releases gave the same answers
  on 3,559 of them, and searched flat and deep documents of 1.5 million nodes in under 2 s each.
- The ticket's "Today's programs build … and are as fast", against b32eb55. Five importers with claims of
  their own are released with both versions. Large searches are within 2%, and a search of up to four
  nodes takes 5 to 35 ns more, which is about a tenth.
- README's "up to three times as long" for a limit that isn't reached, at the worst sizes from 4 nodes
  to a million. The most was 3.2 times, on a search that took under 1 µs.
- Released importers with a `const` pattern, and with values that are unique, optional, empty or trees
  themselves. One result read on several cores at once, and a server whose callers share a tree.
- The demo on an empty page, on pages cut off inside an offer, which it refuses, on 200,000 offers, and
  on a million nested sections. Each took under a second.

# Notes

## Open questions about the spec
- **What does it mean for a match to finish earliest?** It's taken to be about closing tags. A node
  finishes after all of its descendants, and before any node to its right. So of two nested nodes
  that could both stand for a part, the inner one is chosen, even if the outer one would let a
  deeper part match sooner. With the pattern `a(b(c))` and the document `a(b(c b(c)))`, the match
  has the second `b` and the second `c`.
- **Are there several results, or one?** "The deepest branches" is taken to mean every branch that
  contains the pattern and has no smaller branch inside it that does, whatever its distance from
  the root. A section that holds one match, and also a subsection with another, gives only the
  subsection's.
- **Should `Tree.of` protect against data that isn't a tree?** It doesn't. It runs out of memory on
  a cycle, and a node that's reached twice becomes two nodes, so 25 ids that each list the next one
  twice make 33 million. A caller with untrusted links has to count its calls of `children_of`, and
  fail. The alternative is an option that limits the number of nodes.

## Rules that must always hold
1. Every part of my pattern gets a node of its own, and that node passed my test.
2. The matched nodes have exactly my pattern's ancestry and left-to-right order.
3. If my pattern is anywhere in a branch, I get a result in that branch.
4. No branch that I get has a smaller branch inside it that contains the pattern, and I get no
   branch twice.
5. Adding wrappers or unrelated nodes to a document never makes my pattern stop being found.
6. When several matches fit in a branch, I get the one that finishes earliest.

## Other rules
- A tree always has exactly one root, so there's no empty pattern or document. To search several
  trees at once, put them under a root of your own, which the test is asked about too.
- A `Builder.close` that fails changes nothing. The root is only closed by `finish`.
- Two trees are `==` if they have the same shape and equal values.

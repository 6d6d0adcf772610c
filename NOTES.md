# Notes

## Rules that must always hold
A pattern with marks or groups is matched as it's written out with a result's copies, but its
branches are those of its core. Rules 1 to 5 are about the whole list of results, before any limit.

1. Every part of my pattern gets a node of its own that passed my test, and those nodes have exactly
   my pattern's ancestry and left-to-right order.
2. I get one result for each branch that contains my pattern and has no smaller branch inside it
   that does, and no others.
3. Adding wrappers or unrelated nodes to a document never makes my pattern stop being found.
4. When several matches fit in a branch, I get the one that finishes earliest, by closing tags.
5. Every count of copies is one that its mark allows, and no further copy that a mark allows could
   be added to a result while its other nodes stay where they are.
6. With a limit, I get the first results of the whole list: as many as my limit, or as many as there
   are if that's fewer.
7. When the limit is reached, my test is never asked about a node beyond twice the count of nodes up
   to the end of my last result's branch, and the nodes that it isn't asked about add nothing to the
   search's time or memory, whatever the document's shape. With a limit of 0, it's never called.
8. My test is called at most once for each node and part. If a call fails, the search fails in the
   same way.
9. Adding text that a page doesn't show, with tags that pair up, or changing one kind of white space
   for another in its text, never changes which offers and amounts the demo gives.

## Other rules
- A tree always has exactly one root, so there's no empty pattern or document. To search several
  trees at once, put them under a root of your own, which the test is asked about too.
- A group needn't be marked, and then has one copy. A required group counts as a required member of
  the group that it's in.
- A pattern is refused whatever the document, before the test is first called, and even if the fault
  is under an optional part. Of several faults, the first as written is reported, and a root that's
  a marked group is refused for being a group.
- The test is asked about the nodes in document order, and for each node about the parts in order.
  So if several calls would fail, the search fails as the first of those does.
- The demo prints a run of white space inside a price's text as one plain space, as it does in a name.
- Only 0 to 9 count as the digits that continue a price in the demo.
- If an offer on README's flat page has several old prices, the first is printed.

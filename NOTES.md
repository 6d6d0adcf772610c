# Notes

## Open questions about the spec
- In the demo, a price takes in text from "its section". Which is that, if sections nest? It's taken
  to be the innermost one around the price, with all that's inside it. So within an offer,
  `<section>$24</section>.99` is $24, and `$24<section>.99</section>` is $24.99.
- Does rule 13 cover unshown markup whose tags don't pair up, such as `<div hidden><p>$1</div>`? It's
  taken not to. The demo refuses that page, since it would have to guess where the hidden part ends.

## Rules that must always hold
For a pattern with marks or groups, rules 1, 2 and 6 are about the pattern written out with a
result's copies, and rules 3 to 5 are about its core. A limit only cuts the list of results short, so
rules 3, 5 and 9 are about the whole list.

1. Every part of my pattern gets a node of its own, and that node passed my test.
2. The matched nodes have exactly my pattern's ancestry and left-to-right order.
3. If my pattern is anywhere in a branch, I get a result in that branch.
4. No branch that I get has a smaller branch inside it that contains the pattern, and I get no
   branch twice.
5. Adding wrappers or unrelated nodes to a document never makes my pattern stop being found.
6. When several matches fit in a branch, I get the one that finishes earliest, by closing tags.
7. Every count of copies is one that its mark allows.
8. Nothing is left behind: no further copy that a mark allows could be added to a result while its
   other nodes stay where they are.
9. I get one result for each branch that my pattern's core gives, and no others.
10. With a limit, I get the first results of the whole list: as many as my limit, or as many as
    there are if that's fewer.
11. When the limit is reached, my test is never asked about a node beyond twice the count of nodes
    up to the end of my last result's branch. With a limit of 0, it's never called.
12. My test is called at most once for each node and part. If a call fails, the search fails in the
    same way.
13. Adding text that a page doesn't show, or changing one kind of white space for another in its
    text, never changes which offers and amounts the demo gives.
14. Once a limit is reached, nodes that my test isn't asked about add nothing to a search's time or
    memory, whatever the document's shape.

## Other rules
- A tree always has exactly one root, so there's no empty pattern or document. To search several
  trees at once, put them under a root of your own, which the test is asked about too.
- A `Builder.close` that fails changes nothing. The root is only closed by `finish`.
- Two trees are `==` if they have the same shape and equal values.
- A group needn't be marked, and then has one copy. A required group counts as a required member of
  the group that it's in.
- A pattern is refused whatever the document, before the test is first called, and even if the fault
  is under an optional part. Of several faults, the first as written is reported.
- A call of the test that fails while the search is reading ahead fails the search too, even though
  the results that were asked for lie before that node.
- The demo prints a run of white space inside a price's text as one plain space, as it does in a name.
- Only 0 to 9 count as the digits that continue a price in the demo.
- If an offer on README's flat page has several old prices, the first is printed.

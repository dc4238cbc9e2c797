# Notes

## Open questions
- **Does a stub take up room?** SPEC.md gives weights to nodes alone, so a stub weighs nothing. A
  node has one link for each child, cut or not, so a caller can count links in the node's weight.
  Otherwise a piece that's within its capacity may still hold any number of stubs.
- **Is "a given number" of pieces exact, or an upper limit?** It's taken as exact, even where fewer
  pieces would be as light. If too few links may be cut to make that many, the call fails.
- **Should a piece say which tree it's from?** SPEC.md doesn't ask for that, so it doesn't. If another
  tree's piece takes the place of a lost one and fits, joining can't tell, and rule 7 doesn't help.
  The likeliest case is a stale page: add a node, split again, miss one page's write, and joining can
  give the old tree with no error. Catching that would take a new field in every stored piece, such
  as a version that the caller passes when splitting.

## Rules that must always hold
1. Every node lands in exactly one piece, and each piece is connected.
2. Joining the pieces, in any order, gives back the tree that was split.
3. A link that I pinned is never cut.
4. Under a capacity, no piece is overweight, and no fewer connected pieces would do.
5. A capacity is refused only if an uncuttable group is too heavy for it, and that group is named.
6. If I ask for a number of pieces I get that many, and the heaviest couldn't be any lighter.
7. If a piece is lost or repeated, joining says so, and never gives me part of a tree.

## Other rules
- The heaviest piece is made as light as possible. The lightest may be much lighter, but it's only
  weightless if too few uncuttable groups have any weight.
- When one uncuttable group is the heaviest piece by itself, the next is made as light as possible.
- If ties leave pieces to spare, the heaviest pieces are halved to make up the number.
- If several uncuttable groups are too heavy, the heaviest is named, and the first of those in a tie.
- If several pieces are lost or repeated, the one with the lowest number is named.
- The same tree and the same limit always give the same pieces.
- `from_rows` numbers the nodes depth first, and ignores a pin on the root, which has no link.

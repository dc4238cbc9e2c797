# Notes

## Open questions
None.

## Rules that must always hold
1. Every node lands in exactly one piece, and each piece is connected.
2. Joining the pieces, in any order, gives back the tree that was split.
3. A link that I pinned is never cut.
4. Under a capacity, no piece is overweight, and no fewer connected pieces would do.
5. A capacity is refused only if an uncuttable group is too heavy for it, and that group is named.
6. If I ask for a number of pieces I get that many, and the heaviest couldn't be any lighter.
7. If a piece is lost or repeated, joining never gives me part of a tree. It says so, unless the
   labels differ, which it says first.
8. Pieces with different labels are never joined into a tree, and the error tells me truly which
   pieces have which label.
9. A label changes nothing else. The pieces of one split, with a label or without, keep every rule
   above.

## Other rules
- A number of pieces is exact, and isn't an upper limit, even where fewer pieces would be as light.
  If too few links may be cut to make that many, the call fails.
- A stub weighs nothing in either way of splitting, so a piece that's within its capacity may hold
  any number of stubs.
- The heaviest piece is made as light as possible. The lightest may be much lighter, but it's only
  weightless if too few uncuttable groups have any weight.
- When one uncuttable group is the heaviest piece by itself, the next is made as light as possible.
- If ties leave pieces to spare, the heaviest pieces are halved to make up the number.
- If several uncuttable groups are too heavy, the heaviest is named, and the first of those in a tie.
- If several pieces are lost or repeated, the one with the lowest number is named.
- The same tree and the same limit always give the same pieces.
- `from_rows` numbers the nodes depth first, and ignores a pin on the root, which has no link.
- Pieces that were stored before there were labels still read, and have none. The JSON of a piece
  with no label doesn't mention one.
- The message for different labels shows the first two in full, quoted as in JSON, so it's one line
  whatever they hold. It has no piece's number, and no count.

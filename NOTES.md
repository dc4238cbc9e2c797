# Notes

## Rules that must always hold
1. Every node lands in exactly one piece. Each piece of a split is connected, though a packed one
   needn't be.
2. A link that I pinned is never cut, and every node that I listed starts a piece. So if I list a
   node that I pinned, the split is refused, and names the lowest such node. An unknown id, or a
   group that's too heavy, is reported first.
3. Under a capacity, no piece is overweight, and a packed piece's stubs count. After a split, no
   fewer connected pieces would do that keep rule 2.
4. A split's capacity is refused only if an uncuttable group is too heavy for it, and that group is
   named. If my stub weighs at most half of the capacity, packing is refused only when no packing
   would do, and the group that needs most is named.
5. If I ask for a number of pieces I get that many, and the heaviest couldn't be any lighter.
6. Packing wastes no page: no piece fits in place of its stub, or together with the piece of the
   stub beside it.
7. A packed stub tells me truly how many children it stands for. If its count is wrong, joining
   refuses it.
8. Joining the pieces, in any order, gives back the tree that was split or packed, even if piece 0
   has no `tree_size`. A mix of pieces from any splits or packings of one tree is refused, or gives
   that tree.
9. Joining never gives me part of a tree. If a piece is lost or repeated it says so, even of a piece
   with only stubs. Nor does it give me fewer nodes than were in the tree that piece 0 came from,
   unless that piece has no `tree_size`, or that field has been altered.
10. Pieces with different labels are never joined into a tree. That's reported ahead of any other
    fault, and the error tells me truly which pieces have which label. A label changes nothing else,
    so the pieces of one split or packing keep every rule here, with a label or without.
11. A program that says `must not panic` can use every call, and be released.

## Other rules
- The same tree and the same limits always give the same pieces.
- After `split_into`, a piece is only weightless if too few uncuttable groups have any weight.
- When one uncuttable group is the heaviest piece by itself, `split_into` makes the next as light as
  possible.
- If ties leave `split_into` with pieces to spare, the heaviest are halved to make up the number.
- A split frees the memory that it used to choose its cuts before it makes its pieces.
- A negative id in my list is refused like any other that isn't in the tree.
- Packing leaves children where they are if a page of them would weigh no more than its stub.
- Joining ignores a `tree_size` on any piece but piece 0.
- The message for different labels shows the first two in full, quoted as in JSON, so it's one line
  whatever they hold. It has no piece's number, and no count.

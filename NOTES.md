# Notes

## Rules that must always hold
1. Every node lands in exactly one piece. Each piece of a split is connected, though a packed one
   needn't be.
2. Joining the pieces, in any order, gives back the tree that was split or packed, even if they were
   stored before piece 0 had a `tree_size`.
3. A link that I pinned is never cut, even if I list the node that it pins.
4. Under a capacity, no piece is overweight, and a packed piece's stubs count. After a split, no
   fewer connected pieces would do that start one at every node that I listed.
5. A split's capacity is refused only if an uncuttable group is too heavy for it, and that group is
   named. If my stub weighs at most half of the capacity, packing is refused only when no packing
   would do, and the group that needs most is named.
6. If I ask for a number of pieces I get that many, and the heaviest couldn't be any lighter.
7. If a piece is lost or repeated, joining never gives me part of a tree. It says so, even of a
   piece with only stubs, unless the labels differ, which it says first.
8. Pieces with different labels are never joined into a tree, and the error tells me truly which
   pieces have which label.
9. A label changes nothing else. The pieces of one split or packing, with a label or without, keep
   every rule here.
10. Packing wastes no page: no piece fits in place of its stub, or together with the piece of the
    stub beside it.
11. A packed stub tells me truly how many children it stands for. If its count is wrong, joining
    refuses it.
12. A mix of pieces from any splits or packings of one tree is refused, or gives that tree.
13. Whenever I get pieces, every node that I listed starts one.
14. Joining never gives me fewer nodes than were in the tree that piece 0 came from, unless that
    piece was stored before it had a `tree_size`, or that field has been altered.
15. A program that says `must not panic` can use every call, and be released.
16. If I list a node that I pinned, the split is refused, and names the lowest such node. An unknown
    id, or a group that's too heavy, is reported first.

## Other rules
- A number of pieces is exact, and isn't an upper limit, even where fewer pieces would be as light.
  If too few links may be cut to make that many, the call fails.
- A stub weighs nothing in `split` and `split_into`, so a piece that's within its capacity may hold
  any number of stubs.
- The heaviest piece is made as light as possible. The lightest may be much lighter, but it's only
  weightless if too few uncuttable groups have any weight.
- When one uncuttable group is the heaviest piece by itself, the next is made as light as possible.
- If ties leave pieces to spare, the heaviest pieces are halved to make up the number.
- If several uncuttable groups are too heavy, the heaviest is named, and the first of those in a tie.
- If several pieces are lost or repeated, the one with the lowest number is named.
- Joining ignores a `tree_size` on any piece but piece 0.
- The same tree and the same limits always give the same pieces.
- A negative id in my list is refused like any other that isn't in the tree.
- A stub of exactly half the capacity is allowed.
- Packing leaves children where they are if a page of them would weigh no more than its stub.
- A packing that takes one piece has no run, but its nodes needn't be in a split's order.
- `from_rows` numbers the nodes depth first, and ignores a pin on the root, which has no link.
- Pieces that were stored before there were labels still read, and have none. The JSON of a piece
  with no label doesn't mention one.
- The message for different labels shows the first two in full, quoted as in JSON, so it's one line
  whatever they hold. It has no piece's number, and no count.

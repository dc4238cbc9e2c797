# Reviews

## 2027-01-07, at 544446d
No bug found.

### What I tried
All of it ran in separate projects that add the package, and none of it is committed.
- About 210,000 calls of `split_into` and `split_at`, with many ties, weightless nodes, pins, huge
  weights and bad ids. Trees of up to 11 nodes were compared with a search of all cuts. That covered
  the notes' rules on weightless pieces and on the second heaviest piece.
- 48,000 calls of `pack` on trees of up to 200 nodes, at and around the least capacity, for its
  refusals and the three rules that README.md says are only tested.
- Every result above through JSON, bytes and `join`. Pieces that were written by the versions before
  labels and before packing still read and join.
- About 79,000 shuffled sets of pieces, each with one number, pin or list damaged. None panicked,
  and none joined into a tree of another shape. A changed pin may go unnoticed, as a value does.
- 40 trees of a million nodes: stars, combs, brooms and random ones, with skewed weights and up to
  90% pins. `split_into` took at most 4 s, and `split_at`, `pack` and `join` each under 1 s.
- Weights and capacities at the largest Int, rows that aren't a tree, empty and odd labels, lists of
  `Id` for `split_at`, and values that are records, optionals, bytes or pieces. A program with those
  types of value also passed `stet release`.

### Gaps for the owner to decide
README.md or NOTES.md names each of these, so I don't count them as bugs. The worst is first.
1. **Without labels, a stale page silently drops nodes.** Take paths of two nodes and of three, and
   call `split_at([1], 10)` on each. Piece 0 of the longer and piece 1 of the shorter join into a
   tree of two nodes, with no error. Labels stop that, but a call has none by default.
2. **A piece that has lost its last node still joins.** In piece 1 of that longer path, remove node
   2 and the link to it. `join` returns two nodes, though the piece's `weight` still says 2. A label
   doesn't help. Should the pieces record how many nodes the tree has? That would catch gap 1's
   example too.
3. **A split's piece may be far larger than a page.** A root with 10,000 leaves, all of weight 1, at
   capacity 10 gives a piece 0 with 9,991 stubs. `pack` weighs stubs but takes no list, so no call
   both starts a message at each chapter and counts its links.
4. **Listing a pinned node is refused,** with `PinnedNode`. That's the open question in NOTES.md.
5. **A negative weight or capacity panics,** as in `split(capacity)` with a computed -1, where a
   negative id or count gives an error that can be caught.

# Reviews

## 2027-01-07, at 544446d
No bug found.

### What I tried
All of it ran in separate projects that add the package, and none of it is committed.
- About 210,000 calls of `split_into` and `split_at`, with many ties, weightless nodes, pins, huge
  weights and bad ids. Trees of up to 11 nodes were compared with a search of all cuts. That covered
  the notes' rules on weightless pieces and on the second heaviest piece.
- 48,000 calls of `pack` on trees of up to 200 nodes, at and around the least capacity, for its
  refusals and the three rules that README.md says are only tested.
- Every result above through JSON, bytes and `join`. Pieces that were written by the versions before
  labels and before packing still read and join.
- About 79,000 shuffled sets of pieces, each with one number, pin or list damaged. None panicked,
  and none joined into a tree of another shape. A changed pin may go unnoticed, as a value does.
- 40 trees of a million nodes: stars, combs, brooms and random ones, with skewed weights and up to
  90% pins. `split_into` took at most 4 s, and `split_at`, `pack` and `join` each under 1 s.
- Weights and capacities at the largest Int, rows that aren't a tree, empty and odd labels, lists of
  `Id` for `split_at`, and values that are records, optionals, bytes or pieces. A program with those
  types of value also passed `stet release`.

### Gaps for the owner to decide
README.md or NOTES.md names each of these, so I don't count them as bugs. The worst is first.
1. **Without labels, a stale page silently drops nodes.** Take paths of two nodes and of three, and
   call `split_at([1], 10)` on each. Piece 0 of the longer and piece 1 of the shorter join into a
   tree of two nodes, with no error. Labels stop that, but a call has none by default.
2. **A piece that has lost its last node still joins.** In piece 1 of that longer path, remove node
   2 and the link to it. `join` returns two nodes, though the piece's `weight` still says 2. A label
   doesn't help. Should the pieces record how many nodes the tree has? That would catch gap 1's
   example too.
3. **A split's piece may be far larger than a page.** A root with 10,000 leaves, all of weight 1, at
   capacity 10 gives a piece 0 with 9,991 stubs. `pack` weighs stubs but takes no list, so no call
   both starts a message at each chapter and counts its links.
4. **Listing a pinned node is refused,** with `PinnedNode`. That's the open question in NOTES.md.
5. **A negative weight or capacity panics,** as in `split(capacity)` with a computed -1, where a
   negative id or count gives an error that can be caught.

## 2027-01-07, second review, at 2b52fb1
No bug found. The code is the same as above, so I looked where that review didn't.

### What I tried
All of it ran in separate projects that add the package, and none of it is committed.
- Trees of 12 to 101 nodes, which are too large for a search of all cuts, against an exact model of
  another kind. That was 240,000 calls of `split_into`, at every count and with the notes' rules on
  weightless pieces and the second heaviest, and 30,000 of `split_at`.
- 24,000 packings of 200 to 5,200 nodes, mostly near the least capacity, for the three rules that
  are only tested.
- About two million pieces that were damaged as stored JSON or bytes: cut short at each byte, with
  each bit flipped, a byte dropped, a tail of zeros, or written twice. None panicked, and none
  joined into a tree of another shape.
- Trees of a million nodes through JSON and bytes, from one piece to a million.
- Input meant to be slow: a chain of a million index pages, 50 pages that each list the next twice,
  ids that share their low bits, a million rows in a cycle, a value of 100 MB, and a star of a
  million nodes at nine pairs of capacity and stub weight. No call took much over 1 s.
- Builds for JavaScript and Wasm. They gave the native build's pieces and errors for 2,000 trees,
  some with weights over 2^53, and for three of 200,000 nodes.
- Values that are floats (with NaN), empty records, Maps, nested optionals, recursive variants or
  trees, and workers that change their pieces in tasks. The compiler refuses a caller that forges a
  `Tree` or edits its lists.
- Today's JSON, read by the versions before labels and before packing. Both refuse a packed stub.

### More gaps for the owner to decide
The five above are still open. None of these breaks a rule. The worst is first.

6. **A reader that was built before labels silently joins stale pages.** Take gap 1's two pieces,
   label them "v2" and "v1", and send them as JSON. The old reader drops the labels and returns a
   tree of two nodes, with no error. README.md says to upgrade the readers first. Should an old
   reader refuse a labeled piece, as it does a packed stub?
7. **`split_into` can't share out a wide tree.** A root with 1,000 leaves, all of weight 1, gives
   four workers pieces that weigh 998, 1, 1 and 1. No connected pieces do better, and NOTES.md says
   that the lightest may be much lighter. But README.md offers the call to "share the tree evenly",
   and `pack`, whose pieces siblings can share, takes no count.
8. **A program that says `must not panic` can't be released if it splits or packs.** With that line,
   and just `Tree<Text>.new("a", 1).split(1)`, `stet prove` says that `split` may panic. It says the
   same of `split_at`, `split_into` and `pack`, but not of `add` or `join`. I saw no panic, and a
   caller of `split` does pass with `claim never panics` or `must only panic explicitly`. README.md
   says that no call panics, and doesn't mention this.

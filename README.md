# treecut

This package cuts a large tree into pieces, and joins them again. Use it to store a tree in pages,
send it in messages or hand it out to workers. You give each node a weight, such as its size in
bytes, and pin any links that must stay uncut. The package can then make the fewest connected pieces
under a size limit, make a given number of balanced ones, or pack pages that siblings share.

## Splitting and joining a tree

Add the package to a Stet project with `stet add PATH/TO/THIS/FOLDER trees/treecut`. This program
splits a book into pages that each weigh at most 8, and joins them in another order. Save it as
src/main.stet, and run it with `stet run src/main.stet`.

```stet
import trees/treecut { Tree, root }

fn main() {
  var book = Tree<Text>.new("Book", 1)  // A node has a value and a weight.
  chapter = book.add(root, "Chapter", 4)
  figure = book.add(chapter, "Figure", 6)
  _ = book.add(figure, "Caption", 1, is_pinned: true)  // Its link to the figure is never cut.
  _ = book.add(root, "Index", 3)

  pages = book.split(8)
  for page in pages {
    Console.print("{page.number}: {page.nodes.map(node => node.value).join(", ")}")
  }

  Console.print("{treecut.join(pages.reversed()) == book}")
}
```
```text
0: Book, Chapter, Index
1: Figure, Caption
true
```
[demo/main.stet](demo/main.stet) also follows stubs, handles a refusal and sends pieces as JSON.

## Choosing a call

| Choose | When |
|-|-|
| `split` | Each piece has to be one connected subtree, you want the fewest, and links take no room. |
| `split_at` | You want what `split` gives, and some nodes, such as chapters, each have to start a piece. |
| `split_into` | You have a number of workers, each needs one connected subtree, and the heaviest should be as light as it can be. The shares needn't be even. |
| `pack` | Pieces are pages or messages of a fixed size, and a node may have many children, or links take room. `split` gives each child that it cuts off a piece of its own, however small. |

A *stub* stands where a link was cut. Only `pack` weighs stubs, so a split's piece may hold any
number of them, and be far larger than a page. No call both weighs stubs and takes a list of nodes.

**`split_into` can't share out a wide tree.** A root with 1,000 leaves, all of weight 1, gives four
workers 998, 1, 1 and 1, and no connected pieces do better. [Packing](#packing) serves such a tree,
since siblings can share a piece: `pack(251, stub_weight: 0)` gives 248, 251, 251 and 251. It takes
a capacity and not a count, so start from the total weight divided by the number of workers, and
raise that if it's refused or makes too many pieces.

## Calls

| Call | What it does | Fails with |
|-|-|-|
| `Tree<T>.new(value, weight)` | Starts a tree, whose one node has the id `root`. | |
| `tree.add(parent, value, weight, is_pinned: false)` | Adds a last child, and returns its id. | `UnknownParent`, `WeightOverflow` |
| `Tree.from_rows(rows)` | Makes a tree from rows in any order, and also returns each row's id. | `RowsError`, `WeightOverflow` |
| `tree.split(capacity, label: none)` | Makes the fewest pieces that each weigh at most `capacity`. | `Overweight`, which lists the heaviest uncuttable group |
| `tree.split_at(ids, capacity, label: none)` | Does the same, but [starts a piece](#listing-nodes) at each of the nodes in `ids`. | `UnknownNode`, `Overweight`, `PinnedNode` |
| `tree.split_into(count, label: none)` | Makes exactly `count` pieces, with the heaviest as light as it can be. | `ImpossibleCount`, unless it's from 1 to `tree.most_pieces()` |
| `tree.pack(capacity, stub_weight, label: none)` | Makes pieces that siblings may share, and that each weigh at most `capacity`, stubs included. | `HeavyStub`, or `NoRoom`, which lists the group that needs most |
| `join(pieces)` | Restores the tree from its pieces, in any order. | `JoinError`, `WeightOverflow` |

Read a tree by id, from `tree.values`, `tree.nodes` and `tree.children()`. A tree's weights have to
add up to an Int. A weight or a capacity is a `Weight`, which is a whole number from 0 up, and passing
a negative Int for one panics. If yours might be negative, check it first with `Weight.of(number)`.

An *uncuttable group* is a set of nodes that are pinned together, or one node that's pinned to no
other.

## Pieces

A `Piece` is plain data, and can be written as JSON or as bytes if its values can. A split's piece
has a `number`, a `weight`, its `nodes` with the top one first, the id of that node's `parent`, and
its split's `label`, if that had one. Piece 0 has the root, and it alone has a `tree_size`, which is
the number of nodes in the whole tree. Each node lists all its children in order, and each child is
one of these:

- `:here(index)` is at that index of the same piece's `nodes`.
- `:stub(number)` was cut off, and is the top node of the piece with that number.

A split's stubs weigh nothing. If they take up room in your pages, [pack](#packing) the tree.
[src/piece.stet](src/piece.stet) defines the pieces of both kinds.

## Listing nodes

`book.split_at([chapter, appendix], 8)` makes each listed node the top node of a piece, even if it
would fit in the piece above, or weighs nothing. Other cuts go wherever the capacity calls for them,
and you get the fewest pieces that start one at every listed node. They're a split's ordinary
pieces, and don't record the list, so look for a chapter's id in `piece.nodes[0].id`. Order, repeats
and the root make no difference, and an empty list gives the pieces of `split`.

It fails with the first of these that applies:

1. `UnknownNode` has the lowest `id` that isn't in the tree.
2. `Overweight` is just as for `split`.
3. `PinnedNode` has the lowest `id` of a listed node that's pinned, since its link is never cut.

## Packing

`pack` lets neighboring children share a piece, behind one stub, and counts each stub's weight. This
packs 10,000 records, and then reaches the 5,000th without joining:

```stet
import trees/treecut { Child, Piece, PieceNode, Tree, root }

// Finds the child that comes after `skip` others, in a list of the piece with this number. It opens
// only the pieces on the way, so a real reader would fetch just those.
fn find_child(pages: [Piece<Text>], number: Size, list: [Child], skip: Int) -> PieceNode<Text>? {
  var left = skip
  for child in list {
    if left >= child.count() {
      left -= child.count()
      continue
    }

    return match child {
      :here(index) => pages[number].nodes[index]
      :stub(other) => pages[other].nodes[0]  // Only a split makes these.
      :run(other, _) => find_child(pages, other, try pages[other].run?.children, left)
    }
  }

  none
}

fn main() {
  var records = Tree<Text>.new("Records", 10)
  for number in 1..=10_000 { _ = records.add(root, "Record {number}", 90) }

  pages = records.pack(4096, stub_weight: 8, label: "records v1")
  Console.print("{pages.size} pages, where a split makes {records.split(4096).size}")

  found = find_child(pages, 0, pages[0].nodes[0].children, 4999) else panic("there are 10,000")
  Console.print(found.value)
  Console.print("{treecut.join(pages.reversed()) == records}")
}
```
```text
223 pages, where a split makes 9956
Record 5000
true
```

Piece 0 starts with the root. Every other piece has one stub, `:run(number, count)`, which stands
for `count` neighboring children of the piece's `parent`. None of them is pinned. The piece lists
them in `run.children`, where each entry is `:here(index)`, or another `:run` for some of them. So a
piece may have no nodes at all, like an index page. Its `run` also has their `count`, and the ids of
the `first` and the `last`, which `join` checks. A piece's `weight` is that of its nodes and its
stubs.

**Packed pieces needn't be connected, and needn't be the fewest.** Their `nodes` needn't be in order
of id either, so follow the links. But:

- No piece would fit in place of its stub.
- If two stubs are side by side in one list, their pieces wouldn't fit in one.
- A child of a node with n children is at most 1 + log2(n) pieces below that node's, rounded up.
- With weightless stubs, there are never more pieces than `split` makes.

A stub that weighs over half of the capacity is refused first, with `HeavyStub`. Otherwise each
uncuttable group needs its own weight, and some for each stretch of unpinned children under each of
its nodes. Only a pinned child or the last child ends a stretch. A stretch needs one stub, or its
whole weight with all that's below it, whichever is less. If any group needs more than the capacity,
`NoRoom` lists the `nodes` of the one that needs most, or the first in a tie, and what's `needed`.

## Joining

`join` takes values and weights as it finds them, so workers may change them, and needn't correct a
piece's total. It checks that the pieces make one whole tree, and if they don't, it fails with a
`JoinError`:

| Case | What's wrong |
|-|-|
| `:mixed_labels(entries)` | The pieces don't all have the same [label](#labels). This comes ahead of any other failure. |
| `:missing(number)`, `:repeated(number)` | No piece has this number, or several do. |
| `:mismatched(number)` | This piece is damaged or from another split, or else its parent piece or a child piece is. |
| `:missing_node(id)`, `:repeated_node(id)` | The links all fit, but no node has this id, or several do. Of missing ids, it names the lowest. Nothing shows which piece is at fault. |

`join` treats packed pieces like any others, and a stub with a wrong count makes its piece
`mismatched`.

**It never gives a tree with fewer nodes than piece 0 came from.** If the pieces fit together, but
have fewer nodes than piece 0's `tree_size`, it fails with `missing_node`. It checks that last, so
any other failure comes first. A worker that makes a new piece has to keep the field, as
`Piece { ..piece, nodes }` does.

**It can't check that this is the tree that you split.** Only its label says which tree a piece came
from, so any pieces that share a label, or have none, are joined if they fit together and have
enough nodes. That leaves two limits:

- **A stale or damaged piece can still go unnoticed if it leaves the tree no smaller.** It may have
  a changed value, or be from another tree or version, and the result may then be neither tree. For
  example, cut paths of two nodes and of three below their roots. Piece 0 of the longer with piece 1
  of the shorter is refused, since node 2 is missing. But piece 0 of the shorter with piece 1 of the
  longer joins into a path of three.
- **Nothing counts the nodes if piece 0 has no `tree_size`.** The pieces still join, but give a
  smaller tree, with no error, if the last nodes are lost along with their links.

If pieces of several trees or versions can meet, give each its own label. If they can be damaged,
store each with a checksum, and check that before you join.

## Labels

A label is any text that you choose, such as "book v7". It weighs nothing, and changes no cut,
number or weight. The tree that `join` returns has no label. Here labels catch a stale page:

```stet
import trees/treecut { Tree, root }

fn main() {
  var book = Tree<Text>.new("Book", 4)
  figure = book.add(root, "Figure", 6)
  pages = book.split(8, label: "book v1")  // Every piece carries the label.

  // The book grows and is split again, but the write of page 1 is lost.
  _ = book.add(figure, "Credit", 1)
  stored = [book.split(8, label: "book v2")[0], pages[1]]
  _ = treecut.join(stored) catch fault { Console.print("{fault}") }
}
```
```text
some pieces have the label "book v1", and others have the label "book v2"
```

`join` refuses pieces unless they all have the same label, or all have none. Labels are compared
exactly, and having none differs from every label, even an empty one. It can't know which label is
right, so `:mixed_labels` blames no piece. It has a `LabelEntry` for each `label` that was given,
with the `numbers` of the pieces that carry it, which tells you the pages to fetch again. Having no
label comes first, and the labels follow in the order of their bytes. Under each, the numbers go
upward, each one once. The example above fails with these:

| `label` | `numbers` |
|-|-|
| `"book v1"` | `[1]` |
| `"book v2"` | `[0]` |

**You have to choose a new label for each version.** Pieces that share a label, or have none, are
only checked for whether they fit together and have enough nodes, so a stale page with the same
label can still go unnoticed. If every page is stale, they join into the old tree, and only you can
tell, by reading `piece.label`.

## What's proved

The claims are on the calls themselves, and in [proved.stet](proved.stet). The files in [src/](src)
whose names end in `rules.stet` define their terms.

Each call under [Calls](#calls), and `children` and `most_pieces`, ends without a panic on any
arguments of its types. That leaves out a negative weight or capacity.

A program that says `must not panic` can use every call. Its first release proves that again, for
its own type of value, which takes about a minute.

**Building a tree**
- `new` and `add` store just the node that they're given. `add` fails only for an unknown parent or
  a total weight that's too large, and then changes nothing.
- `from_rows` fails only if the rows aren't one tree, or their weights don't add up to an Int. The
  fault that it names is real, and no earlier row has it.
- Otherwise its tree has one node for each row and no others, with that row's parent, value, weight
  and pin, though the root is never pinned. Ids go depth first, and children keep their rows' order.
- `children` lists just each node's children, in order of id.

**Splitting**
- `split`, `split_at` and `split_into` put every node in exactly one piece, with its value and its
  weight. Each piece is connected, each node's links lead to just its children, and no pinned link
  is cut.
- A piece's nodes are in order of id, and its number is less than those of its child pieces.
- Piece 0's `tree_size` is the tree's number of nodes, and no other piece has one. That goes for
  packing too.
- After `split`, no piece is overweight, and no fewer connected pieces would do.
- `split` fails only if no cuts would do. It then lists the heaviest uncuttable group, or the first
  of those in a tie, with its weight.
- After `split_at`, every listed node is the top node of a piece, no piece is overweight, and no
  fewer connected pieces would start one at every listed node.
- `split_at` fails only if no cuts within the capacity would start a piece at every listed id. It
  then gives the error that [Listing nodes](#listing-nodes) describes.
- The list's order, its repeats and the root change no piece, and an empty list gives just the
  pieces of `split`.
- `split_into` fails only if the count is under 1, or over the number of uncuttable groups, which is
  `most_pieces()`. Otherwise it makes that many pieces, and no other way to make that many has a
  lighter heaviest piece.
- With a label, all three calls give the same pieces as without, except that each has that label.
  Without one, no piece has a label.

**Packing**
- Every node is in exactly one piece, with its value and its weight. Each node's links lead to just
  its children, in order, and no pinned link is cut.
- Each piece but the first has a run, and its stub is in a piece with a lower number. Every stub's
  count is the number of children that it leads to.
- A piece's weight is that of its nodes and its stubs, and isn't over the capacity.
- No piece would fit in place of its stub, or together with the piece of the stub beside it.
- `pack` fails with `HeavyStub` just when a stub weighs over half of the capacity. Otherwise it
  fails just when a group needs more than the capacity, and then no pieces at all would do. It lists
  the group that needs most, or the first of those in a tie, with what it needs.
- With a label, it gives the same pieces as without, except that each has that label.

**Joining**
- Joining the pieces of a split or a packing, with a label or without and in any order, succeeds and
  gives the same tree.
- Given only one split's or packing's pieces, with any of them lost or repeated, `join` fails. It
  names the lowest such number, and says whether that piece is missing or repeated.
- Both of those still hold after workers change values and weights, if the weights add up to an Int.
  The tree then has their changes. They also hold if piece 0 has no `tree_size`.
- Whatever else `join` is given, it never returns a tree with fewer nodes than the one that piece 0
  came from, so long as that piece keeps its number and its `tree_size`.
- If the pieces share a label and hold a tree, but one that's smaller than piece 0's `tree_size`, it
  fails with `missing_node`. If that tree is no smaller, it gives it.
- A mix of unchanged pieces from any splits or packings of one tree is refused, or gives that tree.
- Whatever `join` is given, a tree that it returns has each node of the pieces once, with its value,
  weight, pin and links, and has no other node. It fails if any stub's count is wrong.
- If it calls a piece or a node missing, none with that number or id was given, and for a node,
  every lower id was. If it calls one repeated, several were.
- It never calls a piece `mismatched` if that piece, its parent piece and its child pieces were all
  given as one split or packing left them, apart from changed values and weights.
- Whatever it's given, it fails with `mixed_labels` if two pieces differ in their labels, and never
  otherwise. The error lists each piece's number under its label, and nothing else, in the order
  that [Labels](#labels) gives. The order of the pieces makes no difference to it.

**Where the proofs stop**
- If a piece is damaged, or from another tree or an earlier version, the result needn't be the tree
  that you split. See [Joining](#joining). Its stubs may also make `join` report a missing piece
  that your split never had.
- They're all checked for values of Text, but only some for Int, and none for your own type.
- They assume that memory doesn't run out, and that Stet's standard library does what it claims.

## What's only tested

- Pieces read back from JSON and from bytes, with their labels, runs and `tree_size`, and stored
  samples of each can still be read.
- In a packing, how many pieces down a child can be, that no piece has a second stub, and that
  weightless stubs never make more pieces than `split` does.
- Which error `join` gives for damaged pieces, when several would be true. That includes naming a
  `missing_node` only if some node has a higher id or piece 0's tree had it, and giving
  `WeightOverflow` only for their weight.
- Neither `tree_size` nor a label that all the pieces share changes which of those errors it gives.
- The wording of every error.
- The evenness of the pieces other than the heaviest, and the shares of the tree with 1,000 leaves.
- The examples above build, and print what's shown, in a new project that adds the package.
- A program that says `must not panic`, and makes every call, can be released. That's tried for five
  types of value.
- The peak memory of the three splits, of packing and of joining a split's pieces, on trees of a
  million nodes.

The tests also compare all three splits, and packing's refusals, with a search of all the ways to cut
or pack trees of up to ten nodes.
The times below are measured, and their bounds aren't proved.

## Speed and memory

For n nodes of total weight W, `split`, `pack` and `join` take O(n log n) time, and `split_into`
takes O(n log n log W). Nothing recurses down the tree, so it may be any depth. On trees of a
million nodes with weights up to 1,000 ([test/large.stet](test/large.stet)), `split` and `join` each
took up to about 0.5 s, and `split_into` up to 1.5 s. With weights in the trillions, `split_into`
took up to 8 s. Refusing a million pieces for one stale page took 0.1 s, and about 2 s when each had
a different label. Every piece holds its own copy of its label, so keep labels short if there are
many pieces.

`split_at` takes as long as `split`, and O(k) more for a list of k ids. With up to a million of them
([test/large_lists.stet](test/large_lists.stet)), it took about 0.1 s.

On the same trees ([test/large_packs.stet](test/large_packs.stet)), `pack` took up to about 1 s, and
joining its pieces 0.3 s. With a million leaves that each fill a page, and room for just two stubs
in an index page, each took about 1.5 s.

A program that builds a tree of a million Ints and splits it peaked at 130 to 200 MB, or 250 MB if
nearly every node became a piece. One that packs it peaked at 220 to 270 MB
([test/peak_memory.sh](test/peak_memory.sh)).

## Upgrading from an earlier version

Pieces have gained three fields since the first version: `label`, `run` and `tree_size`.

**Pieces that you stored earlier still read and join.** A field that they were stored without is
none, so `join` can't tell whether an old piece 0's tree has [lost its last nodes](#joining). To
have that checked, split or pack the tree again.

**Upgrade the readers and the workers first.** A program that was built before any of those fields
can't read the bytes of any piece that's written now. JSON doesn't mention a field that's none, and
an older program silently drops a `label` or a `tree_size` that it doesn't know, along with the
check that it gives. One that was built before packing can't use packed pieces.

Your calls work as they did. But a pattern that lists every field of `Piece` needs the new ones, a
`match` on every case of `Child` needs `:run`, and one on `JoinError` needs `:mixed_labels`.

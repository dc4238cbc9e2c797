# treecut

Cuts a weighted tree into the fewest connected pieces under a size limit, or into a given number of
balanced ones, and joins them again. Use it to store a large tree in pages, send it in messages or
hand it out to workers.

Add it to a Stet project with `stet add PATH/TO/THIS/FOLDER trees/treecut`.

```stet
import trees/treecut { Tree, root }

fn main() {
  var book = Tree<Text>.new("Book", 1)  // A node has a value and a weight.
  chapter = book.add(root, "Chapter", 4)
  figure = book.add(chapter, "Figure", 6)
  _ = book.add(figure, "Caption", 1, is_pinned: true)  // Its link to the figure is never cut.
  _ = book.add(root, "Index", 3)

  pages = book.split(8, label: "book v1")  // Every piece carries the label, which is optional.
  for page in pages {
    Console.print("{page.number}: {page.nodes.map(node => node.value).join(", ")}")
  }

  Console.print("{treecut.join(pages.reversed()) == book}")

  // The book grows and is split again, but the write of page 1 is lost.
  _ = book.add(figure, "Credit", 1)
  stored = [book.split(8, label: "book v2")[0], pages[1]]
  _ = treecut.join(stored) catch fault { Console.print("{fault}") }
}
```
```text
0: Book, Chapter, Index
1: Figure, Caption
true
some pieces have the label "book v1", and others have the label "book v2"
```
[demo/main.stet](demo/main.stet) also follows stubs, handles a refusal and sends pieces as JSON.

## Calls

| Call | What it does | Fails with |
|-|-|-|
| `Tree<T>.new(value, weight)` | Starts a tree, whose one node has the id `root`. | |
| `tree.add(parent, value, weight, is_pinned: false)` | Adds a last child, and returns its id. | `UnknownParent`, `WeightOverflow` |
| `Tree.from_rows(rows)` | Makes a tree from rows in any order, and also returns each row's id. | `RowsError`, `WeightOverflow` |
| `tree.split(capacity, label: none)` | Makes the fewest pieces that each weigh at most `capacity`. | `Overweight`, which lists the heaviest uncuttable group |
| `tree.split_into(count, label: none)` | Makes exactly `count` pieces, with the heaviest as light as it can be. | `ImpossibleCount`, unless it's from 1 to `tree.most_pieces()` |
| `join(pieces)` | Restores the tree from its pieces, in any order. | `JoinError`, `WeightOverflow` |

Read a tree by id, from `tree.values`, `tree.nodes` and `tree.children()`. A tree's weights have to
add up to an Int. A weight or a capacity is a `Weight`, which is a whole number from 0 up, and passing
a negative Int for one panics. If yours might be negative, check it first with `Weight.of(number)`.

## Pieces

A `Piece` is plain data, and can be written as JSON or as bytes if its values can. It has a `number`,
a `weight`, its `nodes` with the top one first, the id of that node's `parent`, and its split's
`label`, if that had one. Piece 0 has the root. Each node lists all its children in order, and each
child is one of these:

- `:here(index)` is at that index of the same piece's `nodes`.
- `:stub(number)` was cut off, and is the top node of the piece with that number.

Stubs weigh nothing. If links take up room in your pages, add a link's size to a node's weight for
each of its children.

`join` takes values and weights as it finds them, so workers may change them. It checks that the
pieces make one whole tree, and if they don't, it fails with a `JoinError`:

| Case | What's wrong |
|-|-|
| `:mixed_labels(entries)` | The pieces don't all have the same [label](#labels). This comes ahead of any other failure. |
| `:missing(number)`, `:repeated(number)` | No piece has this number, or several do. |
| `:mismatched(number)` | This piece is damaged or from another split, or else its parent piece or a child piece is. |
| `:missing_node(id)`, `:repeated_node(id)` | The links all fit, but no node has this id, or several do. Nothing shows which piece is at fault. |

**It can't check that this is the tree that you split.** Only its label says which tree a piece came
from, so any pieces that share a label, or have none, are joined if their numbers, ids and links fit
together. A piece of a different tree can then stand in for a lost one, whatever that tree's shape
or size, and the result may be neither tree. For example, cut a path of three nodes below its root,
and replace piece 1 with another tree's piece 1 that is just a leaf with id 1. They join into a tree
of two nodes. An earlier version of your tree counts as a different tree, so a stale page can
silently drop the nodes that were added since. Damage that leaves a whole tree isn't noticed either,
such as a changed value, or the loss of the last node along with the link to it. If pieces of
several trees or versions can meet, give each its own label. If they can be damaged, store each with
a checksum, and check that before you join.

## Labels

A label is any text that you choose, such as "book v7". It weighs nothing, and changes no cut,
number or weight. The tree that `join` returns has no label.

`join` refuses pieces unless they all have the same label, or all have none. Labels are compared
exactly, and having none differs from every label, even an empty one. It can't know which label is
right, so `:mixed_labels` blames no piece. It has a `LabelEntry` for each `label` that was given,
with the `numbers` of the pieces that carry it, which tells you the pages to fetch again. Having no
label comes first, and the labels follow in the order of their bytes. Under each, the numbers go
upward, each one once. The example above fails with these:

| `label` | `numbers` |
|-|-|
| `"book v1"` | `[1]` |
| `"book v2"` | `[0]` |

**You have to choose a new label for each version.** Pieces that share a label, or have none, are
only checked for whether they fit together, so a stale page with the same label can still go
unnoticed. If every page is stale, they join into the old tree, and only you can tell, by reading
`piece.label`.

Pieces that were stored before there were labels still read, and have none. The JSON of a piece with
no label hasn't changed. But a program that was built before then can't read the bytes of any piece
that's written now, and drops the label from JSON, so upgrade the readers first. Calls without a
label work as they did, though a `match` on every case of `JoinError` needs the new case, and a
pattern that lists every field of `Piece` needs `label`.

## What's proved

[src/shape.stet](src/shape.stet), [src/rules.stet](src/rules.stet) and
[src/row_rules.stet](src/row_rules.stet) define the terms that the claims use.

Each call under [Calls](#calls), and `children` and `most_pieces`, ends without a panic on any
arguments of its types. That leaves out a negative weight or capacity.

**Building a tree**
- `new` and `add` store just the node that they're given. `add` fails only for an unknown parent or
  a total weight that's too large, and then changes nothing.
- `from_rows` fails only if the rows aren't one tree, or their weights don't add up to an Int. The
  fault that it names is real, and no earlier row has it.
- Otherwise its tree has one node for each row and no others, with that row's parent, value, weight
  and pin, though the root is never pinned. Ids go depth first, and children keep their rows' order.
- `children` lists just each node's children, in order of id.

**Splitting**
- Both ways put every node in exactly one piece, with its value and its weight. Each piece is
  connected, each node's links lead to just its children, and no pinned link is cut.
- A piece's nodes are in order of id, and its number is less than those of its child pieces.
- After `split`, no piece is overweight, and no fewer connected pieces would do.
- `split` fails only if no cuts would do. It then lists the heaviest uncuttable group, or the first
  of those in a tie, with its weight.
- `split_into` fails only if the count is under 1 or the pins rule it out. Otherwise it makes that
  many pieces, and no other cuts would make the heaviest lighter.
- With a label, both ways give the same pieces as without, except that each has that label. Without
  one, no piece has a label.

**Joining**
- Joining the pieces of either split, with a label or without and in any order, succeeds and gives
  the same tree.
- Given only one split's pieces, with any of them lost or repeated, `join` fails. It names the
  lowest such number, and says whether that piece is missing or repeated.
- Both of those still hold after workers change values and weights, if the weights add up to an Int.
  The tree then has their changes.
- A mix of unchanged pieces from different splits of one tree is refused, or gives that same tree.
- Whatever `join` is given, a tree that it returns has each node of the pieces once, with its value,
  weight, pin and links, and has no other node.
- Any piece or node that it calls missing or repeated really is.
- It never calls a piece `mismatched` if that piece, its parent piece and its child pieces were all
  given as one split left them, apart from changed values and weights.
- Whatever it's given, it fails with `mixed_labels` if two pieces differ in their labels, and never
  otherwise. The error lists each piece's number under its label, and nothing else, in the order
  that [Labels](#labels) gives. The order of the pieces makes no difference to it.

**Where the proofs stop**
- If a piece is damaged or from another tree, the result needn't be the tree that you split. See
  [Pieces](#pieces).
- They're checked for values of Text and of Int, and not for your own type.
- They assume that memory doesn't run out, and that Stet's standard library does what it claims.

## What's only tested

- Pieces read back from JSON and from bytes, with their labels, and stored samples of each can still
  be read.
- Which error `join` gives for damaged pieces, when several would be true. That includes naming a
  `missing_node` only if some node has a higher id, and giving `WeightOverflow` only for their weight.
- A label that all the pieces share doesn't change which of those errors it gives.
- The wording of every error.
- The evenness of the pieces other than the heaviest.
- The example above builds, and prints what's shown, in a new project that adds the package.

The tests also compare both splits with a search of all the ways to cut trees of up to ten nodes.
The times below are measured, and their bounds aren't proved.

## Speed

For n nodes of total weight W, `split` and `join` take O(n log n) time, and `split_into` takes
O(n log n log W). Nothing recurses, so a tree may be any depth. On trees of a million nodes with
weights up to 1,000 ([test/large.stet](test/large.stet)), `split` and `join` each took up to about 0.5 s, and
`split_into` up to 1.5 s. With weights in the trillions, `split_into` took up to 8 s. Refusing a
million pieces for one stale page took 0.1 s, and about 2 s when each had a different label. Every
piece holds its own copy of its label, so keep labels short if there are many pieces.

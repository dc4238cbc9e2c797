#!/bin/sh
# Releases a program that says `must not panic`, in a new project that adds this package. That asks
# for more than the package's own claims do, and only shows in a caller's project. The program makes
# every call. It's proved again for each type of value, so slow/no_panics.sh passes in the others.
set -eu

value=${1:-'Text("a")'}

package=$(pwd)
work=$(mktemp -d)
trap 'rm -rf "$work"' EXIT

cd "$work"
stet new caller tool empty
cd caller
stet add "$package" trees/treecut
rm -f src/*
cat > src/main.stet <<END
must not panic

import bytes
import json
import trees/treecut { Piece, Row, Tree, Weight, join, root }

// Makes every call, on a tree and limits that the prover knows nothing about.
fn is_restored<T: Owned + Copy + Equal>(rows: [Row<T>], limit: Weight, label: Str?) -> Bool {
  (built, ids) = Tree.from_rows(rows)
  var tree = built
  for row in rows[min(1, rows.size)..] { _ = tree.add(root, row.value, row.weight, row.is_pinned) }

  cuts = [
    tree.split(limit, label),
    tree.split_at(ids.map(id => Int(id)), limit, label),
    tree.split_into(tree.most_pieces(), label),
    tree.pack(limit, limit / 2, label),
  ]

  tree.children().size == tree.nodes.size and cuts.all(pieces => join(pieces) == tree)
}

fn rows_of<T: Owned + Copy>(value: T, count: Size) -> List<Row<T>> {
  List.filled_by(count, at => Row { parent: if at == 0 { none } else { 0 }, value, weight: 1 })
}

fn survives_storage(pieces: [Piece<Text>]) -> Bool {
  pieces.all(piece => {
    json.try_decode<Piece<Text>>(json.encode(piece)) == piece
      and bytes.try_decode<Piece<Text>>(bytes.encode(piece)) == piece
      and piece.nodes.all(node => node.children.all(child => child.count() > 0))
  })
}

fn main() -> u8 {
  [word] = Env.args() else return 2
  count = Size.of(word.to_int() else return 2) else return 2
  is_right = {
    leaf = Tree<Text>.new("a", 1)
    cuts = [leaf.split(1), leaf.split_at([root], 1), leaf.split_into(1), leaf.pack(2, 1)]
    cuts.all(pieces => survives_storage(pieces) and join(pieces) == leaf)
      and is_restored(rows_of($value, count), count, "v1")
  } catch fault {
    Log.line("{fault}")
    false
  }

  if is_right { 0 } else { 1 }
}
END

stet release
out/main 5

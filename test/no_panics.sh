#!/bin/sh
# Releases a program that says `must not panic`, in a new project that adds this package. That asks
# for more than the package's own claims do, and only shows in a caller's project.
set -eu

package=$(pwd)
work=$(mktemp -d)
trap 'rm -rf "$work"' EXIT

cd "$work"
stet new caller tool empty
cd caller
stet add "$package" trees/treecut
rm -f src/*
cat > src/main.stet <<'END'
must not panic

import trees/treecut { Tree, join, root }

fn main() -> u8 {
  tree = Tree<Text>.new("a", 1)
  is_restored = {
    cuts = [tree.split(1), tree.split_at([root], 1), tree.split_into(1), tree.pack(2, 1)]
    cuts.all(pieces => join(pieces) == tree)
  } catch _ {
    false
  }

  if is_restored { 0 } else { 1 }
}
END

stet release
out/main

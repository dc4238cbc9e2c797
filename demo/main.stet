// Stores a field guide in pages, shares it among editors, and puts it together again.

import json
import treecut { Piece, Tree, root }

// A node's weight is its size in kilobytes.
fn field_guide() -> Tree<Text> {
  var guide = Tree<Text>.new("Field guide", 1)
  birds = guide.add(root, "Birds", 2)
  heron = guide.add(birds, "Heron", 3)
  photo = guide.add(heron, "Photo", 6)
  _ = guide.add(photo, "Caption", 1, is_pinned: true)  // A caption stays with its photo.
  _ = guide.add(birds, "Wren", 4)
  trees = guide.add(root, "Trees", 2)
  _ = guide.add(trees, "Oak", 5)
  _ = guide.add(trees, "Rowan", 3)
  guide
}

fn print_pieces(pieces: [Piece<Text>]) {
  for piece in pieces {
    Console.print("  piece {piece.number}, {piece.weight} KB")
    for node in piece.nodes {
      children = node.children.map(child => match child {
        :here(index) => piece.nodes[index].value
        :stub(number) | :run(number, _) => "[piece {number}]"
      })

      listed = if children.is_empty() { "" } else { ": {children.join(", ")}" }
      Console.print("    {node.value}{listed}")
    }
  }
}

fn main() {
  guide = field_guide()

  Console.print("In pages of 10 KB:")
  pages = guide.split(10)
  print_pieces(pages)

  Console.print("For two editors:")
  print_pieces(guide.split_into(2))

  Console.print("In pages of 6 KB:")
  _ = guide.split(6) catch group {
    names = group.nodes.map(id => guide.values[id])
    Console.print("  {names.join(" and ")} must stay together, and need {group.weight} KB")
  }

  // The pages are sent as messages, which arrive in the opposite order.
  messages = pages.map(page => json.encode(page)).reversed()
  joined = treecut.join(messages.map(message => json.decode<Piece<Text>>(message)))
  Console.print("Joined again, it's {if joined == guide { "the same" } else { "different" }}.")
}

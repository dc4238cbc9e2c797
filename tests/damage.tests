// Ways to damage pieces.

import treecut { Child, Piece, PieceNode }

// Takes a leaf out of its piece, along with the link to it. Its parent has to be in that piece.
pub fn lose(edit pieces: [Piece<Text>], id: Int) {
  for edit piece in pieces {
    index = piece.nodes.find_where(node => node.id == id) else continue
    _ = piece.nodes.remove(index)
    for edit node in piece.nodes {
      node.children.retain(child => child != Child.here(index))
      for edit child in node.children {
        if child is :here(later) and later > index { child = :here(later - 1) }
      }
    }
  }
}

pub type Few = Size where it <= 11

pub type Harm =
  | number(Few)
  | parent(Few?)
  | id(Few)
  | pin
  | drop_node
  | copy_node
  | drop_link
  | add_link(Bool, Few)
  | swap_links
  | prune
  | graft(Few)

pub data Damage { piece: u8, node: u8, harm: Harm }

pub fn damage(edit pieces: List<Piece<Text>>, change: Damage) {
  edit piece = pieces[Int(change.piece) % pieces.size]
  if piece.nodes.is_empty() { return }
  index = Int(change.node) % piece.nodes.size
  match change.harm {
    :number(number) => piece.number = number
    :parent(parent) => piece.parent = parent
    :id(id) => piece.nodes[index].id = id
    :pin => piece.nodes[index].is_pinned = true
    :drop_node => _ = piece.nodes.remove(index)
    :copy_node => piece.nodes.push(piece.nodes[index])
    :drop_link => _ = piece.nodes[index].children.pop()
    :add_link(is_stub, to) => {
      piece.nodes[index].children.push(if is_stub { :stub(to) } else { :here(to) })
    }
    :swap_links => piece.nodes[index].children.reverse()
    :prune => {
      _ = piece.nodes.pop()
      gone = Child.here(piece.nodes.size)
      for edit node in piece.nodes { node.children.retain(child => child != gone) }
    }
    :graft(id) => {
      link = Child.here(piece.nodes.size)
      piece.nodes[index].children.push(link)
      piece.nodes.push(PieceNode { id, value: "new", weight: 1, is_pinned: false, children: [] })
    }
  }
}

// The pieces after each change by itself, and after it together with all those before it.
pub fn damaged_versions(original: [Piece<Text>], changes: [Damage]) -> List<List<Piece<Text>>> {
  var versions = List<List<Piece<Text>>>(), so_far = copy original
  for change in changes {
    var once = copy original
    damage(edit once, change)
    damage(edit so_far, change)
    versions.append([once, so_far])
  }

  versions
}

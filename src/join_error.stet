// Why `join` refuses some pieces, and its words for that.

part of treecut

// The first three cases have a piece's number. A `mismatched` piece is damaged or from another
// split, or else its parent piece or a child piece is. The next two have a node's id. They mean
// that the links all fit but the ids don't, and then nothing shows which piece is at fault.
// `mixed_labels` comes ahead of any other failure, and lists every label that was given. Having
// none is first, and the rest are in the order of their bytes.
pub type JoinError =
  | missing(Size)
  | repeated(Size)
  | mismatched(Size)
  | missing_node(Id)
  | repeated_node(Id)
  | mixed_labels(List<LabelEntry>)

JoinError is Shown {
  fn text(self) -> Text {
    match self {
      :missing(number) => "piece {number} is missing"
      :repeated(number) => "piece {number} was given more than once"
      :mismatched(number) => "piece {number} doesn't fit with the others"
      :missing_node(id) => "no piece has node {id}"
      :repeated_node(id) => "more than one node has the id {id}"
      :mixed_labels([first, second, ..]) =>
        "some pieces have {first.describe()}, and others have {second.describe()}"
      :mixed_labels(_) => "the pieces have different labels"
    }
  }
}

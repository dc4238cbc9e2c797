// A node without its value, which is all that choosing cuts and pages needs.
//
// These types have to stay in this file. A program that saves pieces records where they're
// declared, and if they moved, its release would be refused until it ran `stet accept` again.

pub type Id = Size
pub type Weight = Int where it >= 0

// A `proved require` has to use this in place of `Int.max_value()`. With the call, it's only proved
// given that the call returns, which isn't enough for a caller's `must not panic`.
pub const max_weight: Weight = Int.max_value()

// A pinned node always stays in the same piece as its parent. Only the root has no parent.
pub data Node { parent: Id?, weight: Weight, is_pinned: Bool }

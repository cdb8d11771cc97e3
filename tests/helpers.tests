// What several files of tests need, apart from their trees, which are in samples.tests.

import circles { Bubble, Canvas, Id, LabelSize, Rest, Tree, root }

pub const canvas = Canvas { width: 800.0, height: 600.0 }
pub const square = Canvas { width: 900.0, height: 900.0 }

pub fn box(width: F64, height: F64) -> LabelSize { LabelSize { width, height } }

pub fn ids_of(tree: Tree) -> List<Id> { List.filled_by(tree.nodes.size, id => Size(id)) }

pub fn rest_of(bubble: Bubble) -> Rest {
  :rest(rest) = bubble.kind else panic("it should be a rest circle")
  rest
}

// Returns the padding that a refusal names as the most that fits this tree on `canvas`.
pub fn most_padding(tree: Tree) -> F64 {
  _ = circles.pack(tree, canvas, 300.0) catch :too_crowded(most) { return most }
  panic("the padding leaves no room for a leaf")
}

// Returns a group, which is the root for half of the picks.
pub fn pick_group(tree: Tree, pick: u8) -> Id {
  groups = ids_of(tree).filter(id => tree.nodes[id].kind is :group)
  if pick % 2 == 0 { root } else { groups[Int(pick / 2) % groups.size] }
}

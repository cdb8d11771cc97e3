import ../tree { root }

// The ids are root 0, crumb 1, fruit 2, seed 3, fig 4, lime 5 and air 6.
fn food() -> Tree {
  var tree = Tree.new("root")
  tree.add_leaf(root, "crumb", 1.0)
  fruit = tree.add_group(root, "fruit")
  tree.add_leaf(root, "seed", 2.0)
  tree.add_leaf(fruit, "fig", 4.0)
  tree.add_leaf(fruit, "lime", 3.0)
  tree.add_leaf(root, "air", 0.0)
  tree
}

fn folded(cut_off: F64, levels: Int? = none) -> Folding {
  fold(food(), Outline.new(food(), :group(root)), cut_off, levels)
}

test "a lone small member keeps its circle, and a weightless one doesn't make it two" {
  expect folded(2.0).stand_ins == [0, 1, 2, 3, 4, 5, none]
}

test "two small members share a rest circle, which comes just after its group" {
  folding = folded(3.0)
  expect folding.stand_ins == [0, 1, 2, 1, 3, 4, none]
  expect folding.pieces[1].kind is :rest(rest) and rest.members == [1, 3]
  expect folding.pieces.map(piece => piece.total) == [10.0, 3.0, 7.0, 4.0, 3.0]
  expect folding.pieces.map(piece => piece.parent) == [none, 0, 0, 2, 2]
  expect folding.leaf_counts(food()) == [4, 2, 2, 1, 1]
}

test "a group is closed if all of its members are small, or it's on the last level" {
  folding = each(folded(5.0), folded(3.0, levels: 1))
  expect folding.stand_ins == [0, 1, 2, 1, 2, 2, none]
  expect folding.pieces[2] == Piece { kind: :closed, id: 2, parent: 0, total: 7.0 }
  expect folding.leaf_counts(food()) == [4, 2, 2]
}

test "the start can be closed too" {
  folding = each(folded(8.0), folded(0.0, levels: 0))
  expect folding.pieces == [Piece { kind: :closed, id: root, parent: none, total: 10.0 }]
  expect folding.stand_ins == [0, 0, 0, 0, 0, 0, none]
}

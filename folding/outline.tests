import ../tree { root }

// The ids are food 0, fruit 1, bread 2, citrus 3, fig 4, lime 5 and pip 6.
fn food() -> Tree {
  var tree = Tree.new("food")
  fruit = tree.add_group(root, "fruit")
  tree.add_leaf(root, "bread", 16.0)
  citrus = tree.add_group(fruit, "citrus")
  tree.add_leaf(fruit, "fig", 4.0)
  tree.add_leaf(citrus, "lime", 1.0)
  tree.add_leaf(citrus, "pip", 0.0)
  tree
}

test "a total is the weight at or below a node, and a node with none is left out" {
  outline = Outline.new(food(), :group(root))
  expect outline.totals == [21.0, 5.0, 16.0, 1.0, 4.0, 1.0, 0.0]
  expect outline.depths == [0, 1, 1, 2, 2, 3, none]
  expect outline.members == [[1, 2], [3, 4], [], [5], [], [], []]
}

test "whatever is outside the start is left out" {
  outline = Outline.new(food(), :group(1))
  expect outline.totals == [0.0, 5.0, 0.0, 1.0, 4.0, 1.0, 0.0] and outline.total() == 5.0
  expect outline.depths == [none, 0, none, 1, 1, 2, none]
  expect outline.members == [[], [3, 4], [], [5], [], [], []]
}

test "members are added up in id order" {
  var tree = Tree.new("root")
  for weight in [0.1, 0.2, 0.3] { tree.add_leaf(root, "leaf", weight) }
  expect Outline.new(tree, :group(root)).total() == 0.6000000000000001
}

test "nodes are numbered in the order they're added" {
  var tree = Tree.new("food")
  fruit = tree.add_group(root, "fruit")
  apple = tree.add_leaf(fruit, "apple", 5.0)
  expect (fruit, apple) == (1, 2)
  expect tree.nodes[apple] == Node { name: "apple", parent: fruit, kind: :leaf(5.0) }
}

test "only a group can have children" {
  var tree = Tree.new("food")
  bread = tree.add_leaf(root, "bread", 1.0)
  expect tree.add_leaf(bread, "crust", 1.0) fails :not_a_group(1)
  expect tree.add_group(2, "itself") fails :not_a_group(2)
  expect tree.nodes.size == 2
}

test "a weight that's negative or not finite is refused" {
  var tree = Tree.new("food")
  weight = each(-1e-300, F64.nan(), F64.infinity())
  expect tree.add_leaf(root, "bread", weight) fails :bad_weight(_)
  expect tree.nodes.size == 1
}

test "a group has weight only if a leaf somewhere below it does" {
  var tree = Tree.new("food")
  fruit = tree.add_group(root, "fruit")
  nuts = tree.add_group(root, "nuts")
  tree.add_leaf(tree.add_group(fruit, "citrus"), "lime", 1e-300)
  tree.add_leaf(nuts, "pecan", 0.0)
  expect tree.has_weight_by_id() == [true, true, false, true, true, false]
}

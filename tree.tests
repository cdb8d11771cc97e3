test "nodes are numbered in the order they're added" {
  var tree = Tree.new("food")
  fruit = tree.add_group(root, "fruit")
  apple = tree.add_leaf(fruit, "apple", 5.0)
  expect (fruit, apple) == (1, 2)
  expect tree.nodes[apple] == Node { name: "apple", parent: fruit, kind: :leaf(5.0) }
}

test "only a group can have children" {
  var tree = Tree.new("food")
  bread = tree.add_leaf(root, "bread", 1.0)
  expect tree.add_leaf(bread, "crust", 1.0) fails :not_a_group(1)
  expect tree.add_group(2, "itself") fails :not_a_group(2)
  expect tree.nodes.size == 2
}

test "a weight that's negative or not finite is refused" {
  var tree = Tree.new("food")
  weight = each(-1e-300, F64.nan(), F64.infinity())
  expect tree.add_leaf(root, "bread", weight) fails :bad_weight(_)
  expect tree.nodes.size == 1
}

fn refusal_under_a_leaf(weight: F64) -> Text {
  var tree = Tree.new("food")
  bread = tree.add_leaf(root, "bread", 1e308)
  _ = tree.add_leaf(bread, "crust", weight) catch error { return "{error}" }
  panic("it should have been refused")
}

test "a refusal says what's wrong, and names a bad weight before a bad parent" {
  expect refusal_under_a_leaf(1.0) == "1 isn't the id of a group in this tree"
  expect refusal_under_a_leaf(-1.0) == "a weight has to be finite and not negative, but this is -1"
}

test "a group has weight only if a leaf somewhere below it does" {
  var tree = Tree.new("food")
  fruit = tree.add_group(root, "fruit")
  nuts = tree.add_group(root, "nuts")
  tree.add_leaf(tree.add_group(fruit, "citrus"), "lime", 1e-300)
  tree.add_leaf(nuts, "pecan", 0.0)
  expect tree.has_weight_by_id() == [true, true, false, true, true, false]
}

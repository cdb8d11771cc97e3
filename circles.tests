test "rounding doesn't carry a deep circle past any edge of the canvas" {
  // Every group touches the left of the root's rim, and each one's center rounds the same way.
  var tree = Tree.new("root"), group = root
  for _ in 0..50_000 {
    tree.add_leaf(group, "speck", 4e-20)
    group = tree.add_group(group, "group")
  }

  tree.add_leaf(group, "leaf", 1.0)
  canvas = Canvas { width: 600.0, height: 600.0 }

  // The packing sets a pair side by side, so this turns it to face each edge.
  var arrangement = nesting.arrange(tree, 0.0, canvas.inner_radius())
  for _ in 0..each(0..4) {
    for edit circle in arrangement.circles { (circle.x, circle.y) = (-circle.y, circle.x) }
  }

  (placed, _) = scale_to_fit(tree, tree.has_weight_by_id(), arrangement, canvas)
  expect canvas.holds_all(placed)
}

import ./tests/samples { leaning_chain }

test "rounding doesn't carry a deep circle past any edge of the canvas" {
  (tree, _) = leaning_chain()
  canvas = Canvas { width: 600.0, height: 600.0 }

  // The packing sets a pair side by side, so this turns it to face each edge.
  var arrangement = nesting.arrange(tree, 0.0, canvas.inner_radius())
  for _ in 0..each(0..4) {
    for edit circle in arrangement.circles { (circle.x, circle.y) = (-circle.y, circle.x) }
  }

  (placed, _) = scale_to_fit(tree, tree.has_weight_by_id(), arrangement, canvas)
  expect canvas.contains_circles(placed)
}

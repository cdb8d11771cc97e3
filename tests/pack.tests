import circles { Canvas, Circle, Tree, root }
import ./rules { circle_of, expect_rules }
import ./samples { Sample, flat_tree }

const canvas = Canvas { width: 800.0, height: 600.0 }

test "two leaves sit side by side, in a root that fills the canvas" {
  chart = circles.pack(flat_tree([1.0, 4.0]), canvas)
  expect chart.circles == [
    Circle { x: 400.0, y: 300.0, radius: 300.0 },
    Circle { x: 600.0, y: 300.0, radius: 100.0 },
    Circle { x: 300.0, y: 300.0, radius: 200.0 },
  ]
  expect chart.unit_radius == 100.0
}

test "any tree's chart keeps the rules" (sample: Sample) {
  tree = sample.tree()
  expect_rules(tree, circles.pack(tree, canvas))
}

test "a tree with no weight has no circles" {
  expect circles.pack(Tree.new("root"), canvas).circles == [none]
  expect circles.pack(flat_tree([0.0, -0.0]), canvas).circles == [none, none, none]
}

test "the rules hold at the limits of weights and canvases" {
  weight = each(5e-324, 1e-200, 1.0, F64.max_value() / 4.0)
  var tree = flat_tree([weight, weight, 4.0 * weight, 3.0 * weight])
  specks = tree.add_group(root, "specks")
  for _ in 0..5 { tree.add_leaf(specks, "speck", 1e-150) }

  extreme = Canvas { width: each(1e-30, 1.0, 1e30), height: each(1e-30, 1e30) }
  expect_rules(tree, circles.pack(tree, extreme))
}

test "a tree can be deeper than the stack" {
  var tree = Tree.new("root"), group = root
  for _ in 0..100_000 { group = tree.add_group(group, "group") }
  leaf = tree.add_leaf(group, "leaf", 1.0)
  expect circle_of(circles.pack(tree, canvas), leaf).radius == 300.0
}

test "a canvas with no room, or no end, is refused" {
  side = each(0.0, -1.0, 1e-31, 1e31, F64.infinity(), F64.nan())
  expect circles.pack(flat_tree([1.0]), Canvas { ..canvas, width: side }) fails :bad_canvas(_)
  expect circles.pack(flat_tree([1.0]), Canvas { ..canvas, height: side }) fails :bad_canvas(_)
}

import circles { Canvas, Chart, Circle, Id, Tree, root }
import random
import ./helpers { canvas }
import ./rules { children, circle_of, expect_rules, is_on_canvas, tolerance }
import ./samples { Sample, chain_of, flat_tree, leaning_chain }

test "two leaves sit side by side, in a root that fills the canvas" {
  chart = circles.pack(flat_tree([1.0, 4.0]), canvas)
  expect chart.circles == [
    Circle { x: 400.0, y: 300.0, radius: 300.0 },
    Circle { x: 600.0, y: 300.0, radius: 100.0 },
    Circle { x: 300.0, y: 300.0, radius: 200.0 },
  ]
  expect chart.unit_radius == 100.0
}

test "any tree's chart keeps the rules" (sample: Sample) {
  tree = sample.tree()
  expect_rules(tree, circles.pack(tree, canvas))
}

test "a tree with no weight has no circles" {
  expect circles.pack(Tree.new("root"), canvas).circles == [none]
  expect circles.pack(flat_tree([0.0, -0.0]), canvas).circles == [none, none, none]
}

test "a tree with no weight packs with any padding, and has no view" {
  var tree = flat_tree([0.0])
  tree.add_group(root, "empty")
  padding = each(0.0, 4.0, 300.0, F64.max_value())
  chart = circles.pack(tree, canvas, padding)
  expect chart.circles == [none, none, none] and chart.padding == padding
  expect chart.unit_radius == 0.0
  expect chart.zoom_to(root) is none
}

test "of two equal siblings, the first one added is on the left" {
  var tree = Tree.new("root")
  for _ in 0..2 {
    parent = if each(true, false) { tree.add_group(root, "group") } else { root }
    tree.add_leaf(parent, "leaf", 1.0)
  }

  last = tree.nodes.size - 1
  chart = circles.pack(tree, canvas)
  expect (circle_of(chart, 1).x, circle_of(chart, last).x) == (250.0, 550.0)
}

// Returns how far a leaf is from leaf 1, across and down, in units of that leaf's radius.
fn offset(chart: Chart, id: Id) -> (F64, F64) {
  (first, circle) = (circle_of(chart, 1), circle_of(chart, id))
  ((circle.x - first.x) / first.radius, (circle.y - first.y) / first.radius)
}

test "equal siblings are placed in the order they were added, so later ones don't move them" {
  // Each adds up to the same weight, so that the packing rounds in the same way.
  count = each(4, 16, 36)
  few = circles.pack(flat_tree(List.filled(count, 4.0) + List.filled(16, 1.0)), canvas)
  many = circles.pack(flat_tree(List.filled(count + 4, 4.0)), canvas)
  for id in 1..=count {
    ((x, y), (other_x, other_y)) = (offset(few, id), offset(many, id))
    expect (x - other_x).hypot(y - other_y) <= 1e-12
  }
}

test "with no padding, a group's only member has the group's circle" (sample: Sample) {
  tree = sample.tree()
  chart = circles.pack(tree, canvas)
  for id, slot in chart.circles {
    group = slot else continue
    [only] = children(tree, id).filter_map(child => chart.circles[child]) else continue
    expect (only.x - group.x).hypot(only.y - group.y) <= tolerance(chart)
    expect (only.radius - group.radius).abs() <= tolerance(chart)
  }
}

test "the rules hold at the limits of weights and canvases" {
  weight = each(5e-324, 1e-200, 1.0, F64.max_value() / 4.0)
  var tree = flat_tree([weight, weight, 4.0 * weight, 3.0 * weight])
  specks = tree.add_group(root, "specks")
  for _ in 0..5 { tree.add_leaf(specks, "speck", 1e-150) }

  extreme = Canvas { width: each(1e-30, 1.0, 1e30), height: each(1e-30, 1e30) }
  expect_rules(tree, circles.pack(tree, extreme))
}

test "a group holds its leaf, though the ratio of the weights is too small for a float" {
  var tree = flat_tree([1e250])
  group = tree.add_group(root, "group")
  speck = tree.add_leaf(group, "speck", each(1e-57, 1e-70, 1e-250))
  chart = circles.pack(tree, canvas)
  expect (circle_of(chart, group).radius / circle_of(chart, speck).radius - 1.0).abs() <= 1e-15
}

test "a tree can be deeper than the stack" {
  (tree, leaf) = chain_of(100_000)
  expect circle_of(circles.pack(tree, canvas), leaf).radius == 300.0
}

test "rounding doesn't add up, level by level, until a deep circle leaves the canvas" {
  (tree, leaf) = leaning_chain()
  chart = circles.pack(tree, Canvas { width: 600.0, height: 600.0 })
  expect is_on_canvas(circle_of(chart, leaf), chart)
}

test "a canvas with no room, or no end, is refused" {
  side = each(0.0, -1.0, 1e-31, 1e31, F64.infinity(), F64.nan())
  expect circles.pack(flat_tree([1.0]), Canvas { ..canvas, width: side }) fails :bad_canvas(_)
  expect circles.pack(flat_tree([1.0]), Canvas { ..canvas, height: side }) fails :bad_canvas(_)
}

test "a bad canvas is named before a bad padding" {
  thin = Canvas { ..canvas, width: 0.0 }
  expect circles.pack(flat_tree([1e308, 1e308]), thin, -1.0) fails :bad_canvas(_)
}

fn refusal(size: Canvas, padding: F64) -> Text {
  _ = circles.pack(flat_tree([1.0]), size, padding) catch error { return "{error}" }
  panic("it should have been refused")
}

test "a refusal says what's wrong, with its numbers" {
  expect refusal(Canvas { width: 0.0, height: 5.0 }, 1.0).ends_with("but it's 0 by 5")
  expect refusal(canvas, -2.0).ends_with("but it's -2")
  expect refusal(canvas, 300.0).contains("padding up to 299.999")
}

// Comparing every pair of these would run far past a test's time limit.
test "a table whose first column dwarfs the rest packs as quickly as any other" {
  var rng = random.new(1)
  weights =
    List.filled_by(500 * 500, i => (if i % 500 == 0 { 1e16 } else { 1.0 }) * (1.0 + rng.float()))
  chart = circles.pack(flat_tree(weights), canvas)
  expect chart.circles.all(slot => slot is not none)
}

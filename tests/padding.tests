import circles
import ./helpers { canvas, most_padding }
import ./rules { circle_of, expect_rules }
import ./samples { Sample, flat_tree }

test "padding is in the canvas's units, between leaves and inside the rim" {
  // Across the root's 600, there are three gaps and two leaves.
  chart = circles.pack(flat_tree([1.0, 1.0]), canvas, 40.0)
  expect 40.0 <= chart.padding <= 40.04
  expect (circle_of(chart, 1).radius - 120.0).abs() <= 0.03
}

test "a padded chart of five leaves has these places, this scale and this gap" {
  chart = circles.pack(flat_tree([3.0, 2.0, 1.0, 1.0, 1.0]), canvas, 4.0)
  leaves = [1, 2, 3, 4, 5].map(id => circle_of(chart, id))
  expect leaves.map(leaf => "{leaf.x.to_fixed(2)}, {leaf.y.to_fixed(2)}")
    == ["315.11, 266.36", "576.94, 266.36", "467.40, 435.89", "467.40, 96.84", "309.95, 494.19"]
  expect chart.unit_radius.to_fixed(2) == "81.95" and chart.padding.to_fixed(4) == "4.0014"
}

test "any tree's padded chart keeps the rules" (sample: Sample) {
  tree = sample.tree()
  padding = each(0.1, 2.0)
  chart = circles.pack(tree, canvas, padding)
  expect chart.padding >= padding
  expect_rules(tree, chart)
}

test "padding that can't fit is refused, with the most that can" {
  expect circles.pack(flat_tree([1.0]), canvas, 300.0) fails :too_crowded(_)
  expect circles.pack(flat_tree([1.0]), canvas, F64.max_value()) fails :too_crowded(_)
  expect circle_of(circles.pack(flat_tree([1.0]), canvas, 299.9), 1).radius > 0.099
}

test "any padding up to the most that a refusal names is accepted" (sample: Sample) {
  tree = sample.tree()
  padding = each(1.0, 0.9) * most_padding(tree)
  chart = circles.pack(tree, canvas, padding)
  expect chart.padding >= padding
  expect_rules(tree, chart)
}

test "no more than the most that a refusal names is accepted" (sample: Sample) {
  tree = sample.tree()
  expect circles.pack(tree, canvas, 1.000001 * most_padding(tree)) fails :too_crowded(_)
}

test "leaves that have room aren't shrunk to dots" {
  // Over a wide range of scales, this tree is only just too large for a padding of 82.
  tree = flat_tree([5.0, 1.0, 1.0, 117.0, 1.0, 1.0, 3.0, 1.0, 1.0, 1.0, 1.0, 1.0, 28.0])
  chart = circles.pack(tree, canvas, 82.0)
  expect 82.0 <= chart.padding <= 82.083 and circle_of(chart, 4).radius > 56.0
  expect_rules(tree, chart)
}

test "a tiny padding is kept to as closely as a large one" {
  padding = each(1e-5, 1e-20, 1e-40)
  expect padding <= circles.pack(flat_tree([1.0, 4.0]), canvas, padding).padding <= 1.001 * padding
}

test "a padding too small to see doesn't shrink the leaves" {
  weight = each(1e-320, 1.0, 1e300)
  tree = flat_tree([weight, 4.0 * weight])
  chart = circles.pack(tree, canvas, each(5e-324, 1e-100, 1e-20))
  expect_rules(tree, chart)
  expect circle_of(chart, 2).radius > 199.0
}

test "padding that's negative or not finite is refused" {
  padding = each(-1e-300, F64.infinity(), F64.nan())
  expect circles.pack(flat_tree([1.0]), canvas, padding) fails :bad_padding(_)
}

test "the gap is nearly always within 0.1% of the padding, and never far from it" {
  var close = 0
  for seed in 0..u32(100) {
    tree = Sample { shape: :bushy, weights: :long_tail, extra_nodes: 80, seed }.tree()
    gap = circles.pack(tree, canvas, 4.0).padding
    expect 4.0 <= gap <= 4.2
    if gap <= 4.0041 { close += 1 }
  }

  expect close >= 95
}

import circles { Chart, Tree, pack }
import random
import ./helpers { canvas, most_padding }
import ./rules { circle_of, tolerance }
import ./samples { Sample, flat_tree }

fn expect_same_circles(chart: Chart, other: Chart) {
  expect chart.circles.size == other.circles.size
  for id, slot in chart.circles {
    expect (slot is none) == (other.circles[id] is none)
    a = slot else continue
    b = circle_of(other, id)
    expect (a.x - b.x).hypot(a.y - b.y) <= tolerance(chart)
    expect (a.radius - b.radius).abs() <= tolerance(chart)
  }
}

fn equal_leaves(weight: F64) -> Chart { pack(flat_tree(List.filled(35, weight)), canvas, 2.0) }

test "equal leaves have the same circles whatever they weigh" {
  chart = equal_leaves(each(1.0, 7.0, 10.0, 0.1))
  expect circle_of(chart, 1).radius > 39.0
  expect_same_circles(chart, equal_leaves(1.0))
}

test "the unit radius follows the unit" {
  expect (equal_leaves(1.0).unit_radius / equal_leaves(100.0).unit_radius - 10.0).abs() <= 1e-14
}

test "leaves with ties stay where they are when their weights are multiplied" {
  expect_same_circles(
    pack(flat_tree([3.0, 2.0, 1.0, 1.0, 1.0]), canvas, 4.0),
    pack(flat_tree([21.0, 14.0, 7.0, 7.0, 7.0]), canvas, 4.0),
  )
}

// Whole weights with few values make ties, where the last bit of a radius decides what goes where.
table Spread | most: Int | most_doublings: Int {
  equal      | 1         | 0
  tied       | 4         | 0
  distinct   | 1_000_000 | 0
  vast       | 4         | 2000
}

// Returns the sample's tree with new weights, each of which is exactly a multiple of the unit.
fn reweighed(sample: Sample, spread: Spread, unit: F64) -> Tree {
  var rng = random.new(sample.seed), tree = Tree.new("root")
  for node in sample.tree().nodes {
    parent = node.parent else continue
    match node.kind {
      :group => tree.add_group(parent, node.name)
      :leaf(weight) => {
        whole = if weight == 0.0 { 0 } else { rng.between(1, spread.most) }
        doublings = rng.between(0, spread.most_doublings)
        tree.add_leaf(parent, node.name, (F64(whole) * unit).ldexp(doublings))
      }
    }
  }

  tree
}

test "weights in exactly the same proportions give the same chart" (
  sample: Sample,
  spread: Spread,
  factor: u16,
  doublings: u8,
) {
  // Starting from the least float leaves room for the vast spread.
  unit = if spread is :vast { 5e-324 } else { each(5e-324, 1.0, 2.0.powi(900)) }
  other_unit = unit * (F64(factor) + 1.0) * 2.0.powi(Int(doublings) % 50)
  tree = reweighed(sample, spread, unit)
  padding = each(0.0, 0.01, 0.9) * most_padding(tree)
  chart = pack(tree, canvas, padding)
  other = pack(reweighed(sample, spread, other_unit), canvas, padding)
  expect_same_circles(chart, other)
  expect (chart.padding - other.padding).abs() <= tolerance(chart)
}

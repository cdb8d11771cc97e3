// Packs large trees of awkward shapes, and checks that every circle keeps its padding. An argument
// sets the number of leaves.

import circles { Canvas, Chart, Circle, Id, Tree, root }
import random

const canvas = Canvas { width: 1000.0, height: 1000.0 }
const tolerance = 1e-12 * 1000.0

pub type Shape = equal | long_tail | giant_and_specks | many_magnitudes | bushy | spine

pub fn tree_of(shape: Shape, leaves: Int) -> Tree {
  var rng = random.new(1), tree = Tree.new("root"), groups: List<Id> = [root]
  for i in 0..leaves {
    parent = if shape is :spine { groups[groups.size - 1] } else { groups[rng.below(groups.size)] }
    weight = match shape {
      :equal | :spine => 1.0
      :long_tail | :bushy => 1.0 / F64(i + 1)
      :giant_and_specks => if i == 0 { 1e9 } else { 1.0 }
      :many_magnitudes => (-60.0 * rng.float()).exp()
    }

    tree.add_leaf(parent, "leaf", weight)
    if shape is :spine or (shape is :bushy and i % 10 == 0) {
      groups.push(tree.add_group(parent, "group"))
    }
  }

  tree
}

fn distance(a: Circle, b: Circle) -> F64 { (a.x - b.x).hypot(a.y - b.y) }

// Returns the least gap between two siblings, or between a circle and its group's rim.
fn least_gap(tree: Tree, chart: Chart) -> F64 {
  var least = F64.infinity(), families = List.filled(tree.nodes.size, List<Circle>())
  for id, node in tree.nodes {
    parent = node.parent else continue
    if node.kind is :group and chart.circles[id] is none { continue }
    circle = chart.circles[id] else panic("a positive leaf has no circle")
    group = chart.circles[parent] else panic("a leaf's group has no circle")
    least = min(least, group.radius - distance(group, circle) - circle.radius)
    families[parent].push(circle)
  }

  // In order of their left edges, a circle can only be close to those that start before it ends.
  for edit family in families {
    family.sort_by(circle => circle.x - circle.radius)
    for i, a in family {
      for b in family[i + 1..] {
        if b.x - b.radius > a.x + a.radius + chart.padding { break }
        least = min(least, distance(a, b) - a.radius - b.radius)
      }
    }
  }

  least
}

fn main() {
  leaves = (Env.args().first() else "50000").to_int() else panic("expected a number of leaves")
  for shape in Shape.all {
    tree = tree_of(shape, leaves)
    for padding in [0.0, 100.0 / F64(leaves)] {
      start = Clock.monotonic()
      chart = circles.pack(tree, canvas, padding)
      Console.print("{shape.name}, padding {padding}: {Clock.monotonic() - start}")

      gap = least_gap(tree, chart)
      if not (padding - tolerance <= gap <= 1.05 * padding + tolerance) {
        panic("the least gap is {gap}")
      }
    }
  }
}

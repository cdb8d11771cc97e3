// The rules for a chart, in the spec's words. They compare every pair, and use none of the
// package's geometry.

import circles { Chart, Circle, Id, Tree, root }
import ./helpers { ids_of }

// This is the tolerance that README.md states.
pub fn tolerance(chart: Chart) -> F64 { 1e-12 * max(chart.canvas.width, chart.canvas.height) }

pub fn circle_of(chart: Chart, id: Id) -> Circle { chart.circles[id] else panic("no circle") }

fn distance(a: Circle, b: Circle) -> F64 { (a.x - b.x).hypot(a.y - b.y) }

pub fn children(tree: Tree, id: Id) -> List<Id> {
  ids_of(tree).filter(child => tree.nodes[child].parent == id)
}

fn holds_positive_leaf(tree: Tree, id: Id) -> Bool {
  match tree.nodes[id].kind {
    :leaf(weight) => weight > 0.0
    :group => children(tree, id).any(child => holds_positive_leaf(tree, child))
  }
}

pub fn is_on_canvas(circle: Circle, chart: Chart) -> Bool {
  reach = circle.radius - tolerance(chart)
  reach <= circle.x <= chart.canvas.width - reach
    and reach <= circle.y <= chart.canvas.height - reach
}

pub fn expect_rules(tree: Tree, chart: Chart) {
  expect chart.circles.size == tree.nodes.size
  for id, node in tree.nodes {
    expect (chart.circles[id] is not none) == holds_positive_leaf(tree, id)
    group = chart.circles[id] else continue
    expect is_on_canvas(group, chart)
    if node.kind is :group {
      expect_packed(group, children(tree, id).filter_map(child => chart.circles[child]), chart)
    }
  }

  expect_proportional(tree, chart)
  (width, height) = (chart.canvas.width, chart.canvas.height)
  expect circle_of(chart, root)
    == Circle { x: width / 2.0, y: height / 2.0, radius: min(width, height) / 2.0 }
}

// Every member keeps the padding from the others and from the rim. The padding is even, too: each
// member is just that far from a neighbor, and the rim is just that far from a member.
fn expect_packed(group: Circle, members: [Circle], chart: Chart) {
  least = chart.padding - tolerance(chart)
  for i, a in members {
    var nearest = F64.infinity()
    for j, b in members {
      if j != i { nearest = min(nearest, distance(a, b) - a.radius - b.radius) }
    }

    expect nearest >= least

    // A speck is given the room of a circle whose radius is 1e-10 of its group's.
    expect members.size == 1 or nearest <= chart.padding + tolerance(chart) + 2e-10 * group.radius
  }

  margins = members.map(member => group.radius - distance(group, member) - member.radius)
  expect margins.all(margin => margin >= least)
  expect margins.any(margin => margin <= chart.padding + tolerance(chart))
}

fn expect_proportional(tree: Tree, chart: Chart) {
  var ratios = List<F64>()
  for id, node in tree.nodes {
    if node.kind is :leaf(weight) and chart.circles[id] is some(circle) {
      ratios.push(circle.radius / weight.sqrt())
    }
  }

  expect ratios.all(ratio => (ratio / ratios[0] - 1.0).abs() <= 1e-15)
  expect (chart.unit_radius / ratios[0] - 1.0).abs() <= 1e-15
}

// Packs a weighted hierarchy as nested circles, for a bubble chart. This file makes a plain chart,
// and its parts have the canvas, labels, titles, views and overviews.

pub module

part canvas, labels, titles, views
part overview, overview/layout, overview/rules, overview/search

import ./checks/spacing {
  are_spaced, is_inside, is_well_spaced, members_are_inside, siblings_are_apart,
}
import ./folding/fold { fold }
import ./folding/outline as outlines { Outline }
import ./folding/pieces as foldings { Folding, Piece, are_nested, covers, leaves_at }
import ./folding/split { split }
import ./packing/geometry
import ./packing/grid
import ./packing/nesting { Arrangement }
import ./tree as trees

pub type Tree = trees.Tree
pub type TreeError = trees.TreeError
pub type Node = trees.Node
pub type Kind = trees.Kind
pub type Id = trees.Id
pub type Circle = geometry.Circle

// The id of the group that every tree starts with.
pub const root: Id = trees.root

pub type Chart {
  pub readonly canvas: Canvas,
  // Each node's circle, indexed by its id, so a group comes before everything in it. It's none for
  // a leaf of weight zero, and for a group with no positive leaf below it.
  pub readonly circles: List<Circle?>,
  // Every leaf's radius is this times the square root of its weight, which is what a legend needs.
  pub readonly unit_radius: F64,
  // The gap throughout the chart, which is the padding that was asked for or somewhat more.
  pub readonly padding: F64,
}
  claim @canvas.is_valid()
  claim every slot in @circles {
    if slot is some(circle) { is_on_canvas(circle, @canvas) }
  }

pub type PackError = bad_canvas(Canvas) | bad_padding(F64) | too_crowded(most_padding: F64)

PackError is Shown {
  fn text(self) -> Text {
    match self {
      :bad_canvas(canvas) => {
        size = "{canvas.width} by {canvas.height}"
        "a canvas's sides have to be from {shortest_side} to {longest_side}, but it's {size}"
      }
      :bad_padding(padding) => "padding has to be finite and not negative, but it's {padding}"
      :too_crowded(most) => "this tree only has room on this canvas for padding up to {most}"
    }
  }
}

// Lays out the tree, with the root's circle in the middle of the canvas and as large as will fit.
// The padding is the gap between neighbors, and inside each group's rim, in the canvas's units.
// The chart is checked before it's returned, and a bug in the packing would panic.
pub fn pack(tree: Tree, canvas: Canvas, padding: F64 = 0.0) -> Chart fails PackError {
  // Siblings keep the padding between them, and every circle keeps it from its group's rim. The
  // packing isn't proved to do so. Its answer is checked, and a wrong one panics.
  claim if succeeds {
    siblings_are_apart(tree, result.circles, result.padding, canvas.side())
  }

  claim if succeeds {
    members_are_inside(tree, result.circles, result.padding, canvas.side())
  }

  claim if succeeds { result.padding >= padding and result.padding.is_finite() }

  // Every positive leaf has exactly one circle, and no other leaf has one.
  claim if succeeds { result.circles.size == tree.nodes.size }
  claim if succeeds {
    every id, node in tree.nodes {
      if node.kind is :leaf(weight) { (result.circles[id] is not none) == (weight > 0.0) }
    }
  }

  // All of the leaves share one scale.
  claim if succeeds {
    every id, slot in result.circles { is_to_scale(slot, tree.nodes[id], result.unit_radius) }
  }

  claim if succeeds and (tree.has_positive_leaf() or result.circles[root] is not none) {
    result.unit_radius > 0.0 and result.unit_radius.is_finite()
  }

  // A group has a circle if one of its members does, and only then.
  claim if succeeds {
    every id, node in tree.nodes {
      if result.circles[id] is not none and node.parent is some(parent) {
        result.circles[parent] is not none
      }
    }
  }

  claim if succeeds {
    every id, node in tree.nodes {
      if result.circles[id] is not none and node.kind is :group {
        any child, member in tree.nodes {
          member.parent == id and result.circles[child] is not none
        }
      }
    }
  }

  // The root is in the middle of the caller's canvas, and fills its shorter side.
  claim if succeeds { identical(result.canvas, canvas) }
  claim if succeeds and result.circles[root] is some(circle) { fills(circle, canvas) }

  // Each refusal has its cause, and only padding around a positive leaf can be too crowded.
  spec is_good_canvas = 1e-30 <= canvas.width <= 1e30 and 1e-30 <= canvas.height <= 1e30
  spec is_good_padding = padding.is_finite() and padding >= 0.0
  claim (fails :bad_canvas(_)) == not is_good_canvas
  claim (fails :bad_padding(_)) == (is_good_canvas and not is_good_padding)
  claim if fails :too_crowded(most) {
    most < padding and padding > 0.0 and tree.has_positive_leaf()
  }

  claim if canvas.is_valid() and padding == 0.0 { succeeds }
  claim terminates

  // No index can be out of range. It can only panic at one of these checks for a bug, or for want
  // of stack. `stet prove` says that the list doesn't need `has_no_cell`, but it does: `Front.grow`
  // lets that panic through, and without it here the claim isn't proved.
  claim never panics except [
    bad_packing,
    nesting.never_narrowed,
    grid.has_no_cell,
    "deep recursion",
  ]

  check_canvas_and_padding(canvas, padding)

  has_weight = tree.has_weight_by_id()
  if not has_weight[root] {
    return Chart { canvas, circles: List.filled(tree.nodes.size, none), unit_radius: 0.0, padding }
  }

  arrangement = nesting.arrange(tree, padding, canvas.inner_radius())
  gap = arrangement.padding_at(canvas.inner_radius())
  if gap < padding { fail :too_crowded(gap) }

  (circles, unit_radius) = scale_to_fit(tree, has_weight, arrangement, canvas)
  if not (gap.is_finite() and unit_radius.is_finite() and unit_radius > 0.0) {
    bad_packing("has no usable scale")
  }

  if not canvas.contains_circles(circles) { bad_packing("left a circle off the canvas") }
  if not is_well_spaced(tree, circles, gap, canvas.longer_side()) {
    bad_packing("left a circle too close to a sibling, or to its group's rim")
  }

  Chart { canvas, circles, unit_radius, padding: gap }
}

fn check_canvas_and_padding(canvas: Canvas, padding: F64) fails PackError {
  if not canvas.is_valid() { fail :bad_canvas(canvas) }
  if not (padding.is_finite() and padding >= 0.0) { fail :bad_padding(padding) }
}

fn bad_packing(fault: Str) -> never { panic("the packing {fault}") }

// Returns each node's circle on the canvas, and the radius of a leaf of weight 1.
fn scale_to_fit(
  tree: Tree,
  has_weight: [Bool],
  arrangement: Arrangement,
  canvas: Canvas,
) -> (List<Circle?>, F64) {
  proved require has_weight.size == tree.nodes.size, arrangement.circles.size == tree.nodes.size
  proved require every id, node in tree.nodes {
    if has_weight[id] and node.parent is some(parent) { has_weight[parent] }
  }

  claim result.0.size == tree.nodes.size
  claim every id, slot in result.0 { (slot is not none) == has_weight[id] }
  claim every id, slot in result.0 { is_to_scale(slot, tree.nodes[id], result.1) }
  claim if result.0[root] is some(circle) { fills(circle, canvas) }

  factor = canvas.inner_radius() / arrangement.radius()
  unit_radius = arrangement.unit_radius_at(canvas.inner_radius())
  var circles = List<Circle?>()
  for id, node in tree.nodes {
    invariant if id > root and circles[root] is some(circle) { fills(circle, canvas) }

    circles.push(
      if not has_weight[id] {
        none
      } else if node.parent is some(parent) {
        outer = circles[parent] else panic("a group has weight if one of its members does")
        inner = arrangement.circles[id]
        radius = match node.kind {
          :leaf(weight) => unit_radius * weight.sqrt()
          :group => factor * inner.radius
        }

        // Rounding adds up from level to level, and would carry a deep circle off the canvas.
        x = min(max(outer.x + factor * inner.x, radius), canvas.width - radius)
        y = min(max(outer.y + factor * inner.y, radius), canvas.height - radius)
        Circle { x, y, radius }
      } else {
        canvas.inner_circle()
      }
    )
  }

  (circles, unit_radius)
}

// A leaf's radius is the unit radius times the square root of its weight.
internal spec fn is_to_scale(slot: Circle?, node: Node, unit_radius: F64) -> Bool {
  if slot is some(circle) and node.kind is :leaf(weight) {
    identical(circle.radius, unit_radius * weight.sqrt())
  } else {
    true
  }
}

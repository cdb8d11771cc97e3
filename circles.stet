// Packs a weighted hierarchy as nested circles, for a bubble chart.

pub module

part canvas, titles, zoom_proofs
part overview, overview/layout, overview/rules, overview/search

import ./checks/spacing {
  are_spaced, is_inside, is_well_spaced, members_are_inside, siblings_are_apart,
}
import ./folding/fold as folds { Folding, Piece, are_nested, fold }
import ./folding/outline as outlines { Outline }
import ./folding/split { split }
import ./packing/geometry
import ./packing/grid
import ./packing/nesting { Arrangement }
import ./tree as trees

pub type Tree = trees.Tree
pub type TreeError = trees.TreeError
pub type Node = trees.Node
pub type Kind = trees.Kind
pub type Id = trees.Id
pub type Circle = geometry.Circle

// The id of the group that every tree starts with.
pub const root: Id = trees.root

// Past this magnification, the rounding in a circle's center would move it by whole pixels.
pub const max_zoom = 1e12

pub type Chart {
  pub readonly canvas: Canvas,
  // Each node's circle, indexed by its id, so a group comes before everything in it. It's none for
  // a leaf of weight zero, and for a group with no positive leaf below it.
  pub readonly circles: List<Circle?>,
  // Every leaf's radius is this times the square root of its weight, which is what a legend needs.
  pub readonly unit_radius: F64,
  // The gap throughout the chart, which is the padding that was asked for or somewhat more.
  pub readonly padding: F64,
}
  claim @canvas.is_valid()
  claim every slot in @circles {
    if slot is some(circle) { is_on_canvas(circle, @canvas) }
  }

pub type PackError = bad_canvas(Canvas) | bad_padding(F64) | too_crowded(most_padding: F64)

PackError is Shown {
  fn text(self) -> Text {
    match self {
      :bad_canvas(canvas) => {
        size = "{canvas.width} by {canvas.height}"
        "a canvas's sides have to be from {shortest_side} to {longest_side}, but it's {size}"
      }
      :bad_padding(padding) => "padding has to be finite and not negative, but it's {padding}"
      :too_crowded(most) => "this tree only has room on this canvas for padding up to {most}"
    }
  }
}

// Lays out the tree, with the root's circle in the middle of the canvas and as large as will fit.
// The padding is the gap between neighbors, and inside each group's rim, in the canvas's units.
// The chart is checked before it's returned, and a bug in the packing would panic.
pub fn pack(tree: Tree, canvas: Canvas, padding: F64 = 0.0) -> Chart fails PackError {
  // Siblings keep the padding between them, and every circle keeps it from its group's rim. The
  // packing isn't proved to do so. Its answer is checked, and a wrong one panics.
  claim if succeeds {
    siblings_are_apart(tree, result.circles, result.padding, canvas.side())
  }

  claim if succeeds {
    members_are_inside(tree, result.circles, result.padding, canvas.side())
  }

  claim if succeeds { result.padding >= padding and result.padding.is_finite() }

  // Every positive leaf has exactly one circle, and no other leaf has one.
  claim if succeeds { result.circles.size == tree.nodes.size }
  claim if succeeds {
    every id, node in tree.nodes {
      if node.kind is :leaf(weight) { (result.circles[id] is not none) == (weight > 0.0) }
    }
  }

  // All of the leaves share one scale.
  claim if succeeds {
    every id, slot in result.circles { is_to_scale(slot, tree.nodes[id], result.unit_radius) }
  }

  claim if succeeds and (tree.has_positive_leaf() or result.circles[root] is not none) {
    result.unit_radius > 0.0 and result.unit_radius.is_finite()
  }

  // A group has a circle if one of its members does, and only then.
  claim if succeeds {
    every id, node in tree.nodes {
      if result.circles[id] is not none and node.parent is some(parent) {
        result.circles[parent] is not none
      }
    }
  }

  claim if succeeds {
    every id, node in tree.nodes {
      if result.circles[id] is not none and node.kind is :group {
        any child, member in tree.nodes {
          member.parent == id and result.circles[child] is not none
        }
      }
    }
  }

  // The root is in the middle of the caller's canvas, and fills its shorter side.
  claim if succeeds { identical(result.canvas, canvas) }
  claim if succeeds and result.circles[root] is some(circle) { fills(circle, canvas) }

  // Each refusal has its cause, and only padding around a positive leaf can be too crowded.
  spec is_good_canvas = 1e-30 <= canvas.width <= 1e30 and 1e-30 <= canvas.height <= 1e30
  spec is_good_padding = padding.is_finite() and padding >= 0.0
  claim (fails :bad_canvas(_)) == not is_good_canvas
  claim (fails :bad_padding(_)) == (is_good_canvas and not is_good_padding)
  claim if fails :too_crowded(most) {
    most < padding and padding > 0.0 and tree.has_positive_leaf()
  }

  claim if canvas.is_valid() and padding == 0.0 { succeeds }
  claim terminates

  // No index can be out of range. It can only panic at one of these checks for a bug, or for want
  // of stack.
  claim never panics except [
    bad_packing,
    nesting.never_narrowed,
    grid.has_no_cell,
    "deep recursion",
  ]

  check_canvas_and_padding(canvas, padding)

  has_weight = tree.has_weight_by_id()
  if not has_weight[root] {
    return Chart { canvas, circles: List.filled(tree.nodes.size, none), unit_radius: 0.0, padding }
  }

  arrangement = nesting.arrange(tree, padding, canvas.inner_radius())
  gap = arrangement.padding_at(canvas.inner_radius())
  if gap < padding { fail :too_crowded(gap) }

  (circles, unit_radius) = scale_to_fit(tree, has_weight, arrangement, canvas)
  if not (gap.is_finite() and unit_radius.is_finite() and unit_radius > 0.0) {
    bad_packing("has no usable scale")
  }

  if not canvas.contains_circles(circles) { bad_packing("left a circle off the canvas") }
  if not is_well_spaced(tree, circles, gap, canvas.longer_side()) {
    bad_packing("left a circle too close to a sibling, or to its group's rim")
  }

  Chart { canvas, circles, unit_radius, padding: gap }
}

fn check_canvas_and_padding(canvas: Canvas, padding: F64) fails PackError {
  if not canvas.is_valid() { fail :bad_canvas(canvas) }
  if not (padding.is_finite() and padding >= 0.0) { fail :bad_padding(padding) }
}

fn bad_packing(fault: Str) -> never { panic("the packing {fault}") }

// Returns each node's circle on the canvas, and the radius of a leaf of weight 1.
fn scale_to_fit(
  tree: Tree,
  has_weight: [Bool],
  arrangement: Arrangement,
  canvas: Canvas,
) -> (List<Circle?>, F64) {
  proved require has_weight.size == tree.nodes.size, arrangement.circles.size == tree.nodes.size
  proved require every id, node in tree.nodes {
    if has_weight[id] and node.parent is some(parent) { has_weight[parent] }
  }

  claim result.0.size == tree.nodes.size
  claim every id, slot in result.0 { (slot is not none) == has_weight[id] }
  claim every id, slot in result.0 { is_to_scale(slot, tree.nodes[id], result.1) }
  claim if result.0[root] is some(circle) { fills(circle, canvas) }

  factor = canvas.inner_radius() / arrangement.radius()
  unit_radius = factor * arrangement.scale / tree.heaviest_weight().sqrt()
  var circles = List<Circle?>()
  for id, node in tree.nodes {
    invariant if id > root and circles[root] is some(circle) { fills(circle, canvas) }

    circles.push(
      if not has_weight[id] {
        none
      } else if node.parent is some(parent) {
        outer = circles[parent] else panic("a group has weight if one of its members does")
        inner = arrangement.circles[id]
        radius = match node.kind {
          :leaf(weight) => unit_radius * weight.sqrt()
          :group => factor * inner.radius
        }

        // Rounding adds up from level to level, and would carry a deep circle off the canvas.
        x = min(max(outer.x + factor * inner.x, radius), canvas.width - radius)
        y = min(max(outer.y + factor * inner.y, radius), canvas.height - radius)
        Circle { x, y, radius }
      } else {
        canvas.inner_circle()
      }
    )
  }

  (circles, unit_radius)
}

// Maps a point (x, y) of a chart to (scale * x + shift_x, scale * y + shift_y) on its canvas. In
// SVG that's "translate(shift_x shift_y) scale(scale)". `View {}` shows the whole chart.
pub data View { scale: F64 = 1.0, shift_x: F64 = 0.0, shift_y: F64 = 0.0 }

// Returns where one of a chart's circles appears in this view.
pub fn View.apply(self, circle: Circle) -> Circle {
  claim identical(result.x, @scale * circle.x + @shift_x)
  claim identical(result.y, @scale * circle.y + @shift_y)
  claim identical(result.radius, @scale * circle.radius)

  Circle {
    x: @scale * circle.x + @shift_x,
    y: @scale * circle.y + @shift_y,
    radius: @scale * circle.radius,
  }
}

// Returns the view that puts a node's circle in the middle of the canvas, as large as will fit, or
// none if it has no circle. It magnifies by at most `max_zoom`.
pub fn Chart.zoom_to(self, id: Id) -> View? {
  claim (result is not none) == (id < @circles.size and @circles[id] is not none)
  claim if result is some(view) and @circles[id] is some(circle) {
    is_centered(view, circle, @canvas) and is_as_large_as_fits(view, circle, @canvas)
  }

  focus = try (try @circles.get(id))
  proof lies_near_canvas(focus, @canvas)
  scale = magnification(focus.radius, @canvas.shorter_side())
  proof centering_is_close(focus.x, @canvas.width, @canvas.side(), scale)
  proof centering_is_close(focus.y, @canvas.height, @canvas.side(), scale)
  View {
    scale,
    shift_x: @canvas.width / 2.0 - scale * focus.x,
    shift_y: @canvas.height / 2.0 - scale * focus.y,
  }
}

// Returns the scale at which a circle spans this side, or as near to it as `max_zoom` allows.
fn magnification(radius: F64, side: F64) -> F64 {
  proved require 0.0 <= radius <= side, 1e-30 <= side <= 1e30
  claim 0.0 < result <= 1e12
  claim 2.0 * (result * radius) <= side * (1.0 + 1e-12)
  claim 2.0 * (result * radius) >= side * (1.0 - 1e-12) or result == 1e12

  if radius * max_zoom <= side / 2.0 { return max_zoom }
  min(side / 2.0 / radius, max_zoom)
}

// The size of a label's text as it will be drawn, in the canvas's units. It doesn't grow with a
// zoom.
pub data LabelSize { width: F64, height: F64 } where width >= 0.0 and height >= 0.0

// A label that has room. Its box is centered at (x, y) on the canvas.
pub data Label { id: Id, x: F64, y: F64, size: LabelSize }

// Returns the labels that have room in this view, in the order of their ids. `measure` is asked
// about each node that has a circle, and returns none for one that shouldn't have a label.
//
// A group's label lies over its members, so `titles` suits a group whose members have labels.
pub fn Chart.labels(self, view: View, measure: fn(Id) -> LabelSize?) -> List<Label> {
  claim every label in result { @has_room(view, label) and is_within(label, @canvas) }
  claim every label in result { identical(measure(label.id), label.size) }
  claim every j in 0..result.size {
    every i in 0..j { result[i].id < result[j].id }
  }

  // No label that fits is left out.
  claim every id in 0..@circles.size {
    if @circles[id] is not none and measure(id) is some(size) and @fits(view, id, size) {
      any label in result { label.id == id }
    }
  }

  var labels = List<Label>()
  for id, circle in @circles {
    if circle is not none and measure(id) is some(size) and @label(id, view, size) is some(label) {
      labels.push(label)
    }
  }

  labels
}

// Returns a label at the center of a node's circle, if its whole box is inside that circle and on
// the canvas in this view.
pub fn Chart.label(self, id: Id, view: View, size: LabelSize) -> Label? {
  claim (result is not none) == @fits(view, id, size)
  claim if result is some(label) {
    label.id == id
      and identical(label.size, size)
      and @has_room(view, label)
      and is_within(label, @canvas)
  }

  circle = view.apply(try (try @circles.get(id)))
  label = Label { id, x: circle.x, y: circle.y, size }
  if size.fits_in(circle.radius) and @canvas.holds(label) { label } else { none }
}

// A centered box fits if its diagonal is no longer than the circle's diameter.
fn LabelSize.fits_in(self, radius: F64) -> Bool {
  (@width * @width + @height * @height).sqrt() <= 2.0 * radius
}

fn Canvas.holds(self, label: Label) -> Bool {
  (half_width, half_height) = (label.size.width / 2.0, label.size.height / 2.0)
  label.x - half_width >= 0.0
    and label.x + half_width <= @width
    and label.y - half_height >= 0.0
    and label.y + half_height <= @height
}

internal spec fn is_to_scale(slot: Circle?, node: Node, unit_radius: F64) -> Bool {
  if slot is some(circle) and node.kind is :leaf(weight) {
    identical(circle.radius, unit_radius * weight.sqrt())
  } else {
    true
  }
}

// The view shows the circle in the middle of the canvas, to within the magnified tolerance.
pub spec fn is_centered(view: View, circle: Circle, canvas: Canvas) -> Bool {
  tolerance = 2e-15 * canvas.side() * max(view.scale, 1.0)
  shown = view.apply(circle)
  (shown.x - canvas.width / 2.0).abs() <= tolerance
    and (shown.y - canvas.height / 2.0).abs() <= tolerance
}

// In the view, the circle spans the canvas's shorter side, unless 1e12 times isn't enough for that.
pub spec fn is_as_large_as_fits(view: View, circle: Circle, canvas: Canvas) -> Bool {
  (diameter, side) = (2.0 * view.apply(circle).radius, min(canvas.width, canvas.height))
  0.0 < view.scale <= 1e12
    and diameter <= side * (1.0 + 1e-12)
    and (diameter >= side * (1.0 - 1e-12) or view.scale == 1e12)
}

// The label is centered in its node's circle, and its corners are no farther out than the rim.
pub spec fn Chart.has_room(self, view: View, label: Label) -> Bool {
  label.id < @circles.size and @circles[label.id] is some(circle) and {
    shown = view.apply(circle)
    (width, height) = (label.size.width, label.size.height)
    label.x == shown.x
      and label.y == shown.y
      and (width * width + height * height).sqrt() <= 2.0 * shown.radius
  }
}

// No edge of the canvas cuts the label's box.
pub spec fn is_within(label: Label, canvas: Canvas) -> Bool {
  (left, right) = (label.x - label.size.width / 2.0, label.x + label.size.width / 2.0)
  (top, bottom) = (label.y - label.size.height / 2.0, label.y + label.size.height / 2.0)
  0.0 <= left and right <= canvas.width and 0.0 <= top and bottom <= canvas.height
}

// A box of this size, at the center of the node's circle, would be in that circle and on the
// canvas.
pub spec fn Chart.fits(self, view: View, id: Id, size: LabelSize) -> Bool {
  id < @circles.size and @circles[id] is some(circle) and {
    shown = view.apply(circle)
    label = Label { id, x: shown.x, y: shown.y, size }
    @has_room(view, label) and is_within(label, @canvas)
  }
}

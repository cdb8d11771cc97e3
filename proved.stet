// This file is only here for its proofs, and the package's users can't import it.

import ./circles { Chart, Circle, Label, LabelSize, Node, Overview, View, is_to_scale }

// A function that takes a closure is only proved if something calls it.
pub fn labels_of_any_sizes(chart: Chart, view: View, sizes: [LabelSize?]) -> List<Label> {
  chart.labels(view, id => sizes[id])
}

pub fn titles_of_any_sizes(
  chart: Chart,
  view: View,
  inset: F64,
  sizes: [LabelSize?],
) -> List<Label> {
  chart.titles(view, inset, id => sizes[id])
}

// No point of an offered label's box is outside its circle, beyond rounding. The point is given by
// its offset from the label's center.
pub proof fn label_stays_inside(chart: Chart, view: View, label: Label, dx: F64, dy: F64) {
  require chart.has_room(view, label)
  require label.size.width <= 1e29, label.size.height <= 1e29
  require dx.abs() <= label.size.width / 2.0, dy.abs() <= label.size.height / 2.0
  claim if chart.circles[label.id] is some(circle) and view.apply(circle).radius <= 1e50 {
    (dx * dx + dy * dy).sqrt() <= view.apply(circle).radius * (1.0 + 1e-13) + 1e-19
  }

  within_half_diagonal(label.size.width, label.size.height, dx, dy)
}

proof fn within_half_diagonal(width: F64, height: F64, dx: F64, dy: F64) {
  require 0.0 <= width <= 1e29, 0.0 <= height <= 1e29
  require dx.abs() <= width / 2.0, dy.abs() <= height / 2.0
  claim (dx * dx + dy * dy).sqrt()
    <= (width * width + height * height).sqrt() * (0.5 + 1e-14) + 1e-20
}

// The rule that `pack` claims for a radius makes a leaf's area its weight times a factor that the
// whole chart shares, beyond rounding.
pub proof fn area_follows_weight(circle: Circle, node: Node, unit_radius: F64) {
  require is_to_scale(circle, node, unit_radius), 1e-15 <= unit_radius <= 1e15
  claim if node.kind is :leaf(weight) and 1e-25 <= weight <= 1e25 {
    fair = unit_radius * unit_radius * weight
    (circle.radius * circle.radius - fair).abs() <= 1e-14 * fair
  }
}

// The same goes for an overview's solid bubbles and their totals, whatever their kinds.
pub proof fn area_follows_total(overview: Overview, at: Size) {
  require 0 < at < overview.bubbles.size, overview.bubbles[at].kind.is_solid()
  require 1e-15 <= overview.chart.unit_radius <= 1e15, 1e-25 <= overview.bubbles[at].total <= 1e25

  spec radius = overview.bubbles[at].circle.radius
  spec fair = overview.chart.unit_radius * overview.chart.unit_radius * overview.bubbles[at].total
  claim (radius * radius - fair).abs() <= 1e-14 * fair
}

// `View {}` leaves every circle where it is.
pub proof fn plain_view_changes_nothing(circle: Circle) {
  require circle.x.is_finite(), circle.y.is_finite(), circle.radius.is_finite()
  claim View {}.apply(circle) == circle
}

// A view magnifies the offset between two centers as much as it does their radii, beyond rounding.
// So what's apart, or inside, on the chart stays so.
pub proof fn view_keeps_proportions(view: View, a: Circle, b: Circle, far: F64) {
  require 1e-30 <= far <= 1e30, 1.0 <= view.scale <= 1e12
  require a.x.abs() <= far, a.y.abs() <= far, b.x.abs() <= far, b.y.abs() <= far
  require view.shift_x.abs() <= view.scale * far, view.shift_y.abs() <= view.scale * far

  spec tolerance = 1e-14 * view.scale * far
  claim (view.apply(a).x - view.apply(b).x - view.scale * (a.x - b.x)).abs() <= tolerance
  claim (view.apply(a).y - view.apply(b).y - view.scale * (a.y - b.y)).abs() <= tolerance
}

// Shows that a centered label is inside its circle.

part of proved

// A function that takes a closure is only proved if something calls it.
pub fn labels_of_any_sizes(chart: Chart, view: View, sizes: [LabelSize?]) -> List<Label> {
  chart.labels(view, id => sizes[id])
}

// No point of an offered label's box is outside its circle, beyond rounding. The point is given by
// its offset from the label's center.
pub proof fn label_stays_inside(chart: Chart, view: View, label: Label, dx: F64, dy: F64) {
  require chart.has_room(view, label)
  require label.size.width <= 1e29, label.size.height <= 1e29
  require dx.abs() <= label.size.width / 2.0, dy.abs() <= label.size.height / 2.0
  claim if chart.circles[label.id] is some(circle) and view.apply(circle).radius <= 1e50 {
    (dx * dx + dy * dy).sqrt() <= view.apply(circle).radius * (1.0 + 1e-13) + 1e-19
  }

  within_half_diagonal(label.size.width, label.size.height, dx, dy)
}

proof fn within_half_diagonal(width: F64, height: F64, dx: F64, dy: F64) {
  require 0.0 <= width <= 1e29, 0.0 <= height <= 1e29
  require dx.abs() <= width / 2.0, dy.abs() <= height / 2.0
  claim (dx * dx + dy * dy).sqrt()
    <= (width * width + height * height).sqrt() * (0.5 + 1e-14) + 1e-20
}

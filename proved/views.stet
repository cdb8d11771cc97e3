// Shows that a view doesn't distort a chart.

part of proved

// `View {}` leaves every circle where it is.
pub proof fn plain_view_changes_nothing(circle: Circle) {
  require circle.x.is_finite(), circle.y.is_finite(), circle.radius.is_finite()
  claim View {}.apply(circle) == circle
}

// A view magnifies the offset between two centers as much as it does their radii, beyond rounding.
// So what's apart, or inside, on the chart stays so.
pub proof fn view_keeps_proportions(view: View, a: Circle, b: Circle, far: F64) {
  require 1e-30 <= far <= 1e30, 1.0 <= view.scale <= 1e12
  require a.x.abs() <= far, a.y.abs() <= far, b.x.abs() <= far, b.y.abs() <= far
  require view.shift_x.abs() <= view.scale * far, view.shift_y.abs() <= view.scale * far

  spec tolerance = 1e-14 * view.scale * far
  claim (view.apply(a).x - view.apply(b).x - view.scale * (a.x - b.x)).abs() <= tolerance
  claim (view.apply(a).y - view.apply(b).y - view.scale * (a.y - b.y)).abs() <= tolerance
}

// Zooms to one of a chart's circles.

part of circles

// Past this magnification, the rounding in a circle's center would move it by whole pixels.
pub const max_zoom = 1e12

// Maps a point (x, y) of a chart to (scale * x + shift_x, scale * y + shift_y) on its canvas. In
// SVG that's "translate(shift_x shift_y) scale(scale)". `View {}` shows the whole chart.
pub data View { scale: F64 = 1.0, shift_x: F64 = 0.0, shift_y: F64 = 0.0 }

// Returns where one of a chart's circles appears in this view.
pub fn View.apply(self, circle: Circle) -> Circle {
  claim identical(result.x, @scale * circle.x + @shift_x)
  claim identical(result.y, @scale * circle.y + @shift_y)
  claim identical(result.radius, @scale * circle.radius)

  Circle {
    x: @scale * circle.x + @shift_x,
    y: @scale * circle.y + @shift_y,
    radius: @scale * circle.radius,
  }
}

// Returns the view that puts a node's circle in the middle of the canvas, as large as will fit, or
// none if it has no circle. It magnifies by at most `max_zoom`.
pub fn Chart.zoom_to(self, id: Id) -> View? {
  claim (result is not none) == (id < @circles.size and @circles[id] is not none)
  claim if result is some(view) and @circles[id] is some(circle) {
    is_centered(view, circle, @canvas) and is_as_large_as_fits(view, circle, @canvas)
  }

  focus = try (try @circles.get(id))
  proof lies_near_canvas(focus, @canvas)
  scale = magnification(focus.radius, @canvas.shorter_side())
  proof centering_is_close(focus.x, @canvas.width, @canvas.side(), scale)
  proof centering_is_close(focus.y, @canvas.height, @canvas.side(), scale)
  View {
    scale,
    shift_x: @canvas.width / 2.0 - scale * focus.x,
    shift_y: @canvas.height / 2.0 - scale * focus.y,
  }
}

// Returns the scale at which a circle spans this side, or as near to it as `max_zoom` allows.
fn magnification(radius: F64, side: F64) -> F64 {
  proved require 0.0 <= radius <= side, 1e-30 <= side <= 1e30
  claim 0.0 < result <= 1e12
  claim 2.0 * (result * radius) <= side * (1.0 + 1e-12)
  claim 2.0 * (result * radius) >= side * (1.0 - 1e-12) or result == 1e12

  if radius * max_zoom <= side / 2.0 { return max_zoom }
  min(side / 2.0 / radius, max_zoom)
}

// The view shows the circle in the middle of the canvas, to within the magnified tolerance.
pub spec fn is_centered(view: View, circle: Circle, canvas: Canvas) -> Bool {
  tolerance = 2e-15 * canvas.side() * max(view.scale, 1.0)
  shown = view.apply(circle)
  (shown.x - canvas.width / 2.0).abs() <= tolerance
    and (shown.y - canvas.height / 2.0).abs() <= tolerance
}

// In the view, the circle spans the canvas's shorter side, unless 1e12 times isn't enough for that.
pub spec fn is_as_large_as_fits(view: View, circle: Circle, canvas: Canvas) -> Bool {
  (diameter, side) = (2.0 * view.apply(circle).radius, min(canvas.width, canvas.height))
  0.0 < view.scale <= 1e12
    and diameter <= side * (1.0 + 1e-12)
    and (diameter >= side * (1.0 - 1e-12) or view.scale == 1e12)
}

// These two lemmas account for the rounding in `zoom_to`. It calls them, so they have to be in its
// module, and can't be with those in proved/, which import it.
proof fn lies_near_canvas(circle: Circle, canvas: Canvas) {
  require canvas.is_valid(), is_on_canvas(circle, canvas)
  claim circle.x.abs() <= 2.0 * canvas.side() and circle.y.abs() <= 2.0 * canvas.side()
}

proof fn centering_is_close(at: F64, length: F64, side: F64, scale: F64) {
  require 1e-30 <= length <= side, side <= 1e30, at.abs() <= 2.0 * side, 0.0 < scale <= 1e12
  claim (scale * at + (length / 2.0 - scale * at) - length / 2.0).abs()
    <= 2e-15 * side * max(scale, 1.0)
}

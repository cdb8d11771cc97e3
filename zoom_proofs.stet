// Lemmas that account for the rounding in a zoom.

part of circles

proof fn lies_near_canvas(circle: Circle, canvas: Canvas) {
  require canvas.is_valid(), is_on_canvas(circle, canvas)
  claim circle.x.abs() <= 2.0 * canvas.side() and circle.y.abs() <= 2.0 * canvas.side()
}

proof fn centering_is_close(at: F64, length: F64, side: F64, scale: F64) {
  require 1e-30 <= length <= side, side <= 1e30, at.abs() <= 2.0 * side, 0.0 < scale <= 1e12
  claim (scale * at + (length / 2.0 - scale * at) - length / 2.0).abs()
    <= 2e-15 * side * max(scale, 1.0)
}

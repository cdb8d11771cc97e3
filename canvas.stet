// The canvas that a chart is laid out on, and what it means for a circle to be on it.

part of circles

// The limits on a canvas's sides keep the squares of lengths well inside the range of a float.
const shortest_side = 1e-30
const longest_side = 1e30

// A canvas runs from (0, 0) to (width, height), in any unit.
pub data Canvas { width: F64, height: F64 }

fn Canvas.is_valid(self) -> Bool {
  shortest_side <= @width <= longest_side and shortest_side <= @height <= longest_side
}

fn Canvas.longer_side(self) -> F64 { max(@width, @height) }

fn Canvas.shorter_side(self) -> F64 { min(@width, @height) }

// Returns the radius of the largest circle that fits.
fn Canvas.inner_radius(self) -> F64 { @shorter_side() / 2.0 }

// Returns the circle of a chart's root, or of an overview's start.
fn Canvas.inner_circle(self) -> Circle {
  Circle { x: @width / 2.0, y: @height / 2.0, radius: @inner_radius() }
}

fn Canvas.contains_circles(self, circles: [Circle?]) -> Bool {
  claim result == every slot in circles {
    if slot is some(circle) { is_on_canvas(circle, self) }
  }

  margin = 1e-12 * @longer_side()
  circles.all(slot => {
    circle = slot else return true
    0.0 <= circle.radius <= @shorter_side()
      and circle.x - circle.radius >= -margin
      and circle.y - circle.radius >= -margin
      and circle.x + circle.radius <= @width + margin
      and circle.y + circle.radius <= @height + margin
  })
}

// The length that every claim's tolerance is a share of. Claims don't use `longer_side`, since a
// slip there would then loosen the checks and their claims together.
spec fn Canvas.side(self) -> F64 { max(@width, @height) }

// No part of the circle is past an edge by more than the tolerance, so its numbers are all finite.
// The limit on its radius matters for a canvas that's thinner than the tolerance.
spec fn is_on_canvas(circle: Circle, canvas: Canvas) -> Bool {
  tolerance = 1e-12 * canvas.side()
  (left, right) = (circle.x - circle.radius, circle.x + circle.radius)
  (top, bottom) = (circle.y - circle.radius, circle.y + circle.radius)
  0.0 <= circle.radius <= min(canvas.width, canvas.height)
    and left >= -tolerance
    and right <= canvas.width + tolerance
    and top >= -tolerance
    and bottom <= canvas.height + tolerance
}

// The circle is in the middle of the canvas, and spans its shorter side.
spec fn fills(circle: Circle, canvas: Canvas) -> Bool {
  identical(circle.x, canvas.width / 2.0)
    and identical(circle.y, canvas.height / 2.0)
    and identical(circle.radius, min(canvas.width, canvas.height) / 2.0)
}

// Finds the smallest circle around a set of circles.

import ./geometry { Circle, Point }

// The search stops once nothing sticks out by more than this share of the radius.
const precision = 1e-12

// The search solves the problem for a few of the circles, adds the one that sticks out farthest,
// and repeats. It only chooses the center. The radius is then measured, so rounding in the search
// can make the result a little loose, but can't leave a circle outside it.
pub fn enclose(circles: [Circle]) -> Circle {
  require circles.size > 0

  var support: List<Circle> = [circles[0]], around = circles[0]
  for _ in 1..circles.size {
    farthest = farthest_from(around.center(), circles)
    if farthest.reach_from(around.center()) <= around.radius * (1.0 + precision) { break }
    support.push(farthest)
    around = smallest_touching(farthest, support)
  }

  centered_at(around.center(), circles)
}

fn farthest_from(point: Point, circles: [Circle]) -> Circle {
  circles.max_by(circle => circle.reach_from(point)) else panic("there's at least one circle")
}

// Returns the smallest circle with this center that holds all of the circles.
fn centered_at(center: Point, circles: [Circle]) -> Circle {
  var radius = 0.0
  for circle in circles { radius = max(radius, circle.reach_from(center)) }
  Circle { x: center.x, y: center.y, radius }
}

// Returns the smallest circle around the support, given that it touches the support's last circle,
// which is `newest`. It's fixed by that one and at most two others, so this tries every choice.
fn smallest_touching(newest: Circle, support: [Circle]) -> Circle {
  var best = centered_at(newest.center(), support)
  for i, second in support[..support.size - 1] {
    keep_smaller(edit best, center_of_two(newest, second), support)
    for third in support[..i] {
      for center in centers_of_three(newest, second, third) {
        keep_smaller(edit best, center, support)
      }
    }
  }

  best
}

// Circles that are concentric or in a line give a center that isn't finite, which is passed over.
fn keep_smaller(edit best: Circle, center: Point, support: [Circle]) {
  if not (center.x.is_finite() and center.y.is_finite()) { return }
  candidate = centered_at(center, support)
  if candidate.radius < best.radius { best = candidate }
}

fn center_of_two(a: Circle, b: Circle) -> Point {
  share = 0.5 + (b.radius - a.radius) / (2.0 * a.center().distance_to(b.center()))
  Point { x: a.x + share * (b.x - a.x), y: a.y + share * (b.y - a.y) }
}

// Returns the two points that could be the center of a circle that touches all three from outside,
// which is the problem of Apollonius.
fn centers_of_three(a: Circle, b: Circle, c: Circle) -> [Point; 2] {
  // Move a to the origin, and shrink all three until a is a point.
  (bx, by, br) = (b.x - a.x, b.y - a.y, b.radius - a.radius)
  (cx, cy, cr) = (c.x - a.x, c.y - a.y, c.radius - a.radius)

  // A center at distance t from a then lies at (x0 + t * x1, y0 + t * y1).
  b_power = (bx * bx + by * by - br * br) / 2.0
  c_power = (cx * cx + cy * cy - cr * cr) / 2.0
  determinant = bx * cy - by * cx
  x0 = (b_power * cy - c_power * by) / determinant
  y0 = (c_power * bx - b_power * cx) / determinant
  x1 = (br * cy - cr * by) / determinant
  y1 = (cr * bx - br * cx) / determinant

  // Its distance has to be t, which is a quadratic. This form of the roots avoids cancellation.
  square = x1 * x1 + y1 * y1 - 1.0
  half_linear = x0 * x1 + y0 * y1
  constant = x0 * x0 + y0 * y0
  root = max(half_linear * half_linear - square * constant, 0.0).sqrt()
  pivot = -(half_linear + root.copysign(half_linear))
  (first, second) = (pivot / square, constant / pivot)
  [
    Point { x: a.x + x0 + first * x1, y: a.y + y0 + first * y1 },
    Point { x: a.x + x0 + second * x1, y: a.y + y0 + second * y1 },
  ]
}

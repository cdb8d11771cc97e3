// Points and circles, and the ways that one circle can be set against others.

pub data Point { x: F64, y: F64 }
pub data Circle { x: F64, y: F64, radius: F64 }

internal fn Point.distance_to(self, other: Point) -> F64 {
  dx = other.x - @x
  dy = other.y - @y
  (dx * dx + dy * dy).sqrt()
}

internal fn Circle.center(self) -> Point { Point { x: @x, y: @y } }

internal fn Circle.overlaps(self, other: Circle) -> Bool {
  dx = other.x - @x
  dy = other.y - @y
  apart = @radius + other.radius
  dx * dx + dy * dy < apart * apart
}

// Returns the distance from a point to the far side of the circle.
internal fn Circle.reach_from(self, point: Point) -> F64 { point.distance_to(@center()) + @radius }

// Returns the circle of this radius that touches both a and b. Of the two such circles, it's the
// one to the right of the line from a to b, when y points up. The gap between a and b mustn't be
// wider than the new circle.
pub fn touching_both(a: Circle, b: Circle, radius: F64) -> Circle {
  // Measuring from the smaller circle keeps the precision when the other one is far larger.
  (near, far, side) = if a.radius <= b.radius { (a, b, 1.0) } else { (b, a, -1.0) }
  span = near.center().distance_to(far.center())
  to_near = near.radius + radius
  to_far = far.radius + radius
  along = (to_near * to_near + (span - to_far) * (span + to_far)) / (2.0 * span)

  // If the circle only just spans the gap, rounding can take this square below zero.
  across = side * max((to_near - along) * (to_near + along), 0.0).sqrt()
  unit_x = (far.x - near.x) / span
  unit_y = (far.y - near.y) / span
  Circle {
    x: near.x + along * unit_x + across * unit_y,
    y: near.y + along * unit_y - across * unit_x,
    radius,
  }
}

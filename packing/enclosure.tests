fn circle(x: F64, y: F64, radius: F64) -> Circle { Circle { x, y, radius } }

expect enclose([circle(1.0, 2.0, 3.0)]) == circle(1.0, 2.0, 3.0)
expect enclose([circle(0.0, 0.0, 1.0), circle(4.0, 0.0, 3.0)]) == circle(3.0, 0.0, 4.0)
expect enclose([circle(1.0, 0.0, 1.0), circle(0.0, 0.0, 5.0)]) == circle(0.0, 0.0, 5.0)

test "a circle that only just sticks out still moves the center" {
  around = enclose([circle(0.0, 0.0, 1.0), circle(0.5 + 2e-10, 0.0, 0.5)])
  expect (around.radius - (1.0 + 1e-10)).abs() <= 1e-14
}

test "three circles that all touch the rim" {
  around = enclose([circle(4.0, 0.0, 1.0), circle(-1.8, 2.4, 2.0), circle(-1.2, -1.6, 3.0)])
  expect around.x.abs() < 1e-12 and around.y.abs() < 1e-12 and (around.radius - 5.0).abs() < 1e-12
}

// The radius that a center needs is convex, so a ternary search on each axis finds the least one.
fn least_between(low: F64, high: F64, f: fn(F64) -> F64) -> F64 {
  var left = low, right = high
  for _ in 0..60 {
    third = (right - left) / 3.0
    if f(left + third) < f(right - third) { right -= third } else { left += third }
  }

  f(left)
}

fn radius_needed(circles: [Circle], x: F64, y: F64) -> F64 {
  var radius = 0.0
  for c in circles {
    radius = max(radius, ((c.x - x) * (c.x - x) + (c.y - y) * (c.y - y)).sqrt() + c.radius)
  }

  radius
}

// With so few values, circles are often equal, concentric or in a line.
type Small = Int where 0 <= it <= 9
type Few = List<(Small, Small, Small)> where 1 <= it.size <= 12

test "it holds every circle, and no other center does better" (drawn: Few) {
  circles = drawn.map(((x, y, radius)) => circle(F64(x), F64(y), F64(radius) / 3.0))
  around = enclose(circles)
  expect radius_needed(circles, around.x, around.y) <= around.radius

  least = least_between(0.0, 9.0, x => least_between(0.0, 9.0, y => radius_needed(circles, x, y)))
  expect around.radius <= least + 1e-9
}

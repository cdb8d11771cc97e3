import ./helpers { gap_between }

test "a circle is set to the right of the line between the two that it touches" {
  small = Circle { x: 0.0, y: 0.0, radius: 1.0 }
  large = Circle { x: 3.0, y: 0.0, radius: 2.0 }
  expect touching_both(small, large, 3.0) == Circle { x: 0.0, y: -4.0, radius: 3.0 }
  expect touching_both(large, small, 3.0) == Circle { x: 0.0, y: 4.0, radius: 3.0 }
}

test "it touches both, however different the three sizes are" {
  a = Circle { x: 0.3, y: -0.2, radius: each(1.0, 0.37, 1e-5, 1e-10) }
  b_radius = each(1.0, 0.61, 1e-5, 1e-10)
  radius = each(1.0, 0.23, 1e-5, 1e-10)
  span = a.radius + b_radius + each(0.0, 0.7, 2.0) * radius
  b = Circle { x: a.x + 0.6 * span, y: a.y + 0.8 * span, radius: b_radius }

  placed = touching_both(a, b, radius)
  expect gap_between(placed, a).abs() <= 1e-14 and gap_between(placed, b).abs() <= 1e-14
}

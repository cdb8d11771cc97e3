import random
import ./helpers { gap_between }

fn scattered(edit rng: random.Rng, radius: F64) -> Circle {
  Circle { x: 20.0 * rng.float() - 10.0, y: 20.0 * rng.float() - 10.0, radius }
}

test "it agrees with a search of every circle" (seed: u32) {
  var rng = random.new(seed), grid = Grid.new(), circles = List<Circle>(), radius = 3.0
  for _ in 0..100 {
    radius *= 1.0 - 0.08 * rng.float()
    circle = scattered(edit rng, radius)
    expect grid.has_overlap(circle) == circles.any(other => gap_between(other, circle) < 0.0)
    grid.add(circle)
    circles.push(circle)
  }
}

test "circles that only touch don't overlap" {
  var grid = Grid.new()
  grid.add(Circle { x: 0.0, y: 0.0, radius: 3.0 })
  expect not grid.has_overlap(Circle { x: -3.0, y: 4.0, radius: 2.0 })
  expect grid.has_overlap(Circle { x: -3.0, y: 4.0, radius: 2.001 })
}

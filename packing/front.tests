import random
import ./enclosure { enclose }
import ./helpers { gap_between }

type Mix = equal | uniform | long_tail | few_sizes | giants_and_specks | many_magnitudes

fn radii_of(mix: Mix, count: Size, seed: u32) -> List<F64> {
  var rng = random.new(seed)
  giants = 1 + rng.below(6)
  giant_radius = (30.0 * rng.float() * rng.float()).exp()
  List.filled_by(count, i => match mix {
    :equal => 1.0
    :uniform => 1.0 - rng.float()
    :long_tail => (1.0 / F64(i + 1)).sqrt()
    :few_sizes => F64(1 + rng.below(3))
    :giants_and_specks => if i < giants { giant_radius } else { 1.0 }
    :many_magnitudes => (-40.0 * rng.float()).exp()
  })
}

// Returns the share of the enclosing circle that's covered.
fn density(radii: [F64]) -> F64 {
  around = enclose(pack_siblings(radii))
  radii.sum(radius => radius * radius) / (around.radius * around.radius)
}

expect pack_siblings([]).is_empty()
expect pack_siblings([2.0]) == [Circle { x: 0.0, y: 0.0, radius: 2.0 }]

test "no two circles overlap, and each touches two others" (mix: Mix, extra: u8, seed: u32) {
  radii = radii_of(mix, 3 + Int(extra), seed)
  circles = pack_siblings(radii)
  expect circles.map(circle => circle.radius) == radii

  size = enclose(circles).radius
  for i, circle in circles {
    expect circles[..i].all(other => gap_between(other, circle) >= -2e-13 * size)

    // The count includes the circle itself.
    expect circles.count(other => gap_between(other, circle) <= 3e-10 * size) >= 3
  }
}

test "seven equal circles make a rosette" {
  expect enclose(pack_siblings(List.filled(7, 1.0))).radius.is_near(3.0, 1e-12)
}

test "a large group is packed tightly" {
  mix: Mix = each(:equal, :uniform, :long_tail, :few_sizes)
  expect density(radii_of(mix, 1000, 1)) > 0.8
}

test "specks spread around a giant, and don't pile up beside it" {
  radii = List.filled_by(301, i => if i == 0 { 100.0 } else { 1.0 })
  expect enclose(pack_siblings(radii)).radius <= 102.001
}

test "radii that are zero, or too small to square, still get places of their own" {
  circles = pack_siblings(List.filled(20, each(0.0, 1e-200)))
  for i, circle in circles {
    expect circles[..i].all(other => (other.x - circle.x).hypot(other.y - circle.y) > 2e-200)
  }
}

// No input is known to block a link with a circle that's off the front, so these tests put one in
// the grid, in the notch to the right of the link.
fn Front.block(edit self, link: Link) -> Circle {
  obstacle = touching_both(@circles[link.from], @circles[link.to], 0.1)
  @grid.add(obstacle)
  obstacle
}

fn expect_apart(circles: [Circle]) {
  for i, circle in circles {
    expect circles[..i].all(other => gap_between(other, circle) >= -2e-13)
  }
}

test "a link that can't be widened is passed over for the next" {
  var front = Front.new(0.1, 0.1)
  (from, to) = each((0, 1), (1, 0))
  obstacle = front.block(Link { from, to })
  front.grow(0.1)
  expect front.circles[2] == touching_both(front.circles[to], front.circles[from], 0.1)
  expect front.neighbors.all(neighbors => neighbors is not none)

  for _ in 0..30 { front.grow(0.1) }
  expect_apart(front.circles + [obstacle])
}

test "when every link is blocked, a new front starts to the right" {
  var front = Front.new(0.1, 0.1)
  obstacles: List<Circle> = [
    front.block(Link { from: 0, to: 1 }),
    front.block(Link { from: 1, to: 0 }),
  ]
  front.grow(0.1)
  expect front.circles[2] == Circle { x: 0.4, y: 0.0, radius: 0.1 }
  expect front.neighbors.map(neighbors => neighbors is not none) == [false, true, true]

  for _ in 0..30 { front.grow(0.1) }
  expect_apart(front.circles + obstacles)
}

test "a front that loses its links still places every circle" (mix: Mix, lost_at: u8, seed: u32) {
  radii = radii_of(mix, 80, seed).sorted().reversed()
  unit = radii.sum(radius => radius * radius).sqrt()
  rooms = radii.map(radius => max(radius / unit, least_radius))
  var front = Front.new(rooms[0], rooms[1])
  for turn in 2..rooms.size {
    is_lost = turn == 2 + Int(lost_at) % 40
    if is_lost { front.candidates.clear() }
    front.grow(rooms[turn])

    // The new front starts clear of everything, so nothing can be in its way.
    left_edge = front.circles[turn].x - rooms[turn]
    expect not is_lost or front.circles[..turn].all(c => c.x + c.radius <= left_edge + 1e-15)
  }

  expect front.circles.map(circle => circle.radius) == rooms
  expect_apart(front.circles)
}

// Shows that a title is inside its circle, and as high as it can be.

part of proved

// A function that takes a closure is only proved if something calls it.
pub fn titles_of_any_sizes(
  chart: Chart,
  view: View,
  inset: F64,
  sizes: [LabelSize?],
) -> List<Label> {
  chart.titles(view, inset, id => sizes[id])
}

// No corner of a title is outside its circle, and it can't go any higher. It's at its inset, or
// else its top corners are on the rim. Both hold to within rounding.
pub proof fn title_is_inside_and_highest(
  chart: Chart,
  id: Id,
  view: View,
  size: LabelSize,
  inset: F64,
) {
  require id < chart.circles.size, inset.is_finite(), inset >= 0.0
  require size.width <= 1e28, size.height <= 1e28
  claim if chart.title(id, view, size, inset) is some(title) and chart.circles[id] is some(circle) {
    shown = view.apply(circle)
    limit = shown.radius + rounding_in(shown)
    if is_in_range(shown) {
      corner_distance_squared(shown, size, title.y) <= limit * limit
    }
  }

  claim if chart.title(id, view, size, inset) is some(title) and chart.circles[id] is some(circle) {
    shown = view.apply(circle)
    if is_in_range(shown) and title.y != shown.y - shown.radius + inset + size.height / 2.0 {
      title.y <= shown.y and is_out_to_rim(shown, size, title.y)
    }
  }

  if chart.title(id, view, size, inset) is some(title)
      and chart.circles[id] is some(circle)
      and is_in_range(view.apply(circle))
      and size.travel_in(view.apply(circle).radius) is some(travel) {
    travel_is_a_number(view.apply(circle), travel, title.y)
    travel_ends_at_rim(size, view.apply(circle).radius, travel)
    within_travel_is_inside(view.apply(circle), size, travel, title.y)
    full_travel_is_on_rim(view.apply(circle), size, travel)
  }
}

// For a box that's centered left to right on the circle, with its center at height y.
spec fn corner_distance_squared(circle: Circle, size: LabelSize, y: F64) -> F64 {
  square(size.width / 2.0) + square((y - circle.y).abs() + size.height / 2.0)
}

spec fn is_out_to_rim(circle: Circle, size: LabelSize, y: F64) -> Bool {
  corner_distance_squared(circle, size, y) + circle.radius * rounding_in(circle)
    >= square(circle.radius)
}

spec fn square(x: F64) -> F64 { x * x }

spec fn rounding_in(circle: Circle) -> F64 { 1e-13 * (circle.radius + circle.y.abs()) }

spec fn is_in_range(circle: Circle) -> Bool {
  1e-15 <= circle.radius <= 1e28 and circle.y.abs() <= 1e28
}

spec fn is_travel_to_rim(size: LabelSize, radius: F64, travel: F64) -> Bool {
  corner = square(size.width / 2.0) + square(travel + size.height / 2.0)
  0.0 <= travel <= 2.0 * radius
    and size.height <= 3.0 * radius
    and (corner - square(radius)).abs() <= 1e-14 * square(radius)
}

// The prover only sees this when it's apart from the rest of a title's arithmetic.
proof fn travel_is_a_number(circle: Circle, travel: F64, y: F64) {
  require y <= circle.y + travel
  claim not travel.is_nan()
}

proof fn travel_ends_at_rim(size: LabelSize, radius: F64, travel: F64) {
  require size.width <= 1e28, size.height <= 1e28, 1e-15 <= radius <= 1e28
  require identical(size.travel_in(radius), travel), not travel.is_nan()
  claim is_travel_to_rim(size, radius, travel)

  prove (radius - size.width / 2.0) * (radius + size.width / 2.0) >= 0.0
}

proof fn within_travel_is_inside(circle: Circle, size: LabelSize, travel: F64, y: F64) {
  require size.width <= 1e28, is_in_range(circle), is_travel_to_rim(size, circle.radius, travel)
  require circle.y - travel <= y <= circle.y + travel
  claim corner_distance_squared(circle, size, y) <= square(circle.radius + rounding_in(circle))

  spec reach = (y - circle.y).abs() + size.height / 2.0
  prove reach <= travel + size.height / 2.0 + 0.1 * rounding_in(circle)
  grows_slowly(
    size.width / 2.0,
    travel + size.height / 2.0,
    reach,
    circle.radius,
    rounding_in(circle),
  )
}

proof fn grows_slowly(dx: F64, dy: F64, new_dy: F64, radius: F64, error: F64) {
  require 1e-15 <= radius <= 1e28, 0.9e-13 * radius <= error <= 1e28
  require 0.0 <= dx <= 1e28, 0.0 <= dy <= 4.0 * radius, 0.0 <= new_dy <= dy + 0.1 * error
  require square(dx) + square(dy) - square(radius) <= 1e-14 * square(radius)
  claim square(dx) + square(new_dy) <= square(radius + error)
}

proof fn full_travel_is_on_rim(circle: Circle, size: LabelSize, travel: F64) {
  require size.width <= 1e28, is_in_range(circle), is_travel_to_rim(size, circle.radius, travel)
  claim circle.y - travel <= circle.y
  claim is_out_to_rim(circle, size, circle.y - travel)

  spec reach = (circle.y - travel - circle.y).abs() + size.height / 2.0
  prove reach + 0.05 * rounding_in(circle) >= travel + size.height / 2.0
  shrinks_slowly(
    size.width / 2.0,
    travel + size.height / 2.0,
    reach,
    circle.radius,
    rounding_in(circle),
  )
}

proof fn shrinks_slowly(dx: F64, dy: F64, new_dy: F64, radius: F64, error: F64) {
  require 1e-15 <= radius <= 1e28, 0.9e-13 * radius <= error <= 1e28
  require 0.0 <= dx <= 1e28, 0.0 <= dy <= 4.0 * radius, 0.0 <= new_dy <= 1e29
  require (square(dx) + square(dy) - square(radius)).abs() <= 1e-14 * square(radius)
  require new_dy + 0.05 * error >= dy
  claim square(dx) + square(new_dy) + radius * error >= square(radius)

  prove square(new_dy) + 0.5 * (radius * error) >= square(dy) by { cases new_dy >= dy }

  margin_covers_sum(square(dx), square(dy), square(new_dy), square(radius), radius * error)
}

proof fn margin_covers_sum(a: F64, b: F64, new_b: F64, sum: F64, margin: F64) {
  require 0.0 <= a <= 1e59, 0.0 <= b <= 1e59, 0.0 <= new_b <= 1e59, 0.9e-30 <= sum <= 1e59
  require (a + b - sum).abs() <= 1e-14 * sum, 0.8e-13 * sum <= margin <= 1e59
  require new_b + 0.5 * margin >= b
  claim a + new_b + margin >= sum by { cases a + b - sum >= 0.0 }
}

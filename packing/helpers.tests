// What the tests of the packing share.

import ./geometry { Circle }

// Returns the distance between the two rims, which is negative if the circles overlap.
pub fn gap_between(a: Circle, b: Circle) -> F64 {
  a.center().distance_to(b.center()) - a.radius - b.radius
}

// The spec's rules about distances, and a check that a finished chart keeps them.
//
// Each length is divided by `side`, the canvas's longer side, so that one tolerance suits them all.

part spacing_proofs

import ../packing/geometry { Circle }
import ../tree { Id, Tree }
import ./overlap { Disk, are_apart, is_clear }

// The rules allow an error of 1e-12. The check allows less, which leaves room for its own rounding.
const allowance = 5e-13

// No two circles in the same group come closer than the padding.
pub spec fn siblings_are_apart(tree: Tree, circles: [Circle?], padding: F64, side: F64) -> Bool {
  circles.size == tree.nodes.size and every i, one in circles {
    every j, other in circles {
      if i != j
          and tree.nodes[i].parent is some(parent)
          and tree.nodes[j].parent == parent
          and one is some(a)
          and other is some(b) {
        are_spaced(a, b, padding, side)
      }
    }
  }
}

// Every circle is inside its group's, with the padding to spare.
pub spec fn members_are_inside(tree: Tree, circles: [Circle?], padding: F64, side: F64) -> Bool {
  circles.size == tree.nodes.size and every id, slot in circles {
    if slot is some(circle) and tree.nodes[id].parent is some(parent) {
      circles[parent] is some(group) and is_inside(circle, group, padding, side)
    }
  }
}

pub spec fn are_spaced(a: Circle, b: Circle, padding: F64, side: F64) -> Bool {
  opaque
  distance(a, b, side) - a.radius / side - b.radius / side >= padding / side - 1e-12
}

pub spec fn is_inside(circle: Circle, group: Circle, padding: F64, side: F64) -> Bool {
  group.radius / side - distance(circle, group, side) - circle.radius / side
    >= padding / side - 1e-12
}

spec fn distance(a: Circle, b: Circle, side: F64) -> F64 {
  (dx, dy) = (a.x / side - b.x / side, a.y / side - b.y / side)
  (dx * dx + dy * dy).sqrt()
}

// Checks both rules. It's also false if a center or the padding isn't finite.
pub fn is_well_spaced(tree: Tree, circles: [Circle?], padding: F64, side: F64) -> Bool {
  proved require circles.size == tree.nodes.size
  claim if result { siblings_are_apart(tree, circles, padding, side) }
  claim if result { members_are_inside(tree, circles, padding, side) }

  var families = List.filled(circles.size, List<Disk>())
  for id, slot in circles {
    invariant every at in 0..id {
      if circles[at] is some(circle) and tree.nodes[at].parent is some(parent) {
        circles[parent] is some(group) and is_inside(circle, group, padding, side)
      }
    }

    invariant every at in 0..id {
      if circles[at] is some(circle) and tree.nodes[at].parent is some(parent) {
        any disk in families[parent] { disk.id == at and stands_for(disk, circle, padding, side) }
      }
    }

    circle = slot else continue
    parent = tree.nodes[id].parent else continue
    group = circles[parent] else return false
    if not has_margin(circle, group, padding, side) { return false }
    families[parent].push(padded(id, circle, padding, side) else return false)
  }

  if not families.all(family => family.size < 2 or are_apart(family)) { return false }
  prove every i, one in circles {
    every j, other in circles {
      if i != j
          and tree.nodes[i].parent is some(parent)
          and tree.nodes[j].parent == parent
          and one is some(a)
          and other is some(b) {
        are_spaced(a, b, padding, side)
      }
    }
  } by {
    if tree.nodes[i].parent is some(parent) and one is some(a) and other is some(b) {
      family_is_spaced(families[parent], i, a, j, b, padding, side)
    }
  }

  true
}

fn has_margin(circle: Circle, group: Circle, padding: F64, side: F64) -> Bool {
  claim if result { is_inside(circle, group, padding, side) }

  (dx, dy) = (circle.x / side - group.x / side, circle.y / side - group.y / side)
  margin = group.radius / side - (dx * dx + dy * dy).sqrt() - circle.radius / side
  margin >= padding / side - 1e-12
}

// Returns the circle with half of the padding around it, so that two of them may just touch.
fn padded(id: Id, circle: Circle, padding: F64, side: F64) -> Disk? {
  claim if result is some(disk) { disk.id == id and stands_for(disk, circle, padding, side) }

  (x, y, radius, gap) = (circle.x / side, circle.y / side, circle.radius / side, padding / side)
  if not (-2.0 <= x <= 2.0 and -2.0 <= y <= 2.0 and 0.0 <= radius <= 1.0 and 0.0 <= gap <= 1.0) {
    return none
  }

  Disk { id, x, y, radius: radius + (gap - allowance) / 2.0 }
}

spec fn stands_for(disk: Disk, circle: Circle, padding: F64, side: F64) -> Bool {
  opaque
  identical(disk.x, circle.x / side)
    and identical(disk.y, circle.y / side)
    and identical(disk.radius, circle.radius / side + (padding / side - allowance) / 2.0)
    and 0.0 <= circle.radius / side <= 1.0
    and 0.0 <= padding / side <= 1.0
}

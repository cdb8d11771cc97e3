import ../tree { root }

// A root with a leaf and a group in it, and another leaf in that group.
fn nested() -> Tree {
  var tree = Tree.new("root")
  tree.add_leaf(root, "left", 1.0)
  tree.add_leaf(tree.add_group(root, "right"), "inner", 1.0)
  tree
}

// On a canvas of 1000, every gap is just 100.
fn tight() -> List<Circle?> {
  [
    Circle { x: 500.0, y: 500.0, radius: 500.0 },
    Circle { x: 200.0, y: 500.0, radius: 100.0 },
    Circle { x: 650.0, y: 500.0, radius: 250.0 },
    Circle { x: 650.0, y: 500.0, radius: 150.0 },
  ]
}

fn passes_with(id: Id, change: fn(Circle) -> Circle?) -> Bool {
  var circles = tight()
  circles[id] = change(circles[id] else panic("every node has a circle"))
  is_well_spaced(nested(), circles, 100.0, 1000.0)
}

expect is_well_spaced(nested(), tight(), 100.0, 1000.0)

test "a circle may be out by rounding, but not by more than the tolerance" {
  // The first move is toward a sibling, and the others are toward a rim.
  (id, dx, dy) = each((1, 1.0, 0.0), (1, -1.0, 0.0), (3, 1.0, 0.0), (3, 0.0, -1.0))
  expect passes_with(id, c => Circle { ..c, x: c.x + 4e-10 * dx, y: c.y + 4e-10 * dy })
  expect not passes_with(id, c => Circle { ..c, x: c.x + 1.1e-9 * dx, y: c.y + 1.1e-9 * dy })
}

test "a number that isn't finite is noticed" {
  (id, bad) = (each(0, 1, 2, 3), each(F64.nan(), F64.infinity()))
  expect not passes_with(id, circle => Circle { ..circle, x: bad })
  expect not passes_with(id, circle => Circle { ..circle, y: bad })
  expect not is_well_spaced(nested(), tight(), bad, 1000.0)
}

expect not passes_with(1, circle => Circle { ..circle, radius: -1.0 })
expect not passes_with(2, _ => none)
expect passes_with(1, _ => none)

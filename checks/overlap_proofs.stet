// The lemmas behind the check for overlaps. Most of them only account for rounding.

part of overlap

// Two disks are both on one side of a line, or else it runs between them.
proof fn sides_cover(line: Line, these: [Disk], those: [Disk]) {
  claim every a in these {
    every b in those {
      (line.has_before(a) and line.has_before(b))
        or (line.has_after(a) and line.has_after(b))
        or (is_clear(a, b) and is_clear(b, a))
    }
  } by {
    line_divides(line, a, b)
    line_divides(line, b, a)
  }
}

proof fn line_divides(line: Line, a: Disk, b: Disk) {
  claim if not line.has_after(a) and not line.has_before(b) { is_clear(a, b) and is_clear(b, a) }

  no_nearer_than_along(a.x - b.x, a.y - b.y)
  no_nearer_than_along(b.x - a.x, b.y - a.y)
  if not line.has_after(a) and not line.has_before(b) {
    prove a.along(line.axis) + a.radius <= b.along(line.axis) - b.radius
    if line.axis is :x {
      prove b.x - a.x >= a.radius + b.radius - 1e-14
      prove (a.x - b.x).abs() >= a.radius + b.radius - 1e-14
    } else {
      prove b.y - a.y >= a.radius + b.radius - 1e-14
      prove (a.y - b.y).abs() >= a.radius + b.radius - 1e-14
    }
  }
}

proof fn no_nearer_than_along(dx: F64, dy: F64) {
  require dx.abs() <= 5.0, dy.abs() <= 5.0
  claim (dx * dx + dy * dy).sqrt() >= dx.abs() - 1e-14
  claim (dx * dx + dy * dy).sqrt() >= dy.abs() - 1e-14
}

proof fn beyond_reach(a: Disk, b: Disk) {
  spec dx = a.x - b.x
  spec dy = a.y - b.y
  spec reach = a.radius + b.radius
  claim if not (dx * dx + dy * dy < reach * reach and reach > 0.0) {
    is_clear(a, b) and is_clear(b, a)
  }

  root_keeps_order(dx * dx + dy * dy, reach)
  same_both_ways(a.x, a.y, b.x, b.y)
}

proof fn same_both_ways(x1: F64, y1: F64, x2: F64, y2: F64) {
  require x1.abs() <= 2.0, y1.abs() <= 2.0, x2.abs() <= 2.0, y2.abs() <= 2.0

  spec there = (x1 - x2) * (x1 - x2) + (y1 - y2) * (y1 - y2)
  spec back = (x2 - x1) * (x2 - x1) + (y2 - y1) * (y2 - y1)
  claim back.sqrt() >= there.sqrt() - 4e-14

  squares_are_near(x1, x2)
  squares_are_near(y1, y2)
  roots_are_near(there, back)
}

proof fn squares_are_near(a: F64, b: F64) {
  require a.abs() <= 2.0, b.abs() <= 2.0
  claim (b - a) * (b - a) >= (a - b) * (a - b) * (1.0 - 3e-15) - 1e-32

  prove (b - a).abs() >= (a - b).abs() * (1.0 - 1e-15) - 1e-34
}

proof fn roots_are_near(square: F64, other: F64) {
  require 0.0 <= square <= 33.0, 0.0 <= other <= 33.0, other >= square * (1.0 - 4e-15) - 1e-31
  claim other.sqrt() >= square.sqrt() - 4e-14
}

proof fn root_keeps_order(square: F64, length: F64) {
  require 0.0 <= square <= 50.0, length.abs() <= 5.0
  claim if square >= length * length or length <= 0.0 { square.sqrt() >= length - 1e-14 }
}

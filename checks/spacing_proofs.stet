// Shows that circles keep their padding if the disks that stand for them are clear of each other.

part of spacing

proof fn family_is_spaced(
  family: [Disk],
  i: Id,
  a: Circle,
  j: Id,
  b: Circle,
  padding: F64,
  side: F64,
) {
  require family.size < 2 or every p in family {
    every q in family { is_clear(p, q) }
  }

  require i != j
  require any disk in family { disk.id == i and stands_for(disk, a, padding, side) }
  require any disk in family { disk.id == j and stands_for(disk, b, padding, side) }
  claim are_spaced(a, b, padding, side)

  if family.first_where(disk => disk.id == i and stands_for(disk, a, padding, side)) is some(p)
      and family.first_where(disk => disk.id == j and stands_for(disk, b, padding, side))
        is some(q) {
    pair_is_spaced(p, a, q, b, padding, side)
  }
}

proof fn pair_is_spaced(p: Disk, a: Circle, q: Disk, b: Circle, padding: F64, side: F64) {
  require p.id != q.id,
    is_clear(p, q),
    stands_for(p, a, padding, side),
    stands_for(q, b, padding, side)
  claim are_spaced(a, b, padding, side)

  prove ((p.x - q.x) * (p.x - q.x) + (p.y - q.y) * (p.y - q.y)).sqrt() <= 6.0

  allowance_covers_rounding(distance(a, b, side), a.radius / side, b.radius / side, padding / side)
}

proof fn allowance_covers_rounding(span: F64, a: F64, b: F64, gap: F64) {
  require 0.0 <= span <= 6.0, 0.0 <= a <= 1.0, 0.0 <= b <= 1.0, 0.0 <= gap <= 1.0
  require span >= (a + (gap - allowance) / 2.0) + (b + (gap - allowance) / 2.0) - 1e-13
  claim span - a - b >= gap - 1e-12
}

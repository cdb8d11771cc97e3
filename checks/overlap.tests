import random

fn any_pair_overlaps(disks: [Disk]) -> Bool {
  disks.any(a => disks.any(b => a.id < b.id and (a.x - b.x).hypot(a.y - b.y) < a.radius + b.radius))
}

// The disks touch their neighbors. A power of two for the spacing leaves no rounding.
fn lattice(columns: Int, rows: Int) -> List<Disk> {
  List.filled_by(columns * rows, id => {
    Disk { id, x: F64(id % columns) / 1024.0, y: F64(id / columns) / 1024.0, radius: 0.5 / 1024.0 }
  })
}

expect are_apart([])

test "disks may touch, but any one of them that grows is noticed" {
  (columns, rows) = each((2, 1), (1, 150), (150, 1), (13, 11))
  var disks = lattice(columns, rows)
  expect are_apart(disks)
  for id in 0..disks.size {
    disks[id].radius += 1e-12
    expect not are_apart(disks)
    disks[id].radius = 0.5 / 1024.0
  }
}

test "specks may share a spot, but not be inside a disk" {
  var disks = lattice(13, 11)
  speck = Disk { id: 0, x: 0.5 / 1024.0, y: 0.5 / 1024.0, radius: each(0.0, -1e-13) }
  for id in 143..243 { disks.push(Disk { ..speck, id }) }
  expect are_apart(disks)
  for disk in lattice(13, 11) {
    expect not are_apart(disks + [Disk { ..speck, id: 243, x: disk.x, y: disk.y }])
  }
}

test "disks on one spot overlap, though no line divides them" {
  expect not are_apart(List.filled_by(100, id => Disk { id, x: 0.5, y: 0.5, radius: 1e-12 }))
}

test "it agrees with a search of every pair" (seed: u32) {
  var rng = random.new(seed), disks = List<Disk>()
  for id in 0..200 {
    radius = 0.3 * (-6.0 * rng.float()).exp() - 0.002
    disk = Disk { id, x: rng.float(), y: rng.float(), radius }
    overlaps = disks.any(other => any_pair_overlaps([other, disk]))
    expect are_apart(disks + [disk]) == not overlaps
    if not overlaps { disks.push(disk) }
  }
}

// Disks that aren't divided are compared in pairs, which takes quadratic time.
test "disks that don't overlap are divided, whichever of them stray from the crowd" (
  extra: u8,
  seed: u32,
) {
  var rng = random.new(seed)
  crowd = lattice(8, 7 + Int(extra) / 4)
  for period in 2..=30 {
    for first in 0..period {
      var disks = copy crowd

      // The crowd fits in a square of 1/8, so moves of that length keep the disks apart.
      for id in first..disks.size by period {
        disks[id].x += F64(rng.between(-7, 7)) / 8.0
        disks[id].y += F64(rng.between(-7, 7)) / 8.0
      }

      expect divide(disks) is not none
    }
  }
}

// Comparing every pair of these would run far past a test's time limit.
test "long rows, and crowds of specks, are checked quickly" {
  var disks = List<Disk>()
  for i in 1..=100_000 {
    along = F64(i) / 131072.0
    disks.push(Disk { id: disks.size, x: along, y: 0.0, radius: 3e-6 })
    disks.push(Disk { id: disks.size, x: 0.0, y: along, radius: 3e-6 })
    disks.push(Disk { id: disks.size, x: 0.0, y: 0.0, radius: -1e-13 })
  }

  expect are_apart(disks)
}

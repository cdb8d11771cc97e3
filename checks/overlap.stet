// Checks that no two of a set of disks overlap, without comparing every pair. It shares no code
// with the packing, whose mistakes it's here to catch.

part overlap_proofs

import ../tree { Id }

// Lengths are scaled to be about 1 at most. A negative radius lets a disk overlap others that much.
pub data Disk { id: Id, x: F64, y: F64, radius: F64 }
  where -2.0 <= x <= 2.0 and -2.0 <= y <= 2.0 and -2.0 <= radius <= 2.0

type Axis = x | y

// It's the line on which this coordinate has this value.
type Line { axis: Axis, at: F64 }

// A disk that crosses the line is on both sides.
type Division { line: Line, before: List<Disk>, after: List<Disk> }

// Up to this many disks, comparing every pair is quicker than dividing them.
const few = 48

// They're the same disk, or else they don't overlap, beyond rounding.
pub spec fn is_clear(a: Disk, b: Disk) -> Bool {
  opaque
  a.id == b.id
    or ((a.x - b.x) * (a.x - b.x) + (a.y - b.y) * (a.y - b.y)).sqrt() >= a.radius + b.radius - 1e-13
}

pub fn are_apart(all: [Disk]) -> Bool {
  claim if result {
    every a in all {
      every b in all { is_clear(a, b) }
    }
  }

  claim terminates

  // Any number of specks may be on one spot, where no line could divide them, so they're set aside.
  // They can't overlap each other.
  prove every a in all {
    every b in all {
      if a.radius <= 0.0 and b.radius <= 0.0 { is_clear(a, b) }
    }
  }

  disks_are_clear(all.filter(disk => disk.radius > 0.0), all.filter(disk => disk.radius <= 0.0))
}

// Draws a line through the disks, and checks each side.
fn disks_are_clear(disks: [Disk], specks: [Disk]) -> Bool {
  claim if result { all_clear(disks, disks) and all_clear(disks, specks) }
  decreases disks.size

  // allow(deep-input): each level has under 7/8 of the disks, so a billion take about 150 levels.
  if disks.size > few and divide(disks) is some(Division { line, before, after }) {
    proof sides_cover(line, disks, disks)
    proof sides_cover(line, disks, specks)
    return disks_are_clear(before, line.before(specks))
      and disks_are_clear(after, line.after(specks))
  }

  compare_pairs(disks, specks)
}

// Finds a line whose two sides are less work to check than the whole.
fn divide(disks: [Disk]) -> Division? {
  claim if result is some(Division { line, before, after }) {
    identical(before, line.before(disks))
      and identical(after, line.after(disks))
      and max(before.size, after.size) < disks.size
  }

  // A sample is quicker to sort, but the caller's order may make it unlike the rest.
  for stride in [disks.size.isqrt(), 1] {
    for line in dividing_lines(disks, stride) {
      (before, after) = (line.before(disks), line.after(disks))
      if is_less_work(before.size, after.size, disks.size) {
        return Division { line, before, after }
      }
    }
  }

  none
}

spec fn all_clear(these: [Disk], those: [Disk]) -> Bool {
  every a in these {
    every b in those { is_clear(a, b) and is_clear(b, a) }
  }
}

fn compare_pairs(disks: [Disk], specks: [Disk]) -> Bool {
  claim if result { all_clear(disks, disks) and all_clear(disks, specks) }

  for i, a in disks {
    if disks[..i].any(b => overlap(a, b)) or specks.any(b => overlap(a, b)) { return false }
  }

  true
}

fn overlap(a: Disk, b: Disk) -> Bool {
  claim if not result { is_clear(a, b) and is_clear(b, a) }

  proof beyond_reach(a, b)
  (dx, dy, reach) = (a.x - b.x, a.y - b.y, a.radius + b.radius)
  dx * dx + dy * dy < reach * reach and reach > 0.0
}

// Says whether each side is well short of the whole, and the two have fewer pairs than it does.
fn is_less_work(before: Size, after: Size, whole: Size) -> Bool {
  8 * max(before, after) < 7 * whole
    and i128(before) * i128(before) + i128(after) * i128(after) < i128(whole) * i128(whole)
}

// Returns lines to try, best first. The first nearly always does, but it may run along a row of
// disks and so cross them all. Only the speed depends on these.
fn dividing_lines(disks: [Disk], stride: Size) -> List<Line> {
  require 0 < stride <= disks.size

  (across, down) = (quartiles(disks, stride, :x), quartiles(disks, stride, :y))
  is_wide = across[2].at - across[0].at >= down[2].at - down[0].at
  (long, short) = if is_wide { (across, down) } else { (down, across) }
  [long[1], short[1], long[0], long[2], short[0], short[2]]
}

// Returns lines that divide a sample of the centers into quarters. It takes one from each stride.
fn quartiles(disks: [Disk], stride: Size, axis: Axis) -> [Line; 3] {
  count = disks.size / stride
  var sample = List.filled_by(count, i => disks[i * stride].along(axis))
  sample.sort()
  [
    Line { axis, at: sample[count / 4] },
    Line { axis, at: sample[count / 2] },
    Line { axis, at: sample[3 * count / 4] },
  ]
}

fn Disk.along(self, axis: Axis) -> F64 {
  if axis is :x { @x } else { @y }
}

fn Line.has_before(self, disk: Disk) -> Bool { disk.along(@axis) - disk.radius < @at }

fn Line.has_after(self, disk: Disk) -> Bool {
  not (@has_before(disk) and disk.along(@axis) + disk.radius <= @at)
}

fn Line.before(self, disks: [Disk]) -> List<Disk> { disks.filter(disk => @has_before(disk)) }
fn Line.after(self, disks: [Disk]) -> List<Disk> { disks.filter(disk => @has_after(disk)) }

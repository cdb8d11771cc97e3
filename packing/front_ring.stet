// Describes the front as a ring, for the proofs that a walk along it ends and never steps off it.

part of front

// Numbers the circles on the front from 0, counterclockwise. `places` is indexed like `circles`.
spec data Numbering { places: List<Int>, length: Int }

// Returns the number of steps forward from one circle on the front to another.
spec fn Numbering.steps(self, from: Int, to: Int) -> Int {
  difference = (@places.get(to) else 0) - (@places.get(from) else 0)
  if difference < 0 { difference + @length } else { difference }
}

spec fn is_on(neighbors: [Neighbors?], at: Int) -> Bool {
  0 <= at < neighbors.size and neighbors[at] is not none
}

// The circles that have neighbors make one ring, in which each has a place of its own.
spec fn is_ring(neighbors: [Neighbors?], numbering: Numbering) -> Bool {
  numbering.places.size == neighbors.size
    and numbering.length >= 2
    and (every at, slot in neighbors {
      if slot is some(around) {
        0 <= numbering.places[at] < numbering.length
          and is_on(neighbors, around.next)
          and is_on(neighbors, around.previous)
          and numbering.steps(at, around.next) == 1
          and numbering.steps(around.previous, at) == 1
      }
    })
    and every a in 0..neighbors.size {
      every b in 0..neighbors.size {
        if is_on(neighbors, a)
            and is_on(neighbors, b)
            and numbering.places[a] == numbering.places[b] {
          a == b
        }
      }
    }
}

// Every circle has an item in `neighbors`, and every candidate starts at a circle.
spec fn Front.is_in_range(self) -> Bool {
  @neighbors.size == @circles.size
    and every candidate in @candidates.items() { candidate.link.from < @circles.size }
}

spec fn Front.is_sound(self) -> Bool {
  @circles.size > 0 and @is_in_range() and is_ring(@neighbors, @numbering)
}

// The ends of the link are two circles on the front, though others may lie between them.
spec fn Front.has(self, link: Link) -> Bool {
  is_on(@neighbors, link.from) and is_on(@neighbors, link.to) and link.from != link.to
}

// Counts from the link's `to`, and gives a new circle the last place, after the link's `from`.
spec fn Numbering.spliced(self, link: Link) -> Numbering {
  kept = @steps(link.to, link.from) + 1
  places = range_list(0, @places.size).map(at => @steps(link.to, at))
  Numbering { places: places + [kept], length: kept + 1 }
}

// Says that `after` has a new circle in place of those between the ends of the link.
spec fn is_spliced(
  before: [Neighbors?],
  after: [Neighbors?],
  numbering: Numbering,
  link: Link,
) -> Bool {
  added = before.size
  after.size == added + 1
    and (after[added] is some(around) and around.previous == link.from and around.next == link.to)
    and every at, slot in before {
      if slot is some(was) and numbering.steps(link.to, at) <= numbering.steps(link.to, link.from) {
        after[at] is some(now)
          and now.next == (if at == link.from { added } else { was.next })
          and now.previous == (if at == link.to { added } else { was.previous })
      } else {
        after[at] is none
      }
    }
}

// The cases are spelled out to keep the search short, since every importer has to repeat it.
proof fn splice_keeps_ring(
  before: [Neighbors?],
  after: [Neighbors?],
  numbering: Numbering,
  link: Link,
) {
  require is_ring(before, numbering), is_on(before, link.from), is_on(before, link.to)
  require link.from != link.to, is_spliced(before, after, numbering, link)

  spec renumbered = numbering.spliced(link)
  claim is_ring(after, renumbered)

  // The new circle comes last.
  spec kept = numbering.steps(link.to, link.from) + 1
  prove renumbered.length == kept + 1 and renumbered.places[before.size] == kept and kept >= 2

  // The circles that stay come before it, in their old order.
  prove every at in 0..before.size {
    if is_on(after, at) {
      is_on(before, at)
        and renumbered.places[at] == numbering.steps(link.to, at)
        and 0 <= renumbered.places[at] < kept
    }
  }

  // Each one's next is a step ahead.
  prove every at in 0..after.size {
    if after[at] is some(around) {
      is_on(after, around.next) and renumbered.steps(at, around.next) == 1
    }
  }

  // Each one's previous is a step behind.
  prove every at in 0..after.size {
    if after[at] is some(around) {
      is_on(after, around.previous) and renumbered.steps(around.previous, at) == 1
    }
  }
}

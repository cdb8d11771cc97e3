// Describes the front as a ring, for the proofs that a walk along it ends and never steps off it.

part of front

// Numbers the circles on the front from 0, counterclockwise. `places` is indexed like `circles`.
spec data Numbering { places: List<Int>, length: Int }

// Returns the number of steps forward from one circle on the front to another.
spec fn Numbering.steps(self, from: Int, to: Int) -> Int {
  difference = (@places.get(to) else 0) - (@places.get(from) else 0)
  if difference < 0 { difference + @length } else { difference }
}

spec fn is_on(neighbors: [Neighbors?], at: Int) -> Bool {
  0 <= at < neighbors.size and neighbors[at] is not none
}

// The circles that have neighbors make one ring, in which each has a place of its own.
spec fn is_ring(neighbors: [Neighbors?], numbering: Numbering) -> Bool {
  numbering.places.size == neighbors.size
    and numbering.length >= 2
    and (every at, slot in neighbors {
      if slot is some(around) {
        0 <= numbering.places[at] < numbering.length
          and is_on(neighbors, around.next)
          and is_on(neighbors, around.previous)
          and numbering.steps(at, around.next) == 1
          and numbering.steps(around.previous, at) == 1
      }
    })
    and every a in 0..neighbors.size {
      every b in 0..neighbors.size {
        if is_on(neighbors, a)
            and is_on(neighbors, b)
            and numbering.places[a] == numbering.places[b] {
          a == b
        }
      }
    }
}

// Every circle has an item in `neighbors`, and every candidate starts at a circle.
spec fn Front.is_in_range(self) -> Bool {
  @neighbors.size == @circles.size
    and every candidate in @candidates.items() { candidate.link.from < @circles.size }
}

spec fn Front.is_sound(self) -> Bool {
  @circles.size > 0 and @is_in_range() and is_ring(@neighbors, @numbering)
}

// The ends of the link are two circles on the front, though others may lie between them.
spec fn Front.has(self, link: Link) -> Bool {
  is_on(@neighbors, link.from) and is_on(@neighbors, link.to) and link.from != link.to
}

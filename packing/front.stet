// Packs one group's circles by growing a front, after Wang et al., "Visualization of large
// hierarchical data by circle packing" (2006).
//
// The front is a ring of circles, each touching the next, that runs counterclockwise around all
// that have been placed. A new circle is set against the two neighbors on it that are nearest to
// the middle. If it would hit another part of the front, it's set against that part instead, and
// the circles in between leave the front.

part front_ring

import ./geometry { Circle, Point, touching_both }
import ./grid { Grid }

// These two are in units of the group's size, which is the radius of a circle with its whole area.
//
// Circles that overlap by less than the slack count as touching, since rounding leaves them so.
const slack = 1e-13

// A smaller circle is given this much room, so that it stays well clear of the slack.
const least_radius = 1e-10

// A link is two neighbors on the front, in counterclockwise order.
type Link { from: Size, to: Size }
type Neighbors { previous: Size, next: Size }
type Candidate { link: Link, distance: F64 }

type Front {
  circles: List<Circle>,
  // This has an item for each circle, which is none once it has left the front.
  neighbors: List<Neighbors?>,
  // A link stays in here after it has been broken, and is skipped when its turn comes.
  candidates: Heap<Candidate>,
  grid: Grid,
  middle: Point,
  numbering: ProofOnly<Numbering>,
}

// Returns a circle for each radius, in the same order, packed near the origin. Each touches
// another, and none overlap.
pub fn pack_siblings(radii: [F64]) -> List<Circle> {
  claim terminates
  claim result.size == radii.size

  if radii.size <= 1 {
    return radii.map(radius => Circle { x: 0.0, y: 0.0, radius })
  }

  // Large circles go first, so that the small ones fill the notches between them.
  var order = List.filled_by(radii.size, i => i)
  order.sort_by(i => -radii[i])

  // The lower limit is for radii whose squares are too small for a float.
  unit = max(radii.sum(radius => radius * radius).sqrt(), 1e-150)
  rooms = order.map(i => max(radii[i] / unit, least_radius))
  var front = Front.new(rooms[0], rooms[1])
  for room in rooms[2..] { front.grow(room) }

  var packed = List.filled(radii.size, Circle { x: 0.0, y: 0.0, radius: 0.0 })
  for turn, i in order {
    placed = front.circles[turn]
    packed[i] = Circle { x: placed.x * unit, y: placed.y * unit, radius: radii[i] }
  }

  packed
}

// Starts with two circles side by side.
fn Front.new(first: F64, second: F64) -> Front {
  claim result.is_sound() and result.circles.size == 2

  // The middle is a quarter of the way from the first circle's center to the pair's center of mass.
  // By trial, that packs mixed sizes tightly, and still makes a rosette of seven equal circles.
  span = first + second
  center_of_mass = span * second * second / (first * first + second * second)
  middle = Point { x: center_of_mass / 4.0, y: 0.0 }

  var front = Front {
    circles: [],
    neighbors: [],
    candidates: Heap(),
    grid: Grid.new(),
    middle,
    numbering: proof_only(Numbering { places: [], length: 0 }),
  }

  front.add(Circle { x: 0.0, y: 0.0, radius: first }, Neighbors { previous: 0, next: 0 })
  front.start_from(0, second)
  front
}

// Makes a front of just two circles: one that's been placed, and a new one to the right of it.
fn Front.start_from(edit self, anchor: Size, radius: F64) {
  proved require @is_in_range(), anchor < @circles.size
  claim @is_sound() and @circles.size == old @circles.size + 1

  @neighbors = List.filled(@circles.size, none)
  (beside, added) = (@circles[anchor], @circles.size)
  circle = Circle { x: beside.x + (beside.radius + radius), y: beside.y, radius }
  @add(circle, Neighbors { previous: anchor, next: anchor })
  @neighbors[anchor] = Neighbors { previous: added, next: added }
  @numbering = proof_only(
    Numbering {
      places: range_list(0, added + 1).map(at => if at == added { 1 } else { 0 }),
      length: 2,
    }
  )
  @offer(Link { from: anchor, to: added })
  @offer(Link { from: added, to: anchor })
}

// Places one more circle, which mustn't be larger than any before it.
fn Front.grow(edit self, radius: F64) {
  proved require @is_sound()
  claim @is_sound() and @circles.size == old @circles.size + 1
  claim terminates

  // It can't run out of links or step off the front. The grid may still refuse a circle's position.
  claim never panics except [grid.has_no_cell]

  while @take_nearest_link() is some(nearest) {
    decreases @candidates.size

    if @find_room(nearest, radius) is some((circle, link)) { return @insert(circle, link) }
  }

  // No input is known to use up every link, but there's always room past the rightmost circle.
  rightmost =
    @circles.find_max_by(circle => circle.x + circle.radius) else panic("a front has circles")
  @start_from(rightmost, radius)
}

fn Front.take_nearest_link(edit self) -> Link? {
  proved require @is_sound()
  claim @is_in_range()
  claim if result is some(link) { @has(link) and @candidates.size < old @candidates.size }

  while @candidates.pop(is_nearer) is some(candidate) {
    invariant @is_in_range() and @candidates.size <= old @candidates.size
    decreases @candidates.size

    if @neighbors[candidate.link.from]?.next == candidate.link.to { return candidate.link }
  }

  none
}

// Widens the link until a circle of this radius fits against its ends, and returns both.
fn Front.find_room(self, nearest: Link, radius: F64) -> (Circle, Link)? {
  proved require @is_sound(), @has(nearest)
  claim if result is some((_, link)) { @has(link) }

  var link = nearest
  loop {
    decreases @numbering.steps(link.to, link.from)

    circle = touching_both(@circles[link.from], @circles[link.to], radius)
    core = Circle { ..circle, radius: radius - slack }
    if not @grid.has_overlap(core) { return (circle, link) }
    link = try @widen(link, core)
  }
}

// Moves one end of the link along the front, to the nearest circle that's in the way. Returns none
// if the circle in the way isn't on the rest of the front, and so this link is no use.
fn Front.widen(self, link: Link, blocked: Circle) -> Link? {
  proved require @is_sound(), @has(link)
  claim if result is some(wider) {
    @has(wider) and @numbering.steps(wider.to, wider.from) < @numbering.steps(link.to, link.from)
  }

  // Going by distance, and not by count, cuts off the short way around and keeps the long one.
  var ahead = link.to, behind = link.from
  var distance_ahead = @circles[ahead].radius, distance_behind = @circles[behind].radius
  while @neighbors_of(ahead).next != behind {
    invariant is_on(@neighbors, ahead) and is_on(@neighbors, behind)
    invariant @numbering.steps(link.to, ahead)
      < @numbering.steps(link.to, behind)
      <= @numbering.steps(link.to, link.from)
    decreases @numbering.steps(link.to, behind) - @numbering.steps(link.to, ahead)

    if distance_ahead <= distance_behind {
      ahead = @neighbors_of(ahead).next
      if @circles[ahead].overlaps(blocked) { return Link { ..link, to: ahead } }
      distance_ahead += @circles[ahead].radius
    } else {
      behind = @neighbors_of(behind).previous
      if @circles[behind].overlaps(blocked) { return Link { ..link, from: behind } }
      distance_behind += @circles[behind].radius
    }
  }

  none
}

// Puts the circle on the front, in place of any that lie between the ends of the link.
fn Front.insert(edit self, circle: Circle, link: Link) {
  proved require @is_sound(), @has(link)
  claim @is_sound() and @circles.size == old @circles.size + 1

  // Counting from the link's `to`, the circles up to its `from` are kept, and the rest are covered.
  spec kept = @numbering.steps(link.to, link.from) + 1
  var covered = @neighbors_of(link.from).next
  while covered != link.to {
    invariant is_on(old @neighbors, covered) and @neighbors.size == old @neighbors.size
    invariant covered == link.to or @numbering.steps(link.to, covered) >= kept
    invariant every at in 0..@neighbors.size {
      if is_on(old @neighbors, at)
          and @numbering.steps(link.to, at) >= kept
          and (covered == link.to
            or @numbering.steps(link.to, at) < @numbering.steps(link.to, covered)) {
        @neighbors[at] is none
      } else {
        @neighbors[at] == (old @neighbors)[at]
      }
    }

    decreases @numbering.steps(covered, link.to)

    next = @neighbors_of(covered).next
    @neighbors[covered] = none
    covered = next
  }

  added = @circles.size
  @add(circle, Neighbors { previous: link.from, next: link.to })
  @neighbors_of(link.from).next = added
  @neighbors_of(link.to).previous = added
  proof splice_keeps_ring(old @neighbors, @neighbors, @numbering, link)
  @numbering = proof_only(@numbering.spliced(link))
  @offer(Link { from: link.from, to: added })
  @offer(Link { from: added, to: link.to })
}

fn Front.add(edit self, circle: Circle, neighbors: Neighbors) {
  @circles.push(circle)
  @neighbors.push(neighbors)
  @grid.add(circle)
}

// Ranks a link by how far from the middle its two circles touch.
fn Front.offer(edit self, link: Link) {
  (a, b) = (@circles[link.from], @circles[link.to])
  share = a.radius / (a.radius + b.radius)
  contact = Point { x: a.x + share * (b.x - a.x), y: a.y + share * (b.y - a.y) }
  @candidates.push(Candidate { link, distance: @middle.distance_to(contact) }, is_nearer)
}

fn Front.neighbors_of(self, at: Size) -> edit Neighbors {
  @neighbors[at] else panic("the front only leads to circles that are on it")
}

fn is_nearer(a: Candidate, b: Candidate) -> Bool { a.distance < b.distance }

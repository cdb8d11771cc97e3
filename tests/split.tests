import circles { Canvas, Overview, Start, pack_overview }
import ./samples { flat_tree }

const canvas = Canvas { width: 800.0, height: 600.0 }
const square = Canvas { width: 900.0, height: 900.0 }

// Returns the start that opens the rest circle at this position.
fn rest_at(overview: Overview, at: Size) -> Start {
  :rest(rest) = overview.bubbles[at].kind else panic("it should be a rest circle")
  :rest(rest)
}

test "a crowd with no room is split into ten rest circles, which can be opened" {
  tree = flat_tree(List.filled_by(70_000, i => F64(i + 1)))
  overview = pack_overview(tree, square, 2.0, :smallest_radius(3.0))
  expect overview.bubbles.size == 11 and overview.bubbles[0].kind is :open
  expect overview.cut_off == F64.infinity()
  expect overview.bubbles[1..].all(bubble => bubble.kind is :rest(_) and bubble.leaves == 7000)

  (first, last) = (overview.bubbles[1], overview.bubbles[10])
  expect first.kind is :rest(rest) and rest.members == List.filled_by(7000, i => Size(i + 1))
  expect first.total == 24_503_500.0
  expect last.total == 465_503_500.0 and overview.stand_in(63_001) == 10

  opened = pack_overview(tree, square, 2.0, :smallest_radius(3.0), start: rest_at(overview, 10))
  expect opened.cut_off == 63_001.0 and opened.bubbles.size == 7001
}

test "a small group that would stay closed is split into its members" {
  tree = flat_tree([1000.0, 1001.0, 1002.0, 1003.0])
  overview = pack_overview(tree, canvas, 0.0, :smallest_radius(110.0))
  expect overview.bubbles.map(bubble => bubble.kind) == [:open, :leaf, :leaf, :leaf, :leaf]
  expect overview.bubbles.map(bubble => bubble.id) == [0, 1, 2, 3, 4]
  expect overview.cut_off == F64.infinity()
}

import circles { Canvas, Detail, Tree, pack_overview, root }
import ./folding_model { Scope, expect_split, total_of, whole_group }
import ./helpers { canvas, pick_group, rest_of, square }
import ./rules { children }
import ./samples { Sample, add_flat_group, chain_of, flat_tree }

test "a crowd with no room is split into ten rest circles, which can be opened" {
  tree = flat_tree(List.filled_by(70_000, i => F64(i + 1)))
  overview = pack_overview(tree, square, 2.0, :smallest_radius(3.0))
  expect overview.bubbles.size == 11 and overview.bubbles[0].kind is :open
  expect overview.cut_off == F64.infinity()
  expect overview.bubbles[1..].all(bubble => bubble.kind is :rest(_) and bubble.leaves == 7000)

  (first, last) = (overview.bubbles[1], overview.bubbles[10])
  expect rest_of(first).members == List.filled_by(7000, i => Size(i + 1))
  expect first.total == 24_503_500.0
  expect last.total == 465_503_500.0 and overview.stand_in(63_001) == 10

  opened = pack_overview(tree, square, 2.0, :smallest_radius(3.0), :rest(rest_of(last)))
  expect opened.cut_off == 63_001.0 and opened.bubbles.size == 7001
}

test "a small group that would stay closed is split into its members" {
  tree = flat_tree([1000.0, 1001.0, 1002.0, 1003.0])
  overview = pack_overview(tree, canvas, 0.0, :smallest_radius(110.0))
  expect overview.bubbles.map(bubble => bubble.kind) == [:open, :leaf, :leaf, :leaf, :leaf]
  expect overview.bubbles.map(bubble => bubble.id) == [0, 1, 2, 3, 4]
  expect overview.cut_off == F64.infinity()
}

test "a cut-off that's given never splits" {
  tree = flat_tree([1000.0, 1001.0, 1002.0, 1003.0])
  overview = pack_overview(tree, canvas, 0.0, :cut_off(each(4006.0, F64.infinity())))
  expect overview.bubbles.map(bubble => bubble.kind) == [:closed]
}

// The leaf of zero has id 1, and the others have ids 2 to 13.
fn zero_and_twelve() -> Tree { flat_tree([0.0] + List.filled(12, 1.0)) }

test "the longer runs come first, and a member with no weight is in none" {
  tree = zero_and_twelve()
  overview = pack_overview(tree, canvas, 4.0, :smallest_radius(100.0))
  (rests, leaves) = (overview.bubbles[1..3], overview.bubbles[3..])
  expect overview.bubbles[0].kind is :open and overview.stand_in(1) is none
  expect rest_of(rests[0]).members == [2, 3]
  expect rest_of(rests[1]).members == [4, 5]
  expect leaves.map(leaf => leaf.id) == [6, 7, 8, 9, 10, 11, 12, 13]
  expect leaves.all(leaf => leaf.kind is :leaf)
  for rest in rests {
    expect ((rest.circle.radius / leaves[0].circle.radius).powi(2) - 2.0).abs() <= 1e-14
  }

  opened = pack_overview(tree, canvas, 4.0, :smallest_radius(100.0), :rest(rest_of(rests[1])))
  expect opened.cut_off == 1.0
  expect opened.bubbles.map(bubble => (bubble.id, bubble.kind))
    == [(0, :open), (4, :leaf), (5, :leaf)]
}

test "a run can hold groups as well as leaves, and opens as a split of its own" {
  var tree = Tree.new("root")
  a = add_flat_group(edit tree, [1.0, 2.0])
  four = tree.add_leaf(root, "leaf", 4.0)
  weightless = add_flat_group(edit tree, [0.0])
  five = tree.add_leaf(root, "leaf", 5.0)
  six = tree.add_leaf(root, "leaf", 6.0)
  b = add_flat_group(edit tree, [3.0, 4.0])
  for _ in 0..7 { tree.add_leaf(root, "leaf", 1.0) }

  overview = pack_overview(tree, canvas, 4.0, :smallest_radius(301.0))
  [start, first, second, closed, ..] = overview.bubbles else panic("the root should be split")
  expect overview.bubbles.size == 11 and (start.id, start.kind) == (root, :open)
  expect rest_of(first).members == [a, four] and (first.total, first.leaves) == (7.0, 3)
  expect rest_of(second).members == [five, six] and (second.total, second.leaves) == (11.0, 2)
  expect (closed.id, closed.kind, closed.total, closed.leaves) == (b, :closed, 7.0, 2)
  expect overview.bubbles[4..].all(bubble => bubble.kind is :leaf and bubble.total == 1.0)
  expect children(tree, a).map(leaf => overview.stand_in(leaf)) == [1, 1]
  expect overview.stand_in(weightless) is none

  opened = pack_overview(tree, canvas, 4.0, :smallest_radius(301.0), :rest(rest_of(first)))
  expect opened.cut_off == F64.infinity()
  expect opened.bubbles.map(bubble => (bubble.id, bubble.kind))
    == [(root, :open), (a, :closed), (four, :leaf)]
}

test "a split of ten equal leaves has room for a padding of 109, but not 110" {
  tree = flat_tree(List.filled(10, 1.0))
  expect pack_overview(tree, canvas, 109.0, :smallest_radius(100.0)).bubbles.size == 11

  closed = pack_overview(tree, canvas, 110.0, :smallest_radius(100.0))
  expect closed.bubbles.map(bubble => (bubble.id, bubble.kind)) == [(root, :closed)]
  expect closed.cut_off == 10.0
}

test "a start stays closed if there's no level to spare, or the padding doesn't fit its split" {
  (padding, levels) = each<(F64, Int?)>((4.0, 0), (250.0, none))
  overview =
    pack_overview(zero_and_twelve(), canvas, padding, :smallest_radius(100.0), levels: levels)
  expect overview.bubbles.map(bubble => bubble.kind) == [:closed] and overview.cut_off == 12.0
}

test "a crowd of equal leaves is split too" {
  tree = flat_tree(List.filled(10_000, 10.0))
  overview = pack_overview(tree, square, 2.0, :smallest_radius(5.0))
  expect overview.bubbles.size == 11
  for at in 1..=10 {
    rest = rest_of(overview.bubbles[at])
    opened = pack_overview(tree, square, 2.0, :smallest_radius(5.0), :rest(rest))
    expect overview.bubbles[at].leaves == 1000 and opened.bubbles.size == 1001
    expect opened.bubbles[1..].all(
      bubble => bubble.kind is :leaf and overview.stand_in(bubble.id) == at
    )
  }
}

test "a smallest radius splits a start that's too deep for the padding, unless levels cut it short" {
  (tree, _) = chain_of(200)
  split = pack_overview(tree, canvas, 4.0, :smallest_radius(3.0))
  expect split.cut_off == F64.infinity()
  expect split.bubbles.map(bubble => (bubble.id, bubble.kind)) == [(root, :open), (1, :closed)]

  shallow = pack_overview(tree, canvas, 4.0, :smallest_radius(3.0), levels: 3)
  expect shallow.cut_off == 1.0
  expect shallow.bubbles.map(bubble => bubble.kind) == [:open, :open, :open, :closed]
}

test "any start is split by the rules, and so is a rest circle of that split" (
  sample: Sample,
  at: u8,
  pick: u8,
) {
  // No circle on this canvas has such a radius, so no cut-off serves but infinity.
  detail: Detail = :smallest_radius(301.0)
  (tree, padding) = (sample.tree(), each(0.0, 20.0))
  start = pick_group(tree, at)
  if total_of(tree, start) == 0.0 { return }
  overview = pack_overview(tree, canvas, padding, detail, :group(start))
  expect_split(tree, whole_group(tree, start), padding, overview)

  :rest(rest) = overview.bubbles[Int(pick) % overview.bubbles.size].kind else return
  opened = pack_overview(tree, canvas, padding, detail, :rest(rest))
  expect_split(tree, Scope { group: start, members: rest.members }, padding, opened)
}

test "a split keeps the rules at the limits of weights and canvases" {
  weight = each(5e-324, 1.0, F64.max_value() / 16.0)
  tree = flat_tree(List.filled(13, weight))
  side = each(1e-30, 1e30)
  padding = each(0.0, 0.1) * side
  overview =
    pack_overview(tree, Canvas { width: side, height: side }, padding, :smallest_radius(side))
  expect_split(tree, whole_group(tree, root), padding, overview)
}

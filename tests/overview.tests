import circles {
  Bubble, Canvas, Circle, Detail, Id, LabelSize, Node, Overview, Start, Tree, View, pack_overview,
  root,
}
import ./helpers { canvas, rest_of, square }
import ./samples { add_flat_group, flat_tree }

const whole = Circle { x: 400.0, y: 300.0, radius: 300.0 }

fn letters() -> Tree {
  var tree = Tree.new("root")
  a = tree.add_group(root, "A")
  for i, weight in [36.0, 9.0, 4.0, 3.0] { tree.add_leaf(a, "a{i + 1}", weight) }
  b = tree.add_group(root, "B")
  for i, weight in [5.0, 5.0] { tree.add_leaf(b, "b{i + 1}", weight) }
  c = tree.add_group(root, "C")
  for i, weight in [25.0, 1.0] { tree.add_leaf(c, "c{i + 1}", weight) }
  for (name, weight) in [("d", 2.0), ("e", 2.0), ("z", 0.0)] { tree.add_leaf(root, name, weight) }
  tree
}

fn id_of(name: Str) -> Id {
  letters().nodes.find_where(node => node.name == name) else panic("no such node")
}

fn position(overview: Overview, name: Str) -> Size {
  overview.stand_in(id_of(name)) else panic("no circle stands for it")
}

fn bubble_for(overview: Overview, name: Str) -> Bubble {
  overview.bubbles[position(overview, name)]
}

fn radius_for(overview: Overview, name: Str) -> F64 { bubble_for(overview, name).circle.radius }

fn is_near(a: F64, b: F64) -> Bool { (a - b).abs() <= 1e-10 }

// Gives each circle's name, kind, total and count of leaves.
fn summary(overview: Overview) -> List<Text> {
  tree = letters()
  overview.bubbles.map(bubble => {
    kind: Text = match bubble.kind {
      :leaf => "leaf"
      :open => "open"
      :closed => "closed"
      :rest(rest) => "rest({rest.members.map(id => tree.nodes[id].name).join(" ")})"
    }

    "{tree.nodes[bubble.id].name} {kind} {bubble.total}/{bubble.leaves}"
  })
}

test "a cut-off closes a group of small members, and gathers the small members of others" {
  overview = pack_overview(letters(), canvas, 4.0, :cut_off(9.0))
  expect summary(overview) == [
    "root open 92/10", "root rest(d e) 4/2",
    "A open 52/4", "A rest(a3 a4) 7/2", "a1 leaf 36/1", "a2 leaf 9/1",
    "B closed 10/2",
    "C open 26/2", "c1 leaf 25/1", "c2 leaf 1/1",
  ]
  expect overview.cut_off == 9.0 and overview.bubbles[0].circle == whole
  expect radius_for(overview, "a1") == 2.0 * radius_for(overview, "a2")
  expect radius_for(overview, "d") == 2.0 * radius_for(overview, "c2")
  expect position(overview, "b1") == 6 and position(overview, "a4") == 3
  expect overview.stand_in(each(id_of("z"), letters().nodes.size)) is none
}

test "a small group goes into a rest circle" {
  overview = pack_overview(letters(), canvas, 4.0, :cut_off(11.0))
  expect summary(overview) == [
    "root open 92/10",
    "root rest(B d e) 14/4",
    "A open 52/4",
    "A rest(a2 a3 a4) 16/3",
    "a1 leaf 36/1",
    "C open 26/2",
    "c1 leaf 25/1",
    "c2 leaf 1/1",
  ]
  expect position(overview, "b2") == 1
  expect is_near(radius_for(overview, "a2"), 2.0 / 3.0 * radius_for(overview, "a1"))
}

test "a group whose total rounds up to the cut-off isn't small" {
  var tree = Tree.new("root")
  group = add_flat_group(edit tree, [0.1, 0.2])
  for weight in [0.3, 0.05, 1.0] { tree.add_leaf(root, "leaf", weight) }

  overview = pack_overview(tree, canvas, 0.0, :cut_off(0.30000000000000004))
  [start, rest, closed, leaf] = overview.bubbles else panic("there should be four circles")
  expect (start.id, start.kind) == (root, :open) and rest_of(rest).members == [4, 5]
  expect (closed.id, closed.kind) == (group, :closed) and (leaf.id, leaf.kind) == (6, :leaf)
}

test "a rest circle can be zoomed to and labeled" {
  overview = pack_overview(letters(), canvas, 4.0, :cut_off(11.0))
  at = position(overview, "a2")
  view = overview.chart.zoom_to(at) else panic("every bubble has a view")
  shown = view.apply(overview.bubbles[at].circle)
  expect is_near(shown.x, 400.0) and is_near(shown.y, 300.0) and is_near(shown.radius, 300.0)
  expect overview.chart.label(at, view, LabelSize { width: 500.0, height: 300.0 }) is not none
  expect overview.chart.label(at, view, LabelSize { width: 560.0, height: 300.0 }) is none
}

test "the groups on the last level are closed" {
  expect summary(pack_overview(letters(), canvas, 4.0, :cut_off(0.0), levels: 1)) == [
    "root open 92/10", "A closed 52/4", "B closed 10/2", "C closed 26/2", "d leaf 2/1",
    "e leaf 2/1",
  ]
}

test "a closed start is one circle, and fits any padding" {
  (cut_off, levels) = each<(F64, Int?)>((0.0, 0), (60.0, none), (F64.infinity(), none))
  padding = each(4.0, 1e300)
  overview = pack_overview(letters(), canvas, padding, :cut_off(cut_off), levels: levels)
  expect summary(overview) == ["root closed 92/10"] and overview.bubbles[0].circle == whole
  expect overview.chart.padding == padding
  expect is_near(overview.chart.unit_radius * 92.0.sqrt(), 300.0)
  expect overview.chart.zoom_to(0) == View {}
}

test "a group can be the start, and nothing outside it is shown" {
  overview = pack_overview(letters(), canvas, 4.0, :cut_off(9.0), start: :group(id_of("A")))
  expect summary(overview) == ["A open 52/4", "A rest(a3 a4) 7/2", "a1 leaf 36/1", "a2 leaf 9/1"]
  expect overview.bubbles[0].circle == whole
  expect overview.stand_in(each(root, id_of("B"), id_of("c1"))) is none
}

// Returns the start that opens the root's rest circle of B, d and e.
fn roots_rest() -> Start {
  :rest(rest_of(bubble_for(pack_overview(letters(), canvas, 4.0, :cut_off(11.0)), "d")))
}

test "a rest circle opens as its group with only those members" {
  overview = pack_overview(letters(), canvas, 4.0, :cut_off(5.0), start: roots_rest())
  expect summary(overview)
    == ["root open 14/4", "root rest(d e) 4/2", "B open 10/2", "b1 leaf 5/1", "b2 leaf 5/1"]
  expect overview.bubbles[0].circle == whole and overview.stand_in(root) == 0
  expect overview.stand_in(id_of("a1")) is none
}

test "a rest circle has its group's id, but starting from that id opens the whole group" {
  tree = flat_tree([8.0, 1.0, 1.0])
  bubble = pack_overview(tree, canvas, 0.0, :cut_off(2.0)).bubbles[1]
  expect bubble.id == root

  opened = pack_overview(tree, canvas, 0.0, :cut_off(1.0), :rest(rest_of(bubble)))
  [start, first, second] = opened.bubbles else panic("there should be three circles")
  expect (start.id, start.total) == (root, 2.0)
  expect [first, second].all(leaf => leaf.kind is :leaf and is_near(leaf.circle.radius, 150.0))

  group = pack_overview(tree, canvas, 0.0, :cut_off(1.0), :group(bubble.id))
  expect group.bubbles.size == 4 and group.bubbles[0].total == 10.0
}

test "a rest circle is closed at the cut-off that made it" {
  overview = pack_overview(letters(), canvas, 4.0, :cut_off(11.0), start: roots_rest())
  expect summary(overview) == ["root closed 14/4"] and overview.stand_in(id_of("a1")) is none
}

test "a rest circle keeps its members when the tree grows" {
  var tree = letters()
  outside = tree.add_leaf(root, "f", 1.0)
  tree.add_leaf(id_of("B"), "b3", 6.0)
  overview = pack_overview(tree, canvas, 4.0, :cut_off(5.0), start: roots_rest())
  expect overview.bubbles[0].total == 20.0 and overview.stand_in(outside) is none
}

test "a rest circle is refused by another tree, even one that differs in just one node" {
  var other = Tree.new("root")
  expect pack_overview(other, canvas, 4.0, :cut_off(5.0), start: roots_rest()) fails :bad_start

  change = each(
    Node { name: "e", parent: root, kind: :leaf(3.0) },
    Node { name: "e", parent: root, kind: :group },
    Node { name: "e", parent: id_of("A"), kind: :leaf(2.0) },
    Node { name: "f", parent: root, kind: :leaf(2.0) },
  )

  for original in letters().nodes {
    node = if original.name == "e" { change } else { original }
    parent = node.parent else continue
    match node.kind {
      :group => other.add_group(parent, node.name)
      :leaf(weight) => other.add_leaf(parent, node.name, weight)
    }
  }

  expect pack_overview(other, canvas, 4.0, :cut_off(5.0), start: roots_rest()) fails :bad_start
}

test "a start with no weight has no circles" {
  var tree = flat_tree([1.0])
  group = tree.add_group(root, "weightless")
  if each(true, false) { tree.add_leaf(group, "leaf", 0.0) }
  overview = pack_overview(tree, canvas, 1e300, :cut_off(each(0.0, 1.0)), start: :group(group))
  expect overview.bubbles.is_empty() and overview.stand_in(group) is none
  expect overview.chart.unit_radius == 0.0 and overview.chart.zoom_to(0) is none
}

test "a bad request is refused, even if there's nothing to show" {
  tree = each(letters(), Tree.new("root"))
  expect pack_overview(
    tree,
    canvas,
    4.0,
    :cut_off(9.0),
    start: :group(each(id_of("d"), 99)),
  ) fails :bad_start
  expect pack_overview(tree, canvas, 4.0, :cut_off(9.0), levels: -1) fails :bad_levels(-1)
  expect pack_overview(tree, canvas, 4.0, :cut_off(each(-1.0, F64.nan()))) fails :bad_cut_off(_)
  radius = each(-1.0, F64.nan(), F64.infinity())
  expect pack_overview(tree, canvas, 4.0, :smallest_radius(radius)) fails :bad_radius(_)
  expect pack_overview(tree, canvas, each(-1.0, F64.infinity()), :cut_off(60.0)) fails :bad_padding(
    _
  )
  expect pack_overview(
    tree,
    Canvas { ..canvas, width: 0.0 },
    4.0,
    :cut_off(60.0),
  ) fails :bad_canvas(_)
}

test "a total that overflows is refused, but only if it's within the start" {
  var tree = flat_tree([1e308, 1e308])
  expect pack_overview(tree, canvas, 4.0, :cut_off(1.0)) fails :total_overflows
  expect circles.pack(tree, canvas, 4.0) succeeds

  group = tree.add_group(root, "group")
  tree.add_leaf(group, "leaf", 1e308)
  expect pack_overview(tree, canvas, 4.0, :cut_off(1.0), start: :group(group)).bubbles.size == 2
}

fn giant_and_specks() -> Tree { flat_tree([90_000.0] + List.filled(10_000, 1.0)) }

test "padding that doesn't fit at a given cut-off is too crowded" {
  expect pack_overview(giant_and_specks(), canvas, 10.0, :cut_off(1.0)) fails :too_crowded(_)
}

test "a smallest radius takes the lowest cut-off if that serves" {
  overview = pack_overview(letters(), canvas, 4.0, :smallest_radius(3.0))
  expect overview.cut_off == 1.0 and overview.bubbles.size == 14
  expect overview.bubbles.all(bubble => bubble.kind is :leaf | :open)
}

test "a smallest radius folds a crowd that doesn't fit" {
  overview = pack_overview(giant_and_specks(), canvas, 10.0, :smallest_radius(3.0))
  [_, crowd, giant] = overview.bubbles else panic("there should be three circles")
  expect overview.cut_off == 90_000.0 and giant.kind is :leaf
  expect rest_of(crowd).members.size == 10_000 and crowd.leaves == 10_000
  expect is_near(3.0 * crowd.circle.radius, giant.circle.radius)
}

test "the start's own total is a candidate, and a radius that's just met is enough" {
  // With a level to spare, this start would be split.
  tree = flat_tree([1.0, 3.0])
  expect pack_overview(tree, canvas, 4.0, :smallest_radius(300.0), levels: 0).cut_off == 4.0
  expect pack_overview(tree, canvas, 4.0, :smallest_radius(300.001), levels: 0).cut_off
    == F64.infinity()
}

test "a smallest radius gives a start with no weight an infinite cut-off" {
  overview = pack_overview(flat_tree([0.0]), canvas, 4.0, :smallest_radius(each(0.0, 3.0)))
  expect overview.bubbles.is_empty() and overview.cut_off == F64.infinity()
}

test "a closed group can be far below the smallest radius, and still be zoomed to and opened" {
  var tree = flat_tree([4e9])
  group = tree.add_group(root, "group")
  for _ in 0..10 { tree.add_leaf(group, "leaf", 400.0) }

  overview = pack_overview(tree, square, 2.0, :smallest_radius(3.0))
  [_, _, speck] = overview.bubbles else panic("there should be three circles")
  expect speck.kind is :closed and speck.circle.radius.to_fixed(2) == "0.45"

  view = overview.chart.zoom_to(2) else panic("every bubble has a view")
  expect is_near(view.apply(speck.circle).radius, 450.0)

  opened = pack_overview(tree, square, 2.0, :smallest_radius(3.0), start: :group(speck.id))
  expect opened.bubbles.count(bubble => bubble.kind is :leaf) == 10
}

test "a rest circle is placed before a sibling of its own size" {
  overview = pack_overview(flat_tree([2.0, 1.0, 1.0]), canvas, 0.0, :cut_off(2.0))
  [_, rest, leaf] = overview.bubbles else panic("there should be three circles")
  expect rest.kind is :rest(_) and is_near(rest.circle.x, 250.0) and is_near(leaf.circle.x, 550.0)
}

fn refusal(
  detail: Detail,
  levels: Int? = none,
  start: Start = :group(root),
  tree: Tree = letters(),
) -> Text {
  _ = pack_overview(tree, canvas, 4.0, detail, start, levels) catch error { return "{error}" }
  panic("it should have been refused")
}

test "a refusal says what's wrong, with its number" {
  expect refusal(:cut_off(-1.0)) == "a cut-off has to be a number that isn't negative, but it's -1"
  expect refusal(:smallest_radius(-2.0))
    == "a radius has to be finite and not negative, but it's -2"
  expect refusal(:cut_off(1.0), -3) == "the number of levels can't be negative, but it's -3"
  expect refusal(:cut_off(1.0), start: :group(id_of("d")))
    == "the start has to be a group or a rest circle of this tree"
  expect refusal(:cut_off(1.0), tree: flat_tree([1e308, 1e308]))
    == "the weights within the start add up to more than a float can hold"
}

test "a request with several faults is refused for the first of them" {
  tree = flat_tree([1e308, 1e308])
  (thin, leaf) = (Canvas { ..canvas, width: 0.0 }, Start.group(1))
  (bad, good) = each<(Detail, Detail)>(
    (:cut_off(-1.0), :cut_off(1.0)),
    (:smallest_radius(-1.0), :smallest_radius(1.0)),
  )

  expect pack_overview(tree, thin, -1.0, bad, leaf, -1) fails :bad_canvas(_)
  expect pack_overview(tree, canvas, -1.0, bad, leaf, -1) fails :bad_padding(_)
  match bad {
    :cut_off(_) => expect pack_overview(tree, canvas, 4.0, bad, leaf, -1) fails :bad_cut_off(_)
    :smallest_radius(_) =>
      expect pack_overview(tree, canvas, 4.0, bad, leaf, -1) fails :bad_radius(_)
  }

  expect pack_overview(tree, canvas, 4.0, good, leaf, -1) fails :bad_levels(_)
  expect pack_overview(tree, canvas, 4.0, good, leaf, 1) fails :bad_start
  expect pack_overview(tree, canvas, 4.0, good, :group(root), 1) fails :total_overflows
}

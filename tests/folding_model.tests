// The rules for an overview, as their owner worded them. They recurse from the start, and use none
// of the package's folding.

import circles { Id, Overview, Tree }
import ./helpers { ids_of }
import ./rules { children, expect_rules }
import ./samples { flat_tree }

// An overview's start. `members` are those of the group that count, which is all of its children
// unless it's a rest circle.
pub data Scope { group: Id, members: List<Id> }

pub fn whole_group(tree: Tree, group: Id) -> Scope {
  Scope { group, members: children(tree, group) }
}

// What an overview should show at a given cut-off.
pub data Asked { start: Scope, cut_off: F64, levels: Int? }

pub fn total_of(tree: Tree, id: Id) -> F64 {
  match tree.nodes[id].kind {
    :leaf(weight) => weight
    :group => total_of_all(tree, children(tree, id))
  }
}

pub fn total_of_all(tree: Tree, ids: [Id]) -> F64 { ids.sum(id => total_of(tree, id)) }

// Returns the nodes at or below these that have weight.
pub fn nodes_within(tree: Tree, ids: [Id]) -> List<Id> {
  ids
    .filter(id => total_of(tree, id) > 0.0)
    .flat_map(id => { [id] + nodes_within(tree, children(tree, id)) })
}

type Form = leaf | open | closed | rest(List<Id>)

// `stands_for` has the ids that should lead to this circle.
data Expected { form: Form, id: Id, group: Id?, total: F64, leaves: Int, stands_for: List<Id> }

// Returns the circles of a node that isn't hidden, and of all that's in it.
fn circles_of(tree: Tree, asked: Asked, id: Id, depth: Int) -> List<Expected> {
  group = if depth == 0 { none } else { tree.nodes[id].parent }
  if tree.nodes[id].kind is :leaf(weight) {
    return [Expected { form: :leaf, id, group, total: weight, leaves: 1, stands_for: [id] }]
  }

  listed = if depth == 0 { asked.start.members } else { children(tree, id) }
  members = listed.filter(member => total_of(tree, member) > 0.0)
  if members.is_empty() { return [] }

  small = members.filter(member => total_of(tree, member) < asked.cut_off)
  whole = hiding(tree, members, :closed, id, group)
  if small == members or asked.levels == depth {
    return [Expected { ..whole, stands_for: [id] + whole.stands_for }]
  }

  var found: List<Expected> = [Expected { ..whole, form: :open, stands_for: [id] }]
  if small.size >= 2 { found.push(hiding(tree, small, :rest(small), id, id)) }
  for member in members {
    if small.size < 2 or not small.has(member) {
      found += circles_of(tree, asked, member, depth + 1)
    }
  }

  found
}

fn hiding(tree: Tree, members: [Id], form: Form, id: Id, group: Id?) -> Expected {
  stands_for = nodes_within(tree, members)
  leaves = stands_for.count(node => tree.nodes[node].kind is :leaf(_))
  Expected { form, id, group, total: total_of_all(tree, members), leaves, stands_for }
}

// Returns the circles of a start that's split, in their order.
fn split_circles(tree: Tree, start: Scope) -> List<Expected> {
  members = start.members.filter(member => total_of(tree, member) > 0.0)
  whole = hiding(tree, members, :open, start.group, none)
  var found: List<Expected> = [Expected { ..whole, stands_for: [start.group] }]

  // Dealing the members out like cards gives lengths that differ by one at most, the longer first.
  var lengths = [0; 10], left = copy members
  for i in 0..members.size { lengths[i % 10] += 1 }
  for length in lengths.filter(length => length > 0) {
    run = copy left[..length]
    left.remove_range(0, length)
    found.push(
      if length > 1 {
        hiding(tree, run, :rest(run), start.group, start.group)
      } else {
        form: Form = if tree.nodes[run[0]].kind is :group { :closed } else { :leaf }
        hiding(tree, run, form, run[0], start.group)
      }
    )
  }

  found
}

// Returns a tree whose plain chart needs as much room as the split does.
pub fn split_tree(tree: Tree, start: Scope) -> Tree {
  flat_tree(split_circles(tree, start)[1..].map(circle => circle.total))
}

pub fn expect_overview(tree: Tree, asked: Asked, padding: F64, overview: Overview) {
  expected = circles_of(tree, asked, asked.start.group, 0).sorted_by(circle => circle.id)
  expect_circles(tree, expected, padding, overview)
  expect overview.cut_off == asked.cut_off
}

pub fn expect_split(tree: Tree, start: Scope, padding: F64, overview: Overview) {
  expect_circles(tree, split_circles(tree, start), padding, overview)
  expect overview.cut_off == F64.infinity()
}

fn expect_circles(tree: Tree, take expected: List<Expected>, padding: F64, overview: Overview) {
  for edit circle in expected { circle.stands_for.sort() }

  expect described(tree, overview) == expected
  expect overview.chart.padding >= padding
  expect_placed(overview)
}

fn described(tree: Tree, overview: Overview) -> List<Expected> {
  ids = ids_of(tree)
  List.filled_by(overview.bubbles.size, at => {
    bubble = overview.bubbles[at]
    form: Form = match bubble.kind {
      :leaf => :leaf
      :open => :open
      :closed => :closed
      :rest(rest) => :rest(rest.members)
    }

    Expected {
      form,
      id: bubble.id,
      group: bubble.parent.map(parent => overview.bubbles[parent].id),
      total: bubble.total,
      leaves: bubble.leaves,
      stands_for: ids.filter(id => overview.stand_in(id) == at),
    }
  })
}

// The circles keep the rules of a plain chart in which each solid one is a leaf of its total.
fn expect_placed(overview: Overview) {
  chart = overview.chart
  expect chart.circles == overview.bubbles.map(bubble => some(bubble.circle))
  start = overview.bubbles.first() else return
  if start.kind is :closed {
    (width, height) = (chart.canvas.width, chart.canvas.height)
    expect (start.circle.x, start.circle.y) == (width / 2.0, height / 2.0)
    expect start.circle.radius == min(width, height) / 2.0
    expect (chart.unit_radius * start.total.sqrt() / start.circle.radius - 1.0).abs() <= 1e-15
    return
  }

  var shown = Tree.new("start")
  for bubble in overview.bubbles[1..] {
    parent = bubble.parent else panic("only the start has no parent")
    if bubble.kind is :open {
      shown.add_group(parent, "open")
    } else {
      shown.add_leaf(parent, "solid", bubble.total)
    }
  }

  expect_rules(shown, chart)
}

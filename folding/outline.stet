// Works out what lies within an overview's start, and how heavy it is. None of this depends on the
// cut-off.

import ../tree { Id, Stamp, Tree }

// The members of a group that share one circle, because they're small or are a run of a split.
// They're in id order.
pub type Rest { pub readonly group: Id, pub readonly members: List<Id>, stamp: Stamp }

Rest is Equal

// A rest circle is treated as its group with only those members.
pub type Start = group(Id) | rest(Rest)

internal fn Start.id(self) -> Id {
  match self {
    :group(id) => id
    :rest(rest) => rest.group
  }
}

pub fn belongs_to(tree: Tree, start: Start) -> Bool {
  tree.has_group(start.id())
    and if start is :rest(rest) { tree.has_stamp(rest.stamp) } else { true }
}

// The lists are indexed by id. They leave out a node that has no weight, or is outside the start.
pub data Outline {
  start: Id,
  stamp: Stamp,
  // How many levels each node lies below the start. It's none for a node that's left out.
  depths: List<Size?>,
  // Each group's members, in id order.
  members: List<List<Id>>,
  // The weight of all the leaves at or below each node. It's infinite if that overflows, and zero
  // for a node that's left out.
  totals: List<F64>,
}

pub fn Outline.new(tree: Tree, start: Start) -> Outline {
  proved require tree.has_group(start.id())
  claim result.describes(tree) and result.start == start.id()
  claim keeps_leaves_below(tree, start, result.depths)

  depths = depths_below(tree, start)
  var members = List.filled(tree.nodes.size, List<Id>())
  for id, node in tree.nodes {
    if id != start.id() and depths[id] is not none and node.parent is some(parent) {
      members[parent].push(id)
    }
  }

  // Members come after their groups, so going backward totals them first.
  var totals = List.filled(tree.nodes.size, 0.0)
  for id, node in reverse tree.nodes {
    if depths[id] is none { continue }
    totals[id] = match node.kind {
      :leaf(weight) => weight
      :group => members[id].sum(member => totals[member])
    }
  }

  Outline { start: start.id(), stamp: tree.stamp(), depths, members, totals }
}

fn depths_below(tree: Tree, start: Start) -> List<Size?> {
  claim hang_from(tree, start.id(), result)
  claim keeps_leaves_below(tree, start, result)

  has_weight = tree.has_weight_by_id()
  chosen = if start is :rest(rest) { Set.of(rest.members) } else { Set<Id>() }
  var depths = List<Size?>()
  for id, node in tree.nodes {
    invariant every at in 0..id {
      (depths[at] is not none) == (has_weight[at] and is_at_or_below(tree, start, at))
    }

    depths.push(
      if not has_weight[id] {
        none
      } else if id == start.id() {
        0
      } else if start is :rest(rest) and node.parent == rest.group and not chosen.has(id) {
        none
      } else if node.parent is some(parent) and depths[parent] is some(depth) {
        depth + 1
      } else {
        none
      }
    )
  }

  depths
}

// Returns the start's total, which is at least as large as any other.
pub fn Outline.total(self) -> F64 { @totals[@start] }

// Returns the totals within the start, its own among them, from the lowest up and without repeats.
pub fn Outline.distinct_totals(self) -> List<F64> {
  var totals = @totals.filter(total => total > 0.0)
  totals.sort_by(total => total)
  totals.dedup()
  totals
}

pub fn Outline.is_small(self, id: Id, cut_off: F64) -> Bool { @totals[id] < cut_off }

internal fn Outline.rest(self, group: Id, take members: List<Id>) -> Rest {
  Rest { group, members, stamp: @stamp }
}

pub spec fn Outline.describes(self, tree: Tree) -> Bool {
  tree.has_group(@start)
    and hang_from(tree, @start, @depths)
    and @totals.size == tree.nodes.size
    and @members.size == tree.nodes.size
    and every id, node in tree.nodes {
      if id != @start and @depths[id] is not none and node.parent is some(parent) {
        @members[parent].has(id)
      }
    }
}

// Every node that isn't left out is the start, or comes after it in a group that isn't left out.
spec fn hang_from(tree: Tree, start: Id, depths: [Size?]) -> Bool {
  depths.size == tree.nodes.size and every id, depth in depths {
    if depth is not none and id != start {
      id > start and tree.nodes[id].parent is some(parent) and depths[parent] is not none
    }
  }
}

// The node is the start, or lies below it. Below a rest circle, that's by way of one of its
// members.
pub spec fn is_at_or_below(tree: Tree, start: Start, id: Id) -> Bool {
  decreases id

  match start {
    :group(group) => if id == group { return true }
    :rest(rest) => {
      if id == rest.group { return true }
      if id < tree.nodes.size and tree.nodes[id].parent == rest.group {
        return rest.members.has(id)
      }
    }
  }

  id < tree.nodes.size
    and tree.nodes[id].parent is some(parent)
    and parent < id
    and is_at_or_below(tree, start, parent)
}

// The leaves that aren't left out are just the positive ones within the start.
pub spec fn keeps_leaves_below(tree: Tree, start: Start, depths: [Size?]) -> Bool {
  depths.size == tree.nodes.size and every id, node in tree.nodes {
    if node.kind is :leaf(weight) {
      (depths[id] is not none) == (weight > 0.0 and is_at_or_below(tree, start, id))
    }
  }
}

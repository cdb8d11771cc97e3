// The weighted hierarchy that a caller builds. It's a flat list, so it can be of any depth.

import siphash { siphash13 }

// A node's position in its tree's list. Ids count up from the root's, in the order of adding.
pub type Id = Size

pub const root: Id = 0

pub type Kind = group | leaf(weight: F64)

// Only the root has no parent.
pub data Node { name: Text, parent: Id?, kind: Kind }

pub type Tree { pub readonly nodes: List<Node> }
  claim @nodes.size > 0 and @nodes[root].kind is :group and @nodes[root].parent is none
  claim every id in 1..@nodes.size {
    @nodes[id].parent is some(parent) and parent < id and @nodes[parent].kind is :group
  }

  claim every node in @nodes {
    if node.kind is :leaf(weight) { weight.is_finite() and weight >= 0.0 }
  }

pub type TreeError = not_a_group(Id) | bad_weight(F64)

TreeError is Shown {
  fn text(self) -> Text {
    match self {
      :not_a_group(id) => "{id} isn't the id of a group in this tree"
      :bad_weight(weight) => "a weight has to be finite and not negative, but this is {weight}"
    }
  }
}

// Returns a tree that has only its root, which is a group with this name.
pub fn Tree.new(name: Str) -> Tree { Tree { nodes: [Node { name, parent: none, kind: :group }] } }

pub fn Tree.add_group(edit self, parent: Id, name: Str) -> ignorable Id fails TreeError {
  claim succeeds == (old self).has_group(parent)
  claim if succeeds { result == old @nodes.size }
  claim identical(
    @nodes,
    if succeeds { old @nodes + [Node { name, parent, kind: :group }] } else { old @nodes },
  )

  @add(parent, name, :group)
}

// A weight of zero is allowed, and such a leaf gets no circle.
pub fn Tree.add_leaf(edit self, parent: Id, name: Str, weight: F64) -> ignorable Id
    fails TreeError {
  claim succeeds == ((old self).has_group(parent) and weight.is_finite() and weight >= 0.0)
  claim if succeeds { result == old @nodes.size }
  claim identical(
    @nodes,
    if succeeds { old @nodes + [Node { name, parent, kind: :leaf(weight) }] } else { old @nodes },
  )

  if not (weight.is_finite() and weight >= 0.0) { fail :bad_weight(weight) }
  @add(parent, name, :leaf(weight))
}

fn Tree.add(edit self, parent: Id, name: Str, kind: Kind) -> Id fails TreeError {
  proved require if kind is :leaf(weight) { weight.is_finite() and weight >= 0.0 }

  if not @has_group(parent) { fail :not_a_group(parent) }
  @nodes.push(Node { name, parent, kind })
  @nodes.size - 1
}

internal fn Tree.has_group(self, id: Id) -> Bool { id < @nodes.size and @nodes[id].kind is :group }

// Says, for each node, whether it's a positive leaf or has one somewhere below it.
internal fn Tree.has_weight_by_id(self) -> List<Bool> {
  claim result.size == @nodes.size
  claim every id, node in @nodes {
    if node.kind is :leaf(weight) { result[id] == (weight > 0.0) }
  }

  claim every id, node in @nodes {
    if result[id] and node.parent is some(parent) { result[parent] }
  }

  claim every id, node in @nodes {
    if result[id] and node.kind is :group {
      any child, member in @nodes { member.parent == id and result[child] }
    }
  }

  claim if result[root] { @has_positive_leaf() }
  claim every id in 0..result.size {
    if result[id] { result[root] }
  } by {
    reaches_root(self, result, id)
  }

  var has_weight = @nodes.map(node => node.kind is :leaf(weight) and weight > 0.0)
  for id, node in reverse @nodes {
    invariant every at in 0..has_weight.size {
      if has_weight[at] { @has_positive_leaf() }
    }

    if has_weight[id] and node.parent is some(parent) { has_weight[parent] = true }
  }

  has_weight
}

pub spec fn Tree.has_positive_leaf(self) -> Bool {
  any node in @nodes { node.kind is :leaf(weight) and weight > 0.0 }
}

internal fn Tree.heaviest_weight(self) -> F64 {
  var heaviest = 0.0
  for node in @nodes {
    if node.kind is :leaf(weight) { heaviest = max(heaviest, weight) }
  }

  heaviest
}

// Tells a tree from others, since it has no identity but its nodes. Those are only ever added, so a
// tree still has the stamps that it had when it was smaller.
pub type Stamp { size: Size, hash: u64 }

Stamp is Equal

internal fn Tree.stamp(self) -> Stamp { Stamp { size: @nodes.size, hash: hash_of(@nodes) } }

internal fn Tree.has_stamp(self, stamp: Stamp) -> Bool {
  stamp.size <= @nodes.size and hash_of(@nodes[..stamp.size]) == stamp.hash
}

// This only has to catch a mix-up, so its key is no secret.
fn hash_of(nodes: [Node]) -> u64 {
  key: [u8; 16] = [0; 16]
  var hash: u64 = 0
  for node in nodes {
    hash = siphash13(key, hash, node.name)
    if node.parent is some(parent) { hash = siphash13(key, hash, u64(parent).le_bytes()) }
    if node.kind is :leaf(weight) { hash = siphash13(key, hash, weight.bits().le_bytes()) }
  }

  hash
}

// A mark that every node passes to its parent ends up on the root.
proof fn reaches_root(tree: Tree, marks: [Bool], id: Id) {
  require marks.size == tree.nodes.size, id < marks.size
  require every at, node in tree.nodes {
    if marks[at] and node.parent is some(parent) { marks[parent] }
  }

  claim if marks[id] { marks[root] }
  decreases id

  if id > 0 and tree.nodes[id].parent is some(parent) { reaches_root(tree, marks, parent) }
}

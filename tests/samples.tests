// Trees for the tests to pack.

import circles { Id, Tree, root }
import random

pub type Shape = flat | bushy | deep
pub type Weights = equal | uniform | long_tail | some_zero | many_magnitudes

pub data Sample { shape: Shape, weights: Weights, extra_nodes: u8, seed: u32 }

// The tree always has a positive leaf, and may have empty groups.
pub fn Sample.tree(self) -> Tree {
  var rng = random.new(@seed), tree = Tree.new("root"), groups: List<Id> = [root]
  for _ in 0..@extra_nodes / 2 {
    parent = groups[
      rng.between(if @shape is :deep { max(groups.size - 2, 0) } else { 0 }, groups.size - 1)
    ]
    if @shape is not :flat and rng.chance(0.25) {
      groups.push(tree.add_group(parent, "group"))
    } else {
      tree.add_leaf(parent, "leaf", draw(@weights, edit rng))
    }
  }

  tree.add_leaf(groups[rng.below(groups.size)], "last", 1.0)
  tree
}

fn draw(weights: Weights, edit rng: random.Rng) -> F64 {
  match weights {
    :equal => 1.0
    :uniform => rng.float()
    :long_tail => (2.0 * rng.normal()).exp()
    :some_zero => F64(rng.below(3))
    :many_magnitudes => (40.0 * rng.normal()).exp()
  }
}

pub fn flat_tree(weights: [F64]) -> Tree {
  var tree = Tree.new("root")
  for weight in weights { tree.add_leaf(root, "leaf", weight) }
  tree
}

// Adds a group of these leaves to the root.
pub fn add_flat_group(edit tree: Tree, weights: [F64]) -> ignorable Id {
  group = tree.add_group(root, "group")
  for weight in weights { tree.add_leaf(group, "leaf", weight) }
  group
}

// Returns a chain of nested groups, and the id of the leaf of weight 1 in the deepest.
pub fn chain_of(groups: Int) -> (Tree, Id) {
  var tree = Tree.new("root"), group = root
  for _ in 0..groups { group = tree.add_group(group, "group") }
  leaf = tree.add_leaf(group, "leaf", 1.0)
  (tree, leaf)
}

// Returns a chain with a speck beside each group, and the id of the leaf in the deepest. Every
// group touches the left of the root's rim, and each one's center rounds the same way.
pub fn leaning_chain() -> (Tree, Id) {
  var tree = Tree.new("root"), group = root
  for _ in 0..50_000 {
    tree.add_leaf(group, "speck", 4e-20)
    group = tree.add_group(group, "group")
  }

  leaf = tree.add_leaf(group, "leaf", 1.0)
  (tree, leaf)
}

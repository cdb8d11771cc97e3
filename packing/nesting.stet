// Packs every group in a tree, from the leaves up, before the whole is scaled to a canvas.

import ../tree { Id, Tree, root }
import ./enclosure { enclose }
import ./front { pack_siblings }
import ./geometry { Circle }

// The lengths here are in units of their own, and only their proportions matter.
pub data Arrangement {
  // A leaf's radius is this times the square root of its weight.
  scale: F64,
  // These are indexed by id. Each center is measured from the center of the node's parent. A node
  // with no weight has a placeholder.
  circles: List<Circle>,
}

pub fn Arrangement.radius(self) -> F64 { @circles[root].radius }

// The tree has to have a positive leaf.
pub fn arrange(tree: Tree) -> Arrangement {
  // The heaviest leaf gets a radius of 1, so no weight is too large to work with.
  arrange_at(tree, members_by_id(tree), 1.0 / tree.heaviest_weight().sqrt())
}

// Returns, for each node, its children that have weight.
fn members_by_id(tree: Tree) -> List<List<Id>> {
  has_weight = tree.has_weight_by_id()
  var members = List.filled(tree.nodes.size, List<Id>())
  for id, node in tree.nodes {
    if has_weight[id] and node.parent is some(parent) { members[parent].push(id) }
  }

  members
}

fn arrange_at(tree: Tree, members: [List<Id>], scale: F64) -> Arrangement {
  var circles = List.filled(tree.nodes.size, Circle { x: 0.0, y: 0.0, radius: 0.0 })

  // Children come after their parents, so going backward sizes them first.
  for id, node in reverse tree.nodes {
    match node.kind {
      :leaf(weight) => circles[id].radius = scale * weight.sqrt()
      :group => if not members[id].is_empty() {
        circles[id].radius = pack_group(edit circles, members[id])
      }
    }
  }

  Arrangement { scale, circles }
}

// Sets the members' centers, and returns the radius of their group.
fn pack_group(edit circles: [Circle], members: [Id]) -> F64 {
  packed = pack_siblings(members.map(id => circles[id].radius))
  around = enclose(packed)
  for i, id in members {
    circles[id].x = packed[i].x - around.x
    circles[id].y = packed[i].y - around.y
  }

  around.radius
}

// Packs every group in a tree, from the leaves up, before the whole is scaled to a canvas.

import ../tree { Id, Tree, root }
import ./enclosure { enclose }
import ./front { pack_siblings }
import ./geometry { Circle }

// The heaviest leaf isn't made smaller than this share of the gap, to find room for the padding.
const least_leaf_radius = 1e-6

// The root isn't made more gaps wide than this, so that a tiny padding can't overflow a float.
const most_root_radius = 1e50

// The search for a scale stops when it's within this share of its target.
const close_enough = 0.001

// Guesses can creep along without closing in, so after this many the search only halves its range.
const max_guesses = 24

// The widest range, from `least_leaf_radius` to `most_root_radius`, needs under 200 halvings.
const max_halvings = 256

// All that the packing needs of a tree's weights.
data Proportions {
  // Each leaf's radius as a share of the heaviest's, indexed by id. It's zero for a group.
  relative_radii: List<F64>,
  // This is only handed on to the arrangement, for `unit_radius_at`.
  heaviest_weight: F64,
}

// The lengths here are in units of their own, and only their proportions matter.
pub data Arrangement {
  // The heaviest leaf's radius, and its weight.
  scale: F64,
  heaviest_weight: F64,
  // The distance between neighbors, and from a group's rim to its outermost members.
  gap: F64,
  // These are indexed by id. Each center is measured from the center of the node's parent. A node
  // with no weight has a placeholder.
  circles: List<Circle>,
} where circles.size > 0

pub fn Arrangement.radius(self) -> F64 { @circles[root].radius }

// Returns the size of the gap once the root has been scaled to this radius.
pub fn Arrangement.padding_at(self, radius: F64) -> F64 {
  claim if @gap == 0.0 { not result < 0.0 }

  @gap * radius / @radius()
}

// Returns the radius of a leaf of weight 1 once the root has been scaled to this radius. The leaves
// were packed as shares of the heaviest, so this puts the weights' unit back.
pub fn Arrangement.unit_radius_at(self, radius: F64) -> F64 {
  radius / @radius() * @scale / @heaviest_weight.sqrt()
}

// Returns an arrangement that has this padding, or a little more, when its root is scaled to this
// radius. If there isn't room for that, it returns the one with the smallest leaves.
pub fn arrange(tree: Tree, padding: F64, radius: F64) -> Arrangement {
  proved require tree.has_positive_leaf()
  claim result.circles.size == tree.nodes.size
  claim if padding == 0.0 { result.gap == 0.0 }

  // Leaves aren't left small for no reason. The root is within 0.1% of the radius that gives just
  // this padding, or else leaves that are at most 0.1% larger would leave too little.
  claim if padding > 0.0 and result.padding_at(radius) >= padding {
    result.radius() >= min(radius / padding, 1e50) * (1.0 - 0.001) or any larger: F64 {
      larger * (1.0 - 0.001) <= result.scale < larger
        and not arrange_at(members_by_id(tree), proportions_of(tree), larger, 1.0)
            .padding_at(radius)
          >= padding
    }
  }

  // The last bit of a radius can rearrange a group. So the packing works from proportions, and not
  // from the weights, which would round differently in another unit.
  (members, proportions) = (members_by_id(tree), proportions_of(tree))
  if padding == 0.0 { return arrange_at(members, proportions, 1.0, 0.0) }

  // Scaling a chart scales its gaps too, so the padding can't be known before the packing is. This
  // fixes the gap at 1, and searches for the scale of leaves that gives the root the right radius.
  var best = arrange_at(members, proportions, least_leaf_radius, 1.0)
  if best.padding_at(radius) < padding { return best }

  bare_radius = best.radius()
  target = min(radius / padding, most_root_radius)
  growth = (target - bare_radius) * (1.0 - close_enough / 2.0)

  // At the ceiling, the leaves alone would cover all of the root's area.
  ceiling = target / proportions.relative_radii.sum(share => share * share).sqrt()
  var low = best.scale, high = ceiling
  var scale = ceiling * growth / target
  for turn in 0..max_guesses + max_halvings {
    invariant identical(low, best.scale)
    invariant if high < ceiling {
      not arrange_at(members, proportions, high, 1.0).padding_at(radius) >= padding
    }

    if turn >= max_guesses or not low < scale < high { scale = (low + high) / 2.0 }
    attempt = arrange_at(members, proportions, scale, 1.0)
    reached = attempt.radius()
    if attempt.padding_at(radius) >= padding {
      best = attempt
      low = scale
      if reached >= target * (1.0 - close_enough) { return best }
    } else {
      high = scale
    }

    // The radius jumps wherever a group is rearranged, so it may never come close to the target.
    if high < ceiling and high * (1.0 - close_enough) <= low < high { return best }

    // Apart from those jumps, it grows almost in proportion to the scale.
    scale *= growth / (reached - bare_radius)
  }

  never_narrowed()
}

pub fn never_narrowed() -> never { panic("halving narrows any range of scales") }

// Returns, for each node, its children that have weight.
fn members_by_id(tree: Tree) -> List<List<Id>> {
  claim result.size == tree.nodes.size
  claim every group in result {
    every id in group { id < tree.nodes.size }
  }

  has_weight = tree.has_weight_by_id()
  var members = List.filled(tree.nodes.size, List<Id>())
  for id, node in tree.nodes {
    if has_weight[id] and node.parent is some(parent) { members[parent].push(id) }
  }

  members
}

fn proportions_of(tree: Tree) -> Proportions {
  claim result.relative_radii.size == tree.nodes.size

  heaviest_weight = tree.heaviest_weight()
  relative_radii = tree.nodes.map(node => {
    if node.kind is :leaf(weight) { relative_radius(weight, heaviest_weight) } else { 0.0 }
  })

  Proportions { relative_radii, heaviest_weight }
}

// A power of two, so that multiplying and dividing by it don't round. It's about as large as it can
// be: a weight that needs it is under 4, and the largest float is just under 2^1024, so there's
// room to multiply by it twice.
const boost: F64 = 2.0.powi(500)

// Dividing is the first step that rounds, and it rounds the true ratio. So weights in the same
// proportions give the very same radius.
fn relative_radius(weight: F64, heaviest: F64) -> F64 {
  ratio = weight / heaviest
  if ratio >= F64.smallest_normal() { return ratio.sqrt() }

  // A ratio can be too small for a float when its square root isn't. Boosting it twice brings it
  // into range, and leaves one boost in its square root to divide out.
  (weight * boost * boost / heaviest).sqrt() / boost
}

fn arrange_at(members: [List<Id>], proportions: Proportions, scale: F64, gap: F64) -> Arrangement {
  proved require members.size == proportions.relative_radii.size, members.size > 0
  proved require every group in members {
    every id in group { id < members.size }
  }

  claim result.circles.size == members.size

  var circles =
    proportions.relative_radii.map(share => Circle { x: 0.0, y: 0.0, radius: scale * share })

  // Children come after their parents, so going backward sizes them first.
  for id, group in reverse members {
    if not group.is_empty() { circles[id].radius = pack_group(edit circles, group, gap) }
  }

  Arrangement { scale, heaviest_weight: proportions.heaviest_weight, gap, circles }
}

// Sets the members' centers, and returns the radius of their group.
fn pack_group(edit circles: [Circle], members: [Id], gap: F64) -> F64 {
  proved require members.size > 0, every id in members { id < circles.size }

  // Each member brings half of the gap, and the group's rim brings the other half.
  packed = pack_siblings(members.map(id => circles[id].radius + gap / 2.0))
  around = enclose(packed)
  for i, id in members {
    circles[id].x = packed[i].x - around.x
    circles[id].y = packed[i].y - around.y
  }

  around.radius + gap / 2.0
}

// The terms in which `Overview` and `pack_overview` make their claims.

part of circles

// A leaf as heavy as the cut-off would have at least this radius.
pub spec fn Overview.serves(self, radius: F64) -> Bool {
  @cut_off == F64.infinity() or @chart.unit_radius * @cut_off.sqrt() >= radius
}

// The leaves that have a stand-in are the positive ones within the start, and they're all counted.
pub spec fn Overview.counts_each_leaf_once(self, tree: Tree, start: Start) -> Bool {
  @counts_its_leaves(tree) and every id, node in tree.nodes {
    if node.kind is :leaf(weight) {
      (@stand_in(id) is not none) == (weight > 0.0 and outlines.is_at_or_below(tree, start, id))
    }
  }
}

// A leaf's stand-in is a solid bubble that it lies in, and a solid bubble counts just the leaves
// that it stands for.
spec fn Overview.counts_its_leaves(self, tree: Tree) -> Bool {
  every id, node in tree.nodes {
    if node.kind is :leaf(_) and @stand_in(id) is some(at) {
      at < @bubbles.size
        and @bubbles[at].kind is not :open
        and covers(tree, @bubbles[at].kind, @bubbles[at].id, id)
    }
  }
    and every at, bubble in @bubbles {
      if bubble.kind is not :open {
        bubble.leaves == leaves_at(tree, @stand_ins, at, tree.nodes.size)
      }
    }
}

// The circle is as large as a leaf of this total. A closed start has to fill the canvas exactly, so
// there the unit radius follows from the circle.
spec fn is_sized_by(circle: Circle, total: F64, at: Size, unit_radius: F64) -> Bool {
  if at == 0 {
    identical(unit_radius, circle.radius / total.sqrt())
  } else {
    identical(circle.radius, unit_radius * total.sqrt())
  }
}

// The circles that an overview has, before any of them is placed. They come from `fold` or `split`.

import ../tree { Id, Tree }
import ./outline { Outline, Rest, is_at_or_below }

pub type BubbleKind = leaf | open | closed | rest(Rest)

// A solid circle has nothing inside, and is as large as a leaf of its total.
pub fn BubbleKind.is_solid(self) -> Bool { self is not :open }

// One circle to be. `parent` is the position of the open group that it lies in.
pub data Piece { kind: BubbleKind, id: Id, parent: Size?, total: F64 }

pub data Folding {
  // It's infinite for a split.
  cut_off: F64,
  // The start comes first, and each group before its members.
  pieces: List<Piece>,
  // For each id, the position of the piece that stands for it.
  stand_ins: List<Size?>,
}

// Returns the circle that these members share, in the open group at this position.
internal fn rest_piece(outline: Outline, group: Id, at: Size, take members: List<Id>) -> Piece {
  // A part of a sum, in the same order, can't overflow if the whole doesn't.
  total = members.sum(id => outline.totals[id])
  Piece { kind: :rest(outline.rest(group, members)), id: group, parent: at, total }
}

// Returns the number of positive leaves in each piece.
pub fn Folding.leaf_counts(self, tree: Tree) -> List<Size> {
  proved require are_nested(@pieces), @stand_ins.size == tree.nodes.size
  claim result.size == @pieces.size
  claim every at, piece in @pieces {
    if piece.kind is not :open {
      result[at] == leaves_at(tree, @stand_ins, at, tree.nodes.size)
    }
  }

  var counts: List<Size> = List.filled(@pieces.size, 0)
  for id, node in tree.nodes {
    invariant every at, count in counts { count == leaves_at(tree, @stand_ins, at, id) }

    if node.kind is :leaf(_) and @stand_ins[id] is some(at) { counts[at] += 1 }
  }

  for at, piece in reverse @pieces {
    if piece.parent is some(parent) { counts[parent] += counts[at] }
  }

  counts
}

// Just the nodes in the outline have a stand-in, which is a piece that they lie in. A leaf's is
// solid.
pub spec fn Folding.accounts_for(self, tree: Tree, outline: Outline) -> Bool {
  are_nested(@pieces)
    and @stand_ins.size == tree.nodes.size
    and outline.depths.size == tree.nodes.size
    and every id, slot in @stand_ins { (slot is none) == (outline.depths[id] is none) }
    and every id, slot in @stand_ins {
      if slot is some(at) {
        at < @pieces.size
          and (tree.nodes[id].kind is :group or @pieces[at].kind is not :open)
          and covers(tree, @pieces[at].kind, @pieces[at].id, id)
      }
    }
}

// Every piece but the first lies in an open one that comes before it.
pub spec fn are_nested(pieces: [Piece]) -> Bool {
  every at, piece in pieces {
    if piece.parent is some(parent) {
      parent < at and pieces[parent].kind is :open
    } else {
      at == 0
    }
  }
}

// Returns how many of the leaves with ids under `end` have this stand-in.
pub spec fn leaves_at(tree: Tree, stand_ins: [Size?], at: Size, end: Size) -> Int {
  range_list(0, end).count(id => {
    tree.nodes.get(id)?.kind is some(:leaf(_)) and stand_ins.get(id) == some(some(at))
  })
}

// The node lies in the circle of this kind and id.
pub spec fn covers(tree: Tree, kind: BubbleKind, id: Id, node: Id) -> Bool {
  if kind is :rest(rest) {
    node > rest.group and is_at_or_below(tree, :rest(rest), node)
  } else {
    is_at_or_below(tree, :group(id), node)
  }
}

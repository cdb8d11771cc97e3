// Decides which circles an overview has at one cut-off, before any of them is placed.

import ../tree { Id, Tree }
import ./outline { Outline, Rest, is_within }

pub type BubbleKind = leaf | open | closed | rest(Rest)

// A solid circle has nothing inside, and is as large as a leaf of its total.
pub fn BubbleKind.is_solid(self) -> Bool { self is not :open }

// One circle to be. `parent` is the position of the open group that it lies in.
pub data Piece { kind: BubbleKind, id: Id, parent: Size?, total: F64 }

pub data Folding {
  // It's infinite for a split.
  cut_off: F64,
  // These are in id order, and a rest circle comes just after its group.
  pieces: List<Piece>,
  // For each id, the position of the piece that stands for it.
  stand_ins: List<Size?>,
}

pub fn fold(tree: Tree, outline: Outline, cut_off: F64, levels: Int?) -> Folding {
  proved require outline.suits(tree)
  claim result.suits(tree, outline) and identical(result.cut_off, cut_off)

  var pieces = List<Piece>(), stand_ins = List<Size?>()
  for id, node in tree.nodes {
    invariant if id <= outline.start { pieces.is_empty() }

    invariant every earlier, slot in stand_ins {
      if slot is some(at) {
        at < pieces.size
          and (pieces[at].kind is not :open
            or (tree.nodes[earlier].kind is :group and pieces[at].id == earlier))
          and covers(tree, pieces[at].kind, pieces[at].id, earlier)
      }
    }

    invariant every at, piece in pieces {
      if piece.kind is :rest(rest) {
        at > 0 and rest.group == pieces[at - 1].id and has_every_small(outline, cut_off, rest)
      }
    }

    parent = if node.parent is some(group) { stand_ins[group] } else { none }
    stand_ins.push(
      if outline.depths[id] is none {
        none
      } else if parent is some(at) and pieces[at].kind.is_solid() {
        at
      } else if parent is some(at) and outline.is_small(id, cut_off) and has_rest(pieces, at) {
        at + 1
      } else {
        kind: BubbleKind = match node.kind {
          :leaf(_) => :leaf
          :group => if is_closed(outline, id, cut_off, levels) { :closed } else { :open }
        }

        at = pieces.size
        pieces.push(Piece { kind, id, parent, total: outline.totals[id] })
        if kind is :open and rest_of(outline, id, at, cut_off) is some(rest) { pieces.push(rest) }
        at
      }
    )
  }

  Folding { cut_off, pieces, stand_ins }
}

fn is_closed(outline: Outline, group: Id, cut_off: F64, levels: Int?) -> Bool {
  (levels is some(last) and outline.depths[group] == last)
    or outline.members[group].all(id => outline.is_small(id, cut_off))
}

// Returns the rest circle of the open group at this position, if it has two or more small members.
fn rest_of(outline: Outline, group: Id, at: Size, cut_off: F64) -> Piece? {
  claim if result is some(piece) {
    piece.parent == at
      and piece.kind is :rest(rest)
      and rest.group == group
      and has_every_small(outline, cut_off, rest)
  }

  members = outline.members[group].filter(id => outline.is_small(id, cut_off))
  if members.size < 2 { return none }
  rest_piece(outline, group, at, members)
}

// Returns the circle that these members share, in the open group at this position.
internal fn rest_piece(outline: Outline, group: Id, at: Size, take members: List<Id>) -> Piece {
  // A part of a sum, in the same order, can't overflow if the whole doesn't.
  total = members.sum(id => outline.totals[id])
  Piece { kind: :rest(outline.rest(group, members)), id: group, parent: at, total }
}

fn has_rest(pieces: [Piece], at: Size) -> Bool {
  at + 1 < pieces.size and pieces[at + 1].kind is :rest(_)
}

// Returns the number of positive leaves in each piece.
pub fn Folding.leaf_counts(self, tree: Tree) -> List<Size> {
  proved require are_nested(@pieces), @stand_ins.size == tree.nodes.size
  claim result.size == @pieces.size
  claim every at, piece in @pieces {
    if piece.kind is not :open {
      result[at] == leaves_at(tree, @stand_ins, at, tree.nodes.size)
    }
  }

  var counts: List<Size> = List.filled(@pieces.size, 0)
  for id, node in tree.nodes {
    invariant every at, count in counts { count == leaves_at(tree, @stand_ins, at, id) }

    if node.kind is :leaf(_) and @stand_ins[id] is some(at) { counts[at] += 1 }
  }

  for at, piece in reverse @pieces {
    if piece.parent is some(parent) { counts[parent] += counts[at] }
  }

  counts
}

// Just the nodes in the outline have a stand-in, which is a piece that they lie in. A leaf's is
// solid.
pub spec fn Folding.suits(self, tree: Tree, outline: Outline) -> Bool {
  are_nested(@pieces)
    and @stand_ins.size == tree.nodes.size
    and outline.depths.size == tree.nodes.size
    and every id, slot in @stand_ins { (slot is none) == (outline.depths[id] is none) }
    and every id, slot in @stand_ins {
      if slot is some(at) {
        at < @pieces.size
          and (tree.nodes[id].kind is :group or @pieces[at].kind is not :open)
          and covers(tree, @pieces[at].kind, @pieces[at].id, id)
      }
    }
}

// Every piece but the first lies in an open one that comes before it.
pub spec fn are_nested(pieces: [Piece]) -> Bool {
  every at, piece in pieces {
    if piece.parent is some(parent) {
      parent < at and pieces[parent].kind is :open
    } else {
      at == 0
    }
  }
}

// Returns how many of the leaves with ids under `end` have this stand-in.
pub spec fn leaves_at(tree: Tree, stand_ins: [Size?], at: Size, end: Size) -> Int {
  range_list(0, end).count(id => {
    tree.nodes.get(id)?.kind is some(:leaf(_)) and stand_ins.get(id) == some(some(at))
  })
}

// The node lies in the circle of this kind and id.
pub spec fn covers(tree: Tree, kind: BubbleKind, id: Id, node: Id) -> Bool {
  if kind is :rest(rest) {
    node > rest.group and is_within(tree, :rest(rest), node)
  } else {
    is_within(tree, :group(id), node)
  }
}

spec fn has_every_small(outline: Outline, cut_off: F64, rest: Rest) -> Bool {
  rest.group < outline.members.size and every id in outline.members[rest.group] {
    if id < outline.totals.size and outline.is_small(id, cut_off) { rest.members.has(id) }
  }
}

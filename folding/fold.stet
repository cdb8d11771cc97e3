// Decides which circles an overview has at one cut-off.

import ../tree { Id, Tree }
import ./outline { Outline, Rest }
import ./pieces { BubbleKind, Folding, Piece, covers, rest_piece }

// The pieces are in id order, and a rest circle comes just after its group.
pub fn fold(tree: Tree, outline: Outline, cut_off: F64, levels: Int?) -> Folding {
  proved require outline.describes(tree)
  claim result.accounts_for(tree, outline) and identical(result.cut_off, cut_off)

  var pieces = List<Piece>(), stand_ins = List<Size?>()
  for id, node in tree.nodes {
    invariant if id <= outline.start { pieces.is_empty() }

    invariant every earlier, slot in stand_ins {
      if slot is some(at) {
        at < pieces.size
          and (pieces[at].kind is not :open
            or (tree.nodes[earlier].kind is :group and pieces[at].id == earlier))
          and covers(tree, pieces[at].kind, pieces[at].id, earlier)
      }
    }

    invariant every at, piece in pieces {
      if piece.kind is :rest(rest) {
        at > 0 and rest.group == pieces[at - 1].id and has_every_small(outline, cut_off, rest)
      }
    }

    parent = if node.parent is some(group) { stand_ins[group] } else { none }
    stand_ins.push(
      if outline.depths[id] is none {
        none
      } else if parent is some(at) and pieces[at].kind.is_solid() {
        at
      } else if parent is some(at) and outline.is_small(id, cut_off) and has_rest(pieces, at) {
        at + 1
      } else {
        kind: BubbleKind = match node.kind {
          :leaf(_) => :leaf
          :group => if should_close(outline, id, cut_off, levels) { :closed } else { :open }
        }

        at = pieces.size
        pieces.push(Piece { kind, id, parent, total: outline.totals[id] })
        if kind is :open and rest_of(outline, id, at, cut_off) is some(rest) { pieces.push(rest) }
        at
      }
    )
  }

  Folding { cut_off, pieces, stand_ins }
}

fn should_close(outline: Outline, group: Id, cut_off: F64, levels: Int?) -> Bool {
  (levels is some(last) and outline.depths[group] == last)
    or outline.members[group].all(id => outline.is_small(id, cut_off))
}

// Returns the rest circle of the open group at this position, if it has two or more small members.
fn rest_of(outline: Outline, group: Id, at: Size, cut_off: F64) -> Piece? {
  claim if result is some(piece) {
    piece.parent == at
      and piece.kind is :rest(rest)
      and rest.group == group
      and has_every_small(outline, cut_off, rest)
  }

  members = outline.members[group].filter(id => outline.is_small(id, cut_off))
  if members.size < 2 { return none }
  rest_piece(outline, group, at, members)
}

fn has_rest(pieces: [Piece], at: Size) -> Bool {
  at + 1 < pieces.size and pieces[at + 1].kind is :rest(_)
}

spec fn has_every_small(outline: Outline, cut_off: F64, rest: Rest) -> Bool {
  rest.group < outline.members.size and every id in outline.members[rest.group] {
    if id < outline.totals.size and outline.is_small(id, cut_off) { rest.members.has(id) }
  }
}

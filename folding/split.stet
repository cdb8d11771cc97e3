// Opens a start that the chosen cut-off would close, by sharing its members among a few circles.

import ../tree { Id, Tree }
import ./outline { Outline }
import ./pieces { BubbleKind, Folding, Piece, covers, rest_piece }

const most_runs = 10

// Returns the start, open, and then a solid piece for each run of its members.
pub fn split(tree: Tree, outline: Outline) -> Folding {
  proved require outline.describes(tree)
  claim result.accounts_for(tree, outline) and result.cut_off == F64.infinity()
  claim result.pieces.size > 0 and result.pieces[0].kind is :open

  pieces = pieces_of(tree, outline)
  Folding { cut_off: F64.infinity(), pieces, stand_ins: stand_ins_of(tree, outline, pieces) }
}

fn pieces_of(tree: Tree, outline: Outline) -> List<Piece> {
  claim shares_out(outline, result)

  start = Piece { kind: :open, id: outline.start, parent: none, total: outline.total() }
  [start] + runs_of(outline.members[outline.start]).map(run => piece_of(tree, outline, run))
}

// Cuts the members into runs whose lengths differ by one at most, the longer first.
fn runs_of(members: [Id]) -> List<List<Id>> {
  claim every id in members {
    any run in result { run.has(id) }
  }

  var runs = List<List<Id>>(), from = 0
  while from < members.size {
    invariant runs.size <= most_runs and (runs.size < most_runs or from == members.size)
    decreases members.size - from

    to = from + (members.size - from).ceil_div(most_runs - runs.size)
    runs.push(copy members[from..to])
    from = to
  }

  runs
}

fn piece_of(tree: Tree, outline: Outline, run: [Id]) -> Piece {
  claim is_solid_in_start(outline, result)
  claim every id: Id { has_member(result, id) == run.has(id) }
  claim if result.kind is :rest(rest) { rest.members == run } else { run.size == 1 }

  [id] = run else return rest_piece(outline, outline.start, 0, run)
  kind: BubbleKind = if tree.nodes[id].kind is :group { :closed } else { :leaf }
  Piece { kind, id, parent: 0, total: outline.totals[id] }
}

// Returns, for each id, the position of the piece that stands for it.
fn stand_ins_of(tree: Tree, outline: Outline, pieces: [Piece]) -> List<Size?> {
  proved require outline.describes(tree), shares_out(outline, pieces)

  piece_by_member = pieces_by_member(tree, pieces)
  var stand_ins = List<Size?>()
  for id, node in tree.nodes {
    invariant every earlier, slot in stand_ins {
      if slot is some(at) {
        at < pieces.size
          and (at == 0) == (earlier == outline.start)
          and covers(tree, pieces[at].kind, pieces[at].id, earlier)
      }
    }

    stand_ins.push(
      if outline.depths[id] is none {
        none
      } else if id != outline.start and node.parent is some(parent) {
        // Whatever lies below a member is hidden in the same piece as its group.
        if parent == outline.start { piece_by_member[id] } else { stand_ins[parent] }
      } else {
        0
      }
    )
  }

  stand_ins
}

// Returns the position of the piece that has each of the start's members, indexed by id.
fn pieces_by_member(tree: Tree, pieces: [Piece]) -> List<Size?> {
  claim result.size == tree.nodes.size
  claim every id, slot in result {
    if slot is some(at) {
      0 < at < pieces.size and has_member(pieces[at], id)
    } else {
      every at in 1..pieces.size { not has_member(pieces[at], id) }
    }
  }

  var positions = List<Size?>.filled(tree.nodes.size, none)
  for at in 1..pieces.size {
    if pieces[at].kind is :rest(rest) {
      for id in rest.members { positions[id] = at }
    } else {
      positions[pieces[at].id] = at
    }
  }

  positions
}

// The first piece is the start, open, and each of its members is in one of the others.
spec fn shares_out(outline: Outline, pieces: [Piece]) -> Bool {
  pieces.size > 0
    and pieces[0].kind is :open
    and pieces[0].id == outline.start
    and pieces[0].parent is none
    and every at in 1..pieces.size { is_solid_in_start(outline, pieces[at]) }
    and every id in outline.members[outline.start] {
      any at in 1..pieces.size { has_member(pieces[at], id) }
    }
}

spec fn is_solid_in_start(outline: Outline, piece: Piece) -> Bool {
  piece.parent == 0
    and piece.kind is not :open
    and if piece.kind is :rest(rest) { rest.group == outline.start } else { true }
}

// The piece is this node's own, or a rest circle that has it as a member.
spec fn has_member(piece: Piece, id: Id) -> Bool {
  if piece.kind is :rest(rest) { rest.members.has(id) } else { piece.id == id }
}

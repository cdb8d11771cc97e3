// Opens a start that the chosen cut-off would close, by sharing its members among a few circles.

import ../tree { Id, Tree }
import ./outline { Outline }
import ./pieces { BubbleKind, Folding, Piece, covers, rest_piece }

const most_runs = 10

// Returns the start, open, and then a solid piece for each run of its members.
pub fn split(tree: Tree, outline: Outline) -> Folding {
  proved require outline.describes(tree)
  claim result.accounts_for(tree, outline) and result.cut_off == F64.infinity()
  claim result.pieces.size > 0 and result.pieces[0].kind is :open

  start = outline.start
  var pieces: List<Piece> = [Piece { kind: :open, id: start, parent: none, total: outline.total() }]

  // For each of the start's members, this has the position of its run's piece.
  var positions = List<Size?>.filled(tree.nodes.size, none)
  runs = runs_of(outline.members[start])
  for turn, run in runs {
    invariant pieces.size == turn + 1 and positions.size == tree.nodes.size
    invariant every at in 1..pieces.size {
      pieces[at].parent == 0
        and pieces[at].kind is not :open
        and is_piece_of_run(pieces[at], start, runs[at - 1])
    }

    invariant every id, slot in positions {
      if slot is some(at) { 0 < at <= turn and runs[at - 1].has(id) }
    }

    invariant every earlier in 0..turn {
      every id in runs[earlier] { id < positions.size and positions[id] is not none }
    }

    for id in run { positions[id] = pieces.size }
    pieces.push(piece_of(tree, outline, run))
  }

  // Whatever lies deeper is hidden in the same piece as its group.
  var stand_ins = List<Size?>()
  for id, node in tree.nodes {
    invariant every earlier, slot in stand_ins {
      if slot is some(at) {
        at < pieces.size
          and (at == 0) == (earlier == start)
          and covers(tree, pieces[at].kind, pieces[at].id, earlier)
      }
    }

    stand_ins.push(
      if outline.depths[id] is none {
        none
      } else if id != start and node.parent is some(parent) {
        if parent == start { positions[id] } else { stand_ins[parent] }
      } else {
        0
      }
    )
  }

  Folding { cut_off: F64.infinity(), pieces, stand_ins }
}

// Cuts the members into runs whose lengths differ by one at most, the longer first.
fn runs_of(members: [Id]) -> List<List<Id>> {
  claim every id in members {
    any run in result { run.has(id) }
  }

  var runs = List<List<Id>>(), from = 0
  while from < members.size {
    invariant runs.size <= most_runs and (runs.size < most_runs or from == members.size)
    decreases members.size - from

    to = from + (members.size - from).ceil_div(most_runs - runs.size)
    runs.push(copy members[from..to])
    from = to
  }

  runs
}

fn piece_of(tree: Tree, outline: Outline, run: [Id]) -> Piece {
  claim result.parent == 0
    and result.kind is not :open
    and is_piece_of_run(result, outline.start, run)

  [id] = run else return rest_piece(outline, outline.start, 0, run)
  kind: BubbleKind = if tree.nodes[id].kind is :group { :closed } else { :leaf }
  Piece { kind, id, parent: 0, total: outline.totals[id] }
}

// The piece is the circle of this run of the start's members.
spec fn is_piece_of_run(piece: Piece, start: Id, run: [Id]) -> Bool {
  if piece.kind is :rest(rest) {
    rest.group == start and rest.members == run
  } else {
    run.size == 1 and run[0] == piece.id
  }
}

// Opens a start that no cut-off leaves open, by sharing its members among a few circles.

import ../tree { Id, Tree }
import ./fold { BubbleKind, Folding, Piece, rest_piece }
import ./outline { Outline }

const most_runs = 10

// Returns the start, open, and then a solid piece for each run of its members.
pub fn split(tree: Tree, outline: Outline) -> Folding {
  start = outline.start
  var pieces: List<Piece> = [Piece { kind: :open, id: start, parent: none, total: outline.total() }]
  var stand_ins = List<Size?>.filled(tree.nodes.size, none)
  stand_ins[start] = 0
  for run in runs_of(outline.members[start]) {
    for id in run { stand_ins[id] = pieces.size }
    pieces.push(piece_of(tree, outline, run))
  }

  // Whatever lies deeper is hidden in the same circle as its group.
  for id, node in tree.nodes {
    if outline.depths[id] is not none and stand_ins[id] is none and node.parent is some(parent) {
      stand_ins[id] = stand_ins[parent]
    }
  }

  Folding { pieces, stand_ins }
}

// Cuts the members into runs whose lengths differ by one at most, the longer first.
fn runs_of(members: [Id]) -> List<List<Id>> {
  var runs = List<List<Id>>(), from = 0
  for runs_left in reverse 1..=min(members.size, most_runs) {
    to = from + (members.size - from).ceil_div(runs_left)
    runs.push(copy members[from..to])
    from = to
  }

  runs
}

fn piece_of(tree: Tree, outline: Outline, run: [Id]) -> Piece {
  [id] = run else return rest_piece(outline, outline.start, 0, run)
  kind: BubbleKind = if tree.nodes[id].kind is :group { :closed } else { :leaf }
  Piece { kind, id, parent: 0, total: outline.totals[id] }
}

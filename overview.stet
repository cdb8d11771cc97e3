// Shows a large tree as an overview, which folds away what's too small to see.

part of circles

pub type BubbleKind = folds.BubbleKind
pub type Rest = outlines.Rest
pub type Start = outlines.Start

// One of an overview's circles, and what it stands for.
pub data Bubble {
  kind: BubbleKind,
  // The node's id in the caller's tree. A rest circle has its group's.
  id: Id,
  // The position in `bubbles` of the group that it lies in. Only the start has none.
  parent: Size?,
  total: F64,
  // The number of positive leaves that make up the total.
  leaves: Size,
  circle: Circle,
}

pub type Overview {
  pub readonly cut_off: F64,
  // The start comes first, and each group before its members.
  pub readonly bubbles: List<Bubble>,
  // This has the gap and the unit radius, and zooms and labels. Its ids are positions in `bubbles`,
  // and not the tree's ids.
  pub readonly chart: Chart,
  stand_ins: List<Size?>,
}

Overview is Equal

// Returns the position of a node's own bubble, or of the solid one that hides it. Returns none for
// a node that has no weight or is outside the start.
pub fn Overview.stand_in(self, id: Id) -> Size? { try @stand_ins.get(id) }

pub type OverviewError = bad_start | bad_levels(Int) | bad_cut_off(F64) | total_overflows

OverviewError is Shown {
  fn text(self) -> Text {
    match self {
      :bad_start => "the start has to be a group or a rest circle of this tree"
      :bad_levels(levels) => "the number of levels can't be negative, but it's {levels}"
      :bad_cut_off(weight) => "a cut-off has to be a number that isn't negative, but it's {weight}"
      :total_overflows => "the weights within the start add up to more than a float can hold"
    }
  }
}

// Lays out what's within the start as `pack` would, but folds away the members whose totals are
// less than the cut-off, and whatever is more than `levels` below the start.
pub fn pack_overview(
  tree: Tree,
  canvas: Canvas,
  padding: F64,
  cut_off: F64,
  start: Start = :group(root),
  levels: Int? = none,
) -> Overview fails PackError | OverviewError {
  if not canvas.is_valid() { fail PackError.bad_canvas(canvas) }
  if not (padding.is_finite() and padding >= 0.0) { fail PackError.bad_padding(padding) }
  if not cut_off >= 0.0 { fail OverviewError.bad_cut_off(cut_off) }
  if levels is some(count) and count < 0 { fail OverviewError.bad_levels(count) }
  if not outlines.belongs_to(tree, start) { fail OverviewError.bad_start }

  outline = Outline.new(tree, start)
  if not outline.total().is_finite() { fail OverviewError.total_overflows }

  overview_at(tree, outline, canvas, padding, cut_off, levels)
}

fn overview_at(
  tree: Tree,
  outline: Outline,
  canvas: Canvas,
  padding: F64,
  cut_off: F64,
  levels: Int?,
) -> Overview fails PackError {
  folding = fold(tree, outline, cut_off, levels)
  chart = pack_pieces(folding.pieces, canvas, padding)
  counts = folding.leaf_counts(tree)
  var bubbles = List<Bubble>()
  for at, piece in folding.pieces {
    circle = chart.circles[at] else bad_packing("gave no circle to a piece that has weight")
    Piece { kind, id, parent, total } = piece
    bubbles.push(Bubble { kind, id, parent, total, leaves: counts[at], circle })
  }

  Overview { cut_off, bubbles, chart, stand_ins: folding.stand_ins }
}

// Returns a chart whose ids are the pieces' positions.
fn pack_pieces(pieces: [Piece], canvas: Canvas, padding: F64) -> Chart fails PackError {
  start = pieces.first() else return Chart { canvas, circles: [], unit_radius: 0.0, padding }

  // A closed start has no gaps, so any padding fits.
  if start.kind.is_solid() {
    circle = Circle { x: canvas.width / 2.0, y: canvas.height / 2.0, radius: canvas.inner_radius() }
    unit_radius = circle.radius / start.total.sqrt()
    return Chart { canvas, circles: [circle], unit_radius, padding }
  }

  folded = tree_of(pieces) catch _ { bad_packing("was given pieces that don't make a tree") }
  pack(folded, canvas, padding)
}

// Returns a tree with a group for each open piece, and a leaf for each solid one.
fn tree_of(pieces: [Piece]) -> Tree fails TreeError {
  var tree = Tree.new("")
  for piece in pieces {
    parent = piece.parent else continue
    if piece.kind.is_solid() {
      tree.add_leaf(parent, "", piece.total)
    } else {
      tree.add_group(parent, "")
    }
  }

  tree
}

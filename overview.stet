// Shows a large tree as an overview, which folds away what's too small to see.

part of circles

pub type BubbleKind = folds.BubbleKind
pub type Rest = outlines.Rest
pub type Start = outlines.Start

// How much to fold away. A member is small if its total is less than the cut-off. With a smallest
// radius, the package chooses a cut-off at which the padding fits, and a leaf of that weight would
// have at least that radius.
pub type Detail = cut_off(F64) | smallest_radius(F64)

// One of an overview's circles, and what it stands for.
pub data Bubble {
  kind: BubbleKind,
  // The node's id in the caller's tree. A rest circle has its group's.
  id: Id,
  // The position in `bubbles` of the group that it lies in. Only the start has none.
  parent: Size?,
  total: F64,
  // The number of positive leaves that make up the total.
  leaves: Size,
  circle: Circle,
}

pub type Overview {
  pub readonly cut_off: F64,
  // The start comes first, and each group before its members.
  pub readonly bubbles: List<Bubble>,
  // This has the gap and the unit radius, and zooms and labels. Its ids are positions in `bubbles`,
  // and not the tree's ids.
  pub readonly chart: Chart,
  stand_ins: List<Size?>,
}

Overview is Equal

// Returns the position of a node's own bubble, or of the solid one that hides it. Returns none for
// a node that has no weight or is outside the start.
pub fn Overview.stand_in(self, id: Id) -> Size? { try @stand_ins.get(id) }

pub type OverviewError =
  | bad_start
  | bad_levels(Int)
  | bad_cut_off(F64)
  | bad_radius(F64)
  | total_overflows

OverviewError is Shown {
  fn text(self) -> Text {
    match self {
      :bad_start => "the start has to be a group or a rest circle of this tree"
      :bad_levels(levels) => "the number of levels can't be negative, but it's {levels}"
      :bad_cut_off(weight) => "a cut-off has to be a number that isn't negative, but it's {weight}"
      :bad_radius(radius) => "a radius has to be finite and not negative, but it's {radius}"
      :total_overflows => "the weights within the start add up to more than a float can hold"
    }
  }
}

// Lays out what's within the start as `pack` would, but folds away the small members, and whatever
// is more than `levels` below the start.
pub fn pack_overview(
  tree: Tree,
  canvas: Canvas,
  padding: F64,
  detail: Detail,
  start: Start = :group(root),
  levels: Int? = none,
) -> Overview fails PackError | OverviewError {
  if not canvas.is_valid() { fail PackError.bad_canvas(canvas) }
  if not (padding.is_finite() and padding >= 0.0) { fail PackError.bad_padding(padding) }
  if detail is :cut_off(weight) and not weight >= 0.0 { fail OverviewError.bad_cut_off(weight) }
  if detail is :smallest_radius(radius) and not (radius.is_finite() and radius >= 0.0) {
    fail OverviewError.bad_radius(radius)
  }

  if levels is some(count) and count < 0 { fail OverviewError.bad_levels(count) }
  if not outlines.belongs_to(tree, start) { fail OverviewError.bad_start }

  outline = Outline.new(tree, start)
  if not outline.total().is_finite() { fail OverviewError.total_overflows }

  request = Request { outline, canvas, padding, levels }
  match detail {
    :cut_off(weight) => request.overview_at(tree, weight)
    :smallest_radius(radius) => request.overview_down_to(tree, radius)
  }
}

// What stays the same while cut-offs are tried.
type Request { outline: Outline, canvas: Canvas, padding: F64, levels: Int? }

// Returns the overview at a cut-off that serves, where the next lower one doesn't.
fn Request.overview_down_to(self, tree: Tree, radius: F64) -> Overview {
  // Solid circles can't cover more than the start does, so no leaf is larger than its share of that
  // area. This spares a large tree its most costly packings. The 1% is far more than any rounding.
  most_unit_radius = 1.01 * @canvas.inner_radius() / @outline.total().sqrt()
  candidates = @outline.distinct_totals().filter(total => most_unit_radius * total.sqrt() >= radius)

  var best = @overview_at(tree, F64.infinity()) catch _ { bad_packing("refused a closed start") }

  // The lowest is tried first. After that, the one below `low` doesn't serve, and the one at `high`
  // does, with infinity past the end. Those between needn't be in any pattern.
  var low = 0, high = candidates.size
  while low < high {
    at = if low == 0 { 0 } else { (low + high) / 2 }
    if @overview_that_serves(tree, candidates[at], radius) is some(overview) {
      best = overview
      high = at
    } else {
      low = at + 1
    }
  }

  best
}

fn Request.overview_that_serves(self, tree: Tree, cut_off: F64, radius: F64) -> Overview? {
  // The canvas and the padding have been checked, so it can only be too crowded.
  overview = @overview_at(tree, cut_off) catch _ { return none }
  if overview.chart.unit_radius * cut_off.sqrt() >= radius { overview } else { none }
}

fn Request.overview_at(self, tree: Tree, cut_off: F64) -> Overview fails PackError {
  folding = fold(tree, @outline, cut_off, @levels)
  chart = pack_pieces(folding.pieces, @canvas, @padding)
  counts = folding.leaf_counts(tree)
  var bubbles = List<Bubble>()
  for at, piece in folding.pieces {
    circle = chart.circles[at] else bad_packing("gave no circle to a piece that has weight")
    Piece { kind, id, parent, total } = piece
    bubbles.push(Bubble { kind, id, parent, total, leaves: counts[at], circle })
  }

  Overview { cut_off, bubbles, chart, stand_ins: folding.stand_ins }
}

// Returns a chart whose ids are the pieces' positions.
fn pack_pieces(pieces: [Piece], canvas: Canvas, padding: F64) -> Chart fails PackError {
  start = pieces.first() else return Chart { canvas, circles: [], unit_radius: 0.0, padding }

  // A closed start has no gaps, so any padding fits.
  if start.kind.is_solid() {
    circle = Circle { x: canvas.width / 2.0, y: canvas.height / 2.0, radius: canvas.inner_radius() }
    unit_radius = circle.radius / start.total.sqrt()
    return Chart { canvas, circles: [circle], unit_radius, padding }
  }

  folded = tree_of(pieces) catch _ { bad_packing("was given pieces that don't make a tree") }
  pack(folded, canvas, padding)
}

// Returns a tree with a group for each open piece, and a leaf for each solid one.
fn tree_of(pieces: [Piece]) -> Tree fails TreeError {
  var tree = Tree.new("")
  for piece in pieces {
    parent = piece.parent else continue
    if piece.kind.is_solid() {
      tree.add_leaf(parent, "", piece.total)
    } else {
      tree.add_group(parent, "")
    }
  }

  tree
}

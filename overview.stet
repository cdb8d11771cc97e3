// Shows a large tree as an overview, which folds away what's too small to see.

part of circles

pub type BubbleKind = folds.BubbleKind
pub type Rest = outlines.Rest
pub type Start = outlines.Start

// How much to fold away. A member is small if its total is less than the cut-off. With a smallest
// radius, the package chooses a cut-off at which the padding fits, and a leaf of that weight would
// have at least that radius. If that would leave the start closed, it's split into at most ten
// circles instead, unless there are no levels to spare or the padding doesn't fit.
pub type Detail = cut_off(F64) | smallest_radius(F64)

// One of an overview's circles, and what it stands for.
pub data Bubble {
  kind: BubbleKind,
  // The node's id in the caller's tree. A rest circle has its group's.
  id: Id,
  // The position in `bubbles` of the group that it lies in. Only the start has none.
  parent: Size?,
  total: F64,
  // The number of positive leaves that make up the total.
  leaves: Size,
  circle: Circle,
}

pub type Overview {
  // It's infinite if the start was split.
  pub readonly cut_off: F64,
  // The start comes first, and each group before its members.
  pub readonly bubbles: List<Bubble>,
  // This has the gap and the unit radius, and zooms and labels. Its ids are positions in `bubbles`,
  // and not the tree's ids.
  pub readonly chart: Chart,
  stand_ins: List<Size?>,
}
  // The chart's circles are the bubbles', so all that's claimed of its views and labels applies.
  claim @chart.circles.size == @bubbles.size
  claim every at, bubble in @bubbles { identical(@chart.circles[at], some(bubble.circle)) }

  // The start fills the canvas, and every other bubble is inside an open one that comes before it.
  claim every at, bubble in @bubbles {
    if bubble.parent is some(parent) {
      parent < at
        and @bubbles[parent].kind is :open
        and is_inside(bubble.circle, @bubbles[parent].circle, @chart.padding, @chart.canvas.side())
    } else {
      at == 0 and fills(bubble.circle, @chart.canvas)
    }
  }

  claim every i, a in @bubbles {
    every j, b in @bubbles {
      if i != j and a.parent is some(parent) and b.parent == parent {
        are_spaced(a.circle, b.circle, @chart.padding, @chart.canvas.side())
      }
    }
  }

  // Solid bubbles of every kind share one scale.
  claim if @bubbles.size > 1 { @chart.unit_radius > 0.0 and @chart.unit_radius.is_finite() }
  claim every at, bubble in @bubbles {
    if bubble.kind is not :open {
      is_sized_by(bubble.circle, bubble.total, at, @chart.unit_radius)
    }
  }

Overview is Equal

// Returns the position of a node's own bubble, or of the solid one that hides it. Returns none for
// a node that has no weight or is outside the start.
pub fn Overview.stand_in(self, id: Id) -> Size? { try @stand_ins.get(id) }

// The start has weight, and nothing is drawn inside it.
fn Overview.is_closed(self) -> Bool { @bubbles.first() is some(start) and start.kind.is_solid() }

pub type OverviewError =
  | bad_start
  | bad_levels(Int)
  | bad_cut_off(F64)
  | bad_radius(F64)
  | total_overflows

OverviewError is Shown {
  fn text(self) -> Text {
    match self {
      :bad_start => "the start has to be a group or a rest circle of this tree"
      :bad_levels(levels) => "the number of levels can't be negative, but it's {levels}"
      :bad_cut_off(weight) => "a cut-off has to be a number that isn't negative, but it's {weight}"
      :bad_radius(radius) => "a radius has to be finite and not negative, but it's {radius}"
      :total_overflows => "the weights within the start add up to more than a float can hold"
    }
  }
}

// Lays out what's within the start as `pack` would, but folds away the small members, and whatever
// is more than `levels` below the start.
pub fn pack_overview(
  tree: Tree,
  canvas: Canvas,
  padding: F64,
  detail: Detail,
  start: Start = :group(root),
  levels: Int? = none,
) -> Overview fails PackError | OverviewError {
  claim if succeeds {
    identical(result.chart.canvas, canvas) and result.chart.padding >= padding
  }

  claim if succeeds { result.counts_each_leaf_once(tree, start) }

  // A cut-off that's given is kept, and one that's chosen serves.
  claim if succeeds and detail is :cut_off(weight) { identical(result.cut_off, weight) }
  claim if succeeds and detail is :smallest_radius(radius) { result.serves(radius) }

  // With a smallest radius and a level to spare, only the padding can keep the start closed.
  claim if succeeds and detail is :smallest_radius(_) and levels != 0 {
    if result.bubbles.size > 0 and result.bubbles[0].kind is not :open {
      padding > 0.0 and not fits_split(tree, Outline.new(tree, start), canvas, padding)
    }
  }

  // Each refusal has its cause, and only padding at a given cut-off can be too crowded.
  spec is_good_canvas = 1e-30 <= canvas.width <= 1e30 and 1e-30 <= canvas.height <= 1e30
  spec is_good_padding = padding.is_finite() and padding >= 0.0
  spec is_bad_cut_off = detail is :cut_off(weight) and (weight.is_nan() or weight < 0.0)
  spec is_bad_radius =
    detail is :smallest_radius(radius) and (not radius.is_finite() or radius < 0.0)
  spec is_bad_levels = levels is some(count) and count < 0
  claim if not is_good_canvas or not is_good_padding { fails }
  claim if is_bad_cut_off or is_bad_radius or is_bad_levels { fails }
  claim if fails :bad_canvas(_) { not is_good_canvas }
  claim if fails :bad_padding(_) { not is_good_padding }
  claim if fails :bad_cut_off(_) { is_bad_cut_off }
  claim if fails :bad_radius(_) { is_bad_radius }
  claim if fails :bad_levels(_) { is_bad_levels }
  claim if fails :too_crowded(most) { detail is :cut_off(_) and most < padding and padding > 0.0 }
  claim terminates

  check_canvas_and_padding(canvas, padding)
  if detail is :cut_off(weight) and not weight >= 0.0 { fail OverviewError.bad_cut_off(weight) }
  if detail is :smallest_radius(radius) and not (radius.is_finite() and radius >= 0.0) {
    fail OverviewError.bad_radius(radius)
  }

  if levels is some(count) and count < 0 { fail OverviewError.bad_levels(count) }
  if not outlines.belongs_to(tree, start) { fail OverviewError.bad_start }

  outline = Outline.new(tree, start)
  if not outline.total().is_finite() { fail OverviewError.total_overflows }

  request = Request { outline, canvas, padding, levels }
  match detail {
    :cut_off(weight) => request.overview_at(tree, weight)
    :smallest_radius(radius) => {
      chosen = request.overview_down_to(tree, radius)
      if chosen.is_closed() and levels != 0 {
        request.split_overview(tree) else chosen
      } else {
        chosen
      }
    }
  }
}

// What stays the same while cut-offs are tried.
type Request { outline: Outline, canvas: Canvas, padding: F64, levels: Int? }
  claim @canvas.is_valid() and @padding >= 0.0 and @padding.is_finite()

// Returns the overview at a cut-off that serves, where the next lower one doesn't.
fn Request.overview_down_to(self, tree: Tree, radius: F64) -> Overview {
  proved require @outline.suits(tree)
  claim @is_met_by(tree, result) and result.serves(radius)

  // Solid circles can't cover more than the start does, so no leaf is larger than its share of that
  // area. This spares a large tree its most costly packings. The 1% is far more than any rounding.
  most_unit_radius = 1.01 * @canvas.inner_radius() / @outline.total().sqrt()
  candidates = @outline.distinct_totals().filter(total => most_unit_radius * total.sqrt() >= radius)

  var best = @overview_at(tree, F64.infinity()) catch _ { bad_packing("refused a closed start") }

  // The lowest is tried first. After that, the one below `low` doesn't serve, and the one at `high`
  // does, with infinity past the end. Those between needn't be in any pattern.
  var low = 0, high = candidates.size
  while low < high {
    // `best` is only ever replaced by another overview that serves.
    invariant @is_met_by(tree, best) and best.serves(radius)
    decreases high - low

    at = if low == 0 { 0 } else { (low + high) / 2 }
    if @overview_that_serves(tree, candidates[at], radius) is some(overview) {
      best = overview
      high = at
    } else {
      low = at + 1
    }
  }

  best
}

fn Request.overview_that_serves(self, tree: Tree, cut_off: F64, radius: F64) -> Overview? {
  proved require @outline.suits(tree)
  claim if result is some(overview) { @is_met_by(tree, overview) and overview.serves(radius) }

  // The canvas and the padding have been checked, so it can only be too crowded.
  overview = @overview_at(tree, cut_off) catch _ { return none }
  if overview.chart.unit_radius * cut_off.sqrt() >= radius { overview } else { none }
}

// Returns none if the padding doesn't fit.
fn Request.split_overview(self, tree: Tree) -> Overview? {
  proved require @outline.suits(tree)
  claim if result is some(overview) {
    @is_met_by(tree, overview) and overview.cut_off == F64.infinity() and not overview.is_closed()
  }

  claim if result is none {
    @padding > 0.0 and not fits_split(tree, @outline, @canvas, @padding)
  }

  @lay_out(tree, split(tree, @outline), F64.infinity()) catch _ { return none }
}

fn Request.overview_at(self, tree: Tree, cut_off: F64) -> Overview fails PackError {
  proved require @outline.suits(tree)
  claim if succeeds {
    @is_met_by(tree, result) and identical(result.cut_off, cut_off)
  }

  claim if fails {
    fails :too_crowded(most) and most < @padding and @padding > 0.0
  }

  @lay_out(tree, fold(tree, @outline, cut_off, @levels), cut_off)
}

fn Request.lay_out(self, tree: Tree, take folding: Folding, cut_off: F64) -> Overview
    fails PackError {
  proved require folding.suits(tree, @outline)
  claim succeeds == (pack_pieces(folding.pieces, @canvas, @padding) returns _)
  claim if succeeds {
    @is_met_by(tree, result) and identical(result.cut_off, cut_off)
  }

  claim if succeeds and folding.pieces.first() is some(start) and start.kind is :open {
    not result.is_closed()
  }

  claim if fails {
    fails :too_crowded(most) and most < @padding and @padding > 0.0
  }

  chart = pack_pieces(folding.pieces, @canvas, @padding)
  counts = folding.leaf_counts(tree)
  var bubbles = List<Bubble>()
  for at, piece in folding.pieces {
    invariant every i, bubble in bubbles {
      identical(chart.circles[i], some(bubble.circle))
        and identical(bubble.kind, folding.pieces[i].kind)
        and bubble.id == folding.pieces[i].id
        and identical(bubble.total, folding.pieces[i].total)
        and bubble.parent == folding.pieces[i].parent
        and bubble.leaves == counts[i]
    }

    circle = chart.circles[at] else bad_packing("gave no circle to a piece that has weight")
    Piece { kind, id, parent, total } = piece
    bubbles.push(Bubble { kind, id, parent, total, leaves: counts[at], circle })
  }

  Overview { cut_off, bubbles, chart, stand_ins: folding.stand_ins }
}

// Returns a chart whose ids are the pieces' positions.
fn pack_pieces(pieces: [Piece], canvas: Canvas, padding: F64) -> Chart fails PackError {
  proved require canvas.is_valid(), padding.is_finite(), padding >= 0.0, are_nested(pieces)
  claim if fails {
    fails :too_crowded(most) and most < padding and padding > 0.0
  }

  claim if succeeds {
    identical(result.canvas, canvas) and result.padding >= padding
  }

  claim if succeeds { result.circles.size == pieces.size }
  claim if succeeds and pieces.size > 1 and result.circles[0] is not none {
    result.unit_radius > 0.0 and result.unit_radius.is_finite()
  }

  claim if succeeds {
    every at, piece in pieces {
      if result.circles[at] is some(circle) {
        if piece.parent is some(parent) {
          result.circles[parent] is some(group)
            and is_inside(circle, group, result.padding, canvas.side())
        } else {
          fills(circle, canvas)
        }
      }
    }
  }

  claim if succeeds {
    every i, one in result.circles {
      every j, other in result.circles {
        if i != j
            and pieces[i].parent is some(parent)
            and pieces[j].parent == parent
            and one is some(a)
            and other is some(b) {
          are_spaced(a, b, result.padding, canvas.side())
        }
      }
    }
  }

  claim if succeeds {
    every at, piece in pieces {
      if piece.kind is not :open and result.circles[at] is some(circle) {
        is_sized_by(circle, piece.total, at, result.unit_radius)
      }
    }
  }

  start = pieces.first() else return Chart { canvas, circles: [], unit_radius: 0.0, padding }

  // A closed start has no gaps, so any padding fits.
  if start.kind.is_solid() {
    prove if pieces.size > 1 { pieces[1].parent == 0 }
    circle = canvas.inner_circle()
    unit_radius = circle.radius / start.total.sqrt()
    return Chart { canvas, circles: [circle], unit_radius, padding }
  }

  folded = tree_of(pieces) catch _ { bad_packing("was given pieces that don't make a tree") }
  pack(folded, canvas, padding)
}

// Returns a tree with a group for each open piece, and a leaf for each solid one.
fn tree_of(pieces: [Piece]) -> Tree fails TreeError {
  proved require pieces.size > 0, are_nested(pieces), pieces[0].kind is :open
  claim if succeeds { mirrors(result, pieces) }

  var tree = Tree.new("")
  for at, piece in pieces {
    invariant mirrors(tree, pieces[..max(at, 1)])

    parent = piece.parent else continue
    if piece.kind.is_solid() {
      tree.add_leaf(parent, "", piece.total)
    } else {
      tree.add_group(parent, "")
    }
  }

  tree
}

spec fn mirrors(tree: Tree, pieces: [Piece]) -> Bool {
  tree.nodes.size == pieces.size and every at, node in tree.nodes {
    node.parent == pieces[at].parent and match node.kind {
      :group => pieces[at].kind is :open
      :leaf(weight) => pieces[at].kind is not :open and identical(weight, pieces[at].total)
    }
  }
}

spec fn Request.is_met_by(self, tree: Tree, overview: Overview) -> Bool {
  identical(overview.chart.canvas, @canvas)
    and overview.chart.padding >= @padding
    and overview.counts_its_leaves(tree)
    and overview.stand_ins.size == @outline.depths.size
    and every id, slot in overview.stand_ins { (slot is none) == (@outline.depths[id] is none) }
}

spec fn fits_split(tree: Tree, outline: Outline, canvas: Canvas, padding: F64) -> Bool {
  pack_pieces(split(tree, outline).pieces, canvas, padding) returns _
}

// A leaf as heavy as the cut-off would have at least this radius.
pub spec fn Overview.serves(self, radius: F64) -> Bool {
  @cut_off == F64.infinity() or @chart.unit_radius * @cut_off.sqrt() >= radius
}

// The leaves that have a stand-in are the positive ones within the start, and they're all counted.
pub spec fn Overview.counts_each_leaf_once(self, tree: Tree, start: Start) -> Bool {
  @counts_its_leaves(tree) and every id, node in tree.nodes {
    if node.kind is :leaf(weight) {
      (@stand_in(id) is not none) == (weight > 0.0 and outlines.is_within(tree, start, id))
    }
  }
}

// A leaf's stand-in is a solid bubble that it lies in, and a solid bubble counts just the leaves
// that it stands for.
spec fn Overview.counts_its_leaves(self, tree: Tree) -> Bool {
  every id, node in tree.nodes {
    if node.kind is :leaf(_) and @stand_in(id) is some(at) {
      at < @bubbles.size
        and @bubbles[at].kind is not :open
        and folds.covers(tree, @bubbles[at].kind, @bubbles[at].id, id)
    }
  }
    and every at, bubble in @bubbles {
      if bubble.kind is not :open {
        bubble.leaves == folds.leaves_at(tree, @stand_ins, at, tree.nodes.size)
      }
    }
}

// The circle is as large as a leaf of this total. A closed start has to fill the canvas exactly, so
// there the unit radius follows from the circle.
spec fn is_sized_by(circle: Circle, total: F64, at: Size, unit_radius: F64) -> Bool {
  if at == 0 {
    identical(unit_radius, circle.radius / total.sqrt())
  } else {
    identical(circle.radius, unit_radius * total.sqrt())
  }
}

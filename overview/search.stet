// Chooses the cut-off for a smallest radius, and splits a start that it would close.

part of circles

// Returns the overview at a cut-off that serves, where the next lower one doesn't.
fn Request.overview_down_to(self, tree: Tree, radius: F64) -> Overview {
  proved require @outline.suits(tree)
  claim @is_met_by(tree, result) and result.serves(radius)

  // Solid circles can't cover more than the start does, so no leaf is larger than its share of that
  // area. This spares a large tree its most costly packings. The 1% is far more than any rounding.
  most_unit_radius = 1.01 * @canvas.inner_radius() / @outline.total().sqrt()
  candidates = @outline.distinct_totals().filter(total => most_unit_radius * total.sqrt() >= radius)

  var best = @overview_at(tree, F64.infinity()) catch _ { bad_packing("refused a closed start") }

  // The lowest is tried first. After that, the one below `low` doesn't serve, and the one at `high`
  // does, with infinity past the end. Those between needn't be in any pattern.
  var low = 0, high = candidates.size
  while low < high {
    // `best` is only ever replaced by another overview that serves.
    invariant @is_met_by(tree, best) and best.serves(radius)
    decreases high - low

    at = if low == 0 { 0 } else { (low + high) / 2 }
    if @overview_that_serves(tree, candidates[at], radius) is some(overview) {
      best = overview
      high = at
    } else {
      low = at + 1
    }
  }

  best
}

fn Request.overview_that_serves(self, tree: Tree, cut_off: F64, radius: F64) -> Overview? {
  proved require @outline.suits(tree)
  claim if result is some(overview) { @is_met_by(tree, overview) and overview.serves(radius) }

  // The canvas and the padding have been checked, so it can only be too crowded.
  overview = @overview_at(tree, cut_off) catch _ { return none }
  if overview.chart.unit_radius * cut_off.sqrt() >= radius { overview } else { none }
}

// Returns none if the padding doesn't fit.
fn Request.split_overview(self, tree: Tree) -> Overview? {
  proved require @outline.suits(tree)
  claim if result is some(overview) {
    @is_met_by(tree, overview) and overview.cut_off == F64.infinity() and not overview.is_closed()
  }

  claim if result is none {
    @padding > 0.0 and not fits_split(tree, @outline, @canvas, @padding)
  }

  @lay_out(tree, split(tree, @outline), F64.infinity()) catch _ { return none }
}

// The start has weight, and nothing is drawn inside it.
fn Overview.is_closed(self) -> Bool { @bubbles.first() is some(start) and start.kind.is_solid() }

spec fn fits_split(tree: Tree, outline: Outline, canvas: Canvas, padding: F64) -> Bool {
  pack_pieces(split(tree, outline).pieces, canvas, padding) returns _
}

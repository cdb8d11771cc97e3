// Chooses the cut-off for a smallest radius, and splits a start that it would close.

part of circles

// Returns the overview at a cut-off that serves, where the next lower one doesn't.
fn Request.search_cut_offs(self, radius: F64) -> Overview {
  claim @is_met_by(result) and result.serves(radius)

  // Solid circles can't cover more than the start does, so no leaf is larger than its share of that
  // area. This spares a large tree its most costly packings. The 1% is far more than any rounding.
  most_unit_radius = 1.01 * @canvas.inner_radius() / @outline.total().sqrt()
  candidates = @outline.distinct_totals().filter(total => most_unit_radius * total.sqrt() >= radius)

  var best = @lay_out(@fold_at(F64.infinity())) catch _ { bad_packing("refused a closed start") }

  // The lowest is tried first. After that, the one below `low` doesn't serve, and the one at `high`
  // does, with infinity past the end. Those between needn't be in any pattern.
  var low = 0, high = candidates.size
  while low < high {
    // `best` is only ever replaced by another overview that serves.
    invariant @is_met_by(best) and best.serves(radius)
    decreases high - low

    at = if low == 0 { 0 } else { (low + high) / 2 }
    attempt: Overview? = @lay_out(@fold_at(candidates[at])) catch _ { none }
    if take attempt is some(overview)
        and overview.chart.unit_radius * overview.cut_off.sqrt() >= radius {
      best = overview
      high = at
    } else {
      low = at + 1
    }
  }

  best
}

// Returns the start's split in place of an overview that leaves it closed, unless there's no level
// to spare or the padding doesn't fit the split.
fn Request.split_if_closed(self, take chosen: Overview) -> Overview {
  proved require @is_met_by(chosen)
  claim @is_met_by(result)
  claim identical(result, old chosen) or result.cut_off == F64.infinity()
  claim if result.has_closed_start() and @levels != 0 {
    @padding > 0.0 and not fits_split(@tree, @outline, @canvas, @padding)
  }

  if not chosen.has_closed_start() or @levels == 0 { return chosen }
  @lay_out(split(@tree, @outline)) catch _ { chosen }
}

// The start has weight, and nothing is drawn inside it.
fn Overview.has_closed_start(self) -> Bool {
  @bubbles.first() is some(start) and start.kind.is_solid()
}

spec fn fits_split(tree: Tree, outline: Outline, canvas: Canvas, padding: F64) -> Bool {
  pack_pieces(split(tree, outline).pieces, canvas, padding) returns _
}

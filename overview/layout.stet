// Places the pieces of a folding on the canvas, by packing them as a tree of their own.

part of circles

// A call of `pack_overview` that has passed its checks. This stays the same while cut-offs are
// tried.
type Request { tree: read Tree, outline: Outline, canvas: Canvas, padding: F64, levels: Int? }
  claim @outline.describes(@tree)
  claim @canvas.is_valid() and @padding >= 0.0 and @padding.is_finite()

fn Request.fold_at(self, cut_off: F64) -> Folding { fold(@tree, @outline, cut_off, @levels) }

// Returns the overview in which each piece has its circle.
fn Request.lay_out(self, take folding: Folding) -> Overview fails PackError {
  proved require folding.accounts_for(@tree, @outline)
  claim succeeds == (pack_pieces(folding.pieces, @canvas, @padding) returns _)
  claim if succeeds {
    @is_met_by(result) and identical(result.cut_off, folding.cut_off)
  }

  claim if succeeds and folding.pieces.first() is some(start) and start.kind is :open {
    not result.has_closed_start()
  }

  claim if fails {
    fails :too_crowded(most) and most < @padding and @padding > 0.0
  }

  chart = pack_pieces(folding.pieces, @canvas, @padding)
  counts = folding.leaf_counts(@tree)
  var bubbles = List<Bubble>()
  for at, piece in folding.pieces {
    invariant every i, bubble in bubbles {
      identical(chart.circles[i], some(bubble.circle))
        and identical(bubble.kind, folding.pieces[i].kind)
        and bubble.id == folding.pieces[i].id
        and identical(bubble.total, folding.pieces[i].total)
        and bubble.parent == folding.pieces[i].parent
        and bubble.leaves == counts[i]
    }

    circle = chart.circles[at] else bad_packing("gave no circle to a piece that has weight")
    Piece { kind, id, parent, total } = piece
    bubbles.push(Bubble { kind, id, parent, total, leaves: counts[at], circle })
  }

  Overview { cut_off: folding.cut_off, bubbles, chart, stand_ins: folding.stand_ins }
}

// Returns a chart whose ids are the pieces' positions.
fn pack_pieces(pieces: [Piece], canvas: Canvas, padding: F64) -> Chart fails PackError {
  proved require canvas.is_valid(), padding.is_finite(), padding >= 0.0, are_nested(pieces)
  claim if succeeds {
    identical(result.canvas, canvas) and result.padding >= padding
  }

  claim if succeeds { result.circles.size == pieces.size }
  claim if succeeds and pieces.size > 1 and result.circles[0] is not none {
    result.unit_radius > 0.0 and result.unit_radius.is_finite()
  }

  claim if succeeds {
    every at, piece in pieces {
      if result.circles[at] is some(circle) {
        if piece.parent is some(parent) {
          result.circles[parent] is some(group)
            and is_inside(circle, group, result.padding, canvas.side())
        } else {
          fills(circle, canvas)
        }
      }
    }
  }

  claim if succeeds {
    every i, one in result.circles {
      every j, other in result.circles {
        if i != j
            and pieces[i].parent is some(parent)
            and pieces[j].parent == parent
            and one is some(a)
            and other is some(b) {
          are_spaced(a, b, result.padding, canvas.side())
        }
      }
    }
  }

  claim if succeeds {
    every at, piece in pieces {
      if piece.kind is not :open and result.circles[at] is some(circle) {
        is_sized_by(circle, piece.total, at, result.unit_radius)
      }
    }
  }

  start = pieces.first() else return Chart { canvas, circles: [], unit_radius: 0.0, padding }

  // A closed start has no gaps, so any padding fits.
  if start.kind.is_solid() {
    prove if pieces.size > 1 { pieces[1].parent == 0 }
    circle = canvas.inner_circle()
    unit_radius = circle.radius / start.total.sqrt()
    return Chart { canvas, circles: [circle], unit_radius, padding }
  }

  folded = tree_of(pieces) catch _ { bad_packing("was given pieces that don't make a tree") }
  pack(folded, canvas, padding)
}

// Returns a tree with a group for each open piece, and a leaf for each solid one.
fn tree_of(pieces: [Piece]) -> Tree fails TreeError {
  proved require pieces.size > 0, are_nested(pieces), pieces[0].kind is :open
  claim if succeeds { mirrors(result, pieces) }

  var tree = Tree.new("")
  for at, piece in pieces {
    invariant mirrors(tree, pieces[..max(at, 1)])

    parent = piece.parent else continue
    if piece.kind.is_solid() {
      tree.add_leaf(parent, "", piece.total)
    } else {
      tree.add_group(parent, "")
    }
  }

  tree
}

spec fn mirrors(tree: Tree, pieces: [Piece]) -> Bool {
  tree.nodes.size == pieces.size and every at, node in tree.nodes {
    node.parent == pieces[at].parent and match node.kind {
      :group => pieces[at].kind is :open
      :leaf(weight) => pieces[at].kind is not :open and identical(weight, pieces[at].total)
    }
  }
}

spec fn Request.is_met_by(self, overview: Overview) -> Bool {
  identical(overview.chart.canvas, @canvas)
    and overview.chart.padding >= @padding
    and overview.counts_its_leaves(@tree)
    and overview.stand_ins.size == @outline.depths.size
    and every id, slot in overview.stand_ins { (slot is none) == (@outline.depths[id] is none) }
}

// Shows a large tree as an overview, which folds away what's too small to see.

part of circles

pub type BubbleKind = foldings.BubbleKind
pub type Rest = outlines.Rest
pub type Start = outlines.Start

// How much to fold away. A member is small if its total is less than the cut-off. With a smallest
// radius, the package chooses a cut-off at which the padding fits, and a leaf of that weight would
// have at least that radius. If that would leave the start closed, it's split into at most ten
// circles instead, unless there are no levels to spare or the padding doesn't fit.
pub type Detail = cut_off(F64) | smallest_radius(F64)

// One of an overview's circles, and what it stands for.
pub data Bubble {
  kind: BubbleKind,
  // The node's id in the caller's tree. A rest circle has its group's.
  id: Id,
  // The position in `bubbles` of the group that it lies in. Only the start has none.
  parent: Size?,
  total: F64,
  // The number of positive leaves that make up the total.
  leaves: Size,
  circle: Circle,
}

pub type Overview {
  // It's infinite if the start was split.
  pub readonly cut_off: F64,
  // The start comes first, and each group before its members.
  pub readonly bubbles: List<Bubble>,
  // This has the gap and the unit radius, and zooms and labels. Its ids are positions in `bubbles`,
  // and not the tree's ids.
  pub readonly chart: Chart,
  stand_ins: List<Size?>,
}
  // The chart's circles are the bubbles', so all that's claimed of its views and labels applies.
  claim @chart.circles.size == @bubbles.size
  claim every at, bubble in @bubbles { identical(@chart.circles[at], some(bubble.circle)) }

  // The start fills the canvas, and every other bubble is inside an open one that comes before it.
  claim every at, bubble in @bubbles {
    if bubble.parent is some(parent) {
      parent < at
        and @bubbles[parent].kind is :open
        and is_inside(bubble.circle, @bubbles[parent].circle, @chart.padding, @chart.canvas.side())
    } else {
      at == 0 and fills(bubble.circle, @chart.canvas)
    }
  }

  claim every i, a in @bubbles {
    every j, b in @bubbles {
      if i != j and a.parent is some(parent) and b.parent == parent {
        are_spaced(a.circle, b.circle, @chart.padding, @chart.canvas.side())
      }
    }
  }

  // Solid bubbles of every kind share one scale.
  claim if @bubbles.size > 1 { @chart.unit_radius > 0.0 and @chart.unit_radius.is_finite() }
  claim every at, bubble in @bubbles {
    if bubble.kind is not :open {
      is_sized_by(bubble.circle, bubble.total, at, @chart.unit_radius)
    }
  }

Overview is Equal

// Returns the position of a node's own bubble, or of the solid one that hides it. Returns none for
// a node that has no weight or is outside the start.
pub fn Overview.stand_in(self, id: Id) -> Size? { try @stand_ins.get(id) }

pub type OverviewError =
  | bad_start
  | bad_levels(Int)
  | bad_cut_off(F64)
  | bad_radius(F64)
  | total_overflows

OverviewError is Shown {
  fn text(self) -> Text {
    match self {
      :bad_start => "the start has to be a group or a rest circle of this tree"
      :bad_levels(levels) => "the number of levels can't be negative, but it's {levels}"
      :bad_cut_off(weight) => "a cut-off has to be a number that isn't negative, but it's {weight}"
      :bad_radius(radius) => "a radius has to be finite and not negative, but it's {radius}"
      :total_overflows => "the weights within the start add up to more than a float can hold"
    }
  }
}

// Lays out what's within the start as `pack` would, but folds away the small members, and whatever
// is more than `levels` below the start.
pub fn pack_overview(
  tree: Tree,
  canvas: Canvas,
  padding: F64,
  detail: Detail,
  start: Start = :group(root),
  levels: Int? = none,
) -> Overview fails PackError | OverviewError {
  claim if succeeds {
    identical(result.chart.canvas, canvas) and result.chart.padding >= padding
  }

  claim if succeeds { result.counts_each_leaf_once(tree, start) }

  // A cut-off that's given is kept, and one that's chosen serves.
  claim if succeeds and detail is :cut_off(weight) { identical(result.cut_off, weight) }
  claim if succeeds and detail is :smallest_radius(radius) { result.serves(radius) }

  // With a smallest radius and a level to spare, only the padding can keep the start closed.
  claim if succeeds and detail is :smallest_radius(_) and levels != 0 {
    if result.bubbles.size > 0 and result.bubbles[0].kind is not :open {
      padding > 0.0 and not fits_split(tree, Outline.new(tree, start), canvas, padding)
    }
  }

  // Each refusal has its cause, and only padding at a given cut-off can be too crowded.
  spec is_good_canvas = 1e-30 <= canvas.width <= 1e30 and 1e-30 <= canvas.height <= 1e30
  spec is_good_padding = padding.is_finite() and padding >= 0.0
  spec is_bad_cut_off = detail is :cut_off(weight) and (weight.is_nan() or weight < 0.0)
  spec is_bad_radius =
    detail is :smallest_radius(radius) and (not radius.is_finite() or radius < 0.0)
  spec is_bad_levels = levels is some(count) and count < 0
  claim if not is_good_canvas or not is_good_padding { fails }
  claim if is_bad_cut_off or is_bad_radius or is_bad_levels { fails }
  claim if fails :bad_canvas(_) { not is_good_canvas }
  claim if fails :bad_padding(_) { not is_good_padding }
  claim if fails :bad_cut_off(_) { is_bad_cut_off }
  claim if fails :bad_radius(_) { is_bad_radius }
  claim if fails :bad_levels(_) { is_bad_levels }
  claim if fails :too_crowded(most) { detail is :cut_off(_) and most < padding and padding > 0.0 }
  claim terminates

  check_canvas_and_padding(canvas, padding)
  if detail is :cut_off(weight) and not weight >= 0.0 { fail OverviewError.bad_cut_off(weight) }
  if detail is :smallest_radius(radius) and not (radius.is_finite() and radius >= 0.0) {
    fail OverviewError.bad_radius(radius)
  }

  if levels is some(count) and count < 0 { fail OverviewError.bad_levels(count) }
  if not outlines.belongs_to(tree, start) { fail OverviewError.bad_start }

  outline = Outline.new(tree, start)
  if not outline.total().is_finite() { fail OverviewError.total_overflows }

  request = Request { tree, outline, canvas, padding, levels }
  match detail {
    :cut_off(weight) => request.lay_out(request.fold_at(weight))
    :smallest_radius(radius) => request.split_if_closed(request.search_cut_offs(radius))
  }
}

import circles { Canvas, Tree, pack_overview, root }
import ./folding_model {
  Asked, Scope, expect_overview, expect_split, nodes_within, split_tree, total_of, whole_group,
}
import ./helpers { canvas, pick_group, rest_of }
import ./samples { Sample, chain_of, flat_tree }

type Levels = Int where 0 <= it <= 4

table Padding    | gap: F64 {
  bare           | 0.0
  thin           | 2.0
  thick          | 20.0
  fits_only_few  | 150.0
  wider_than_all | 1000.0
}

// Returns some node's total, since a member that's just at the cut-off is the hardest case.
fn pick_total(tree: Tree, pick: u8) -> F64 { total_of(tree, Int(pick) % tree.nodes.size) }

test "any overview is folded by the rules" (sample: Sample, at: u8, cut: u8, levels: Levels?) {
  tree = sample.tree()
  (start, cut_off) = (pick_group(tree, at), each(1.0, 1.5) * pick_total(tree, cut))
  padding = each(0.0, 2.0)
  overview = pack_overview(tree, canvas, padding, :cut_off(cut_off), :group(start), levels)
  asked = Asked { start: whole_group(tree, start), cut_off, levels }
  expect_overview(tree, asked, padding, overview)
}

test "any rest circle can be opened, and so can one inside it" (sample: Sample, cuts: [u8; 3]) {
  tree = sample.tree()
  var overview = pack_overview(tree, canvas, 2.0, :cut_off(pick_total(tree, cuts[0])))
  for cut in cuts[1..] {
    bubble = overview.bubbles.last_where(bubble => bubble.kind is :rest(_)) else return
    rest = rest_of(bubble)
    cut_off = total_of(tree, rest.members[Int(cut) % rest.members.size])
    opened = pack_overview(tree, canvas, 2.0, :cut_off(cut_off), :rest(rest))
    start = Scope { group: bubble.id, members: rest.members }
    expect_overview(tree, Asked { start, cut_off, levels: none }, 2.0, opened)
    expect (opened.bubbles[0].total, opened.bubbles[0].leaves) == (bubble.total, bubble.leaves)
    overview = opened
  }
}

test "a chosen cut-off serves, and neither the lowest nor the next lower does" (
  sample: Sample,
  at: u8,
  radius: u8,
  padding: Padding,
  levels: Levels?,
) {
  tree = sample.tree()
  start = pick_group(tree, at)
  gap = padding.gap
  chosen = pack_overview(tree, canvas, gap, :smallest_radius(F64(radius)), :group(start), levels)
  totals = nodes_within(tree, [start]).map(id => total_of(tree, id))
  var lower = totals.filter(total => total < chosen.cut_off)
  scope = whole_group(tree, start)
  if chosen.cut_off == F64.infinity() and chosen.bubbles.size > 1 {
    expect levels != 0
    expect_split(tree, scope, gap, chosen)

    // It stands in for a cut-off that closes the start, which is one above every member's total.
    lower.retain(total => scope.members.any(id => total_of(tree, id) >= total))
  } else {
    expect chosen
      == pack_overview(tree, canvas, gap, :cut_off(chosen.cut_off), :group(start), levels)
    if chosen.bubbles.size == 1 and levels != 0 {
      expect circles.pack(split_tree(tree, scope), canvas, gap) fails :too_crowded(_)
    }
  }

  if chosen.cut_off.is_finite() {
    expect totals.has(chosen.cut_off)
    expect chosen.chart.unit_radius * chosen.cut_off.sqrt() >= F64(radius)
  }

  cut_off = each(lower.min(), lower.max()) else return
  finer = pack_overview(
    tree,
    canvas,
    gap,
    :cut_off(cut_off),
    :group(start),
    levels,
  ) catch :too_crowded(_) {
    return
  }

  expect finer.chart.unit_radius * cut_off.sqrt() < F64(radius)
}

test "with nothing folded, an overview has the plain chart's circles" (sample: Sample) {
  tree = sample.tree()
  overview = pack_overview(tree, canvas, 2.0, :cut_off(0.0))
  for id, circle in circles.pack(tree, canvas, 2.0).circles {
    expect overview.stand_in(id).map(at => overview.bubbles[at].circle) == circle
  }
}

test "an overview keeps the rules at the limits of weights and canvases" {
  weight = each(5e-324, 1.0, F64.max_value() / 16.0)
  tree = flat_tree([weight, weight, 4.0 * weight, 3.0 * weight])
  side = each(1e-30, 1e30)
  (cut_off, padding) = (each(2.0, 5.0) * weight, each(0.0, 0.01) * side)
  overview = pack_overview(tree, Canvas { width: side, height: side }, padding, :cut_off(cut_off))
  asked = Asked { start: whole_group(tree, root), cut_off, levels: none }
  expect_overview(tree, asked, padding, overview)
}

test "an overview's tree can be deeper than the stack" {
  (tree, leaf) = chain_of(100_000)
  levels = each(3, 200_000)
  overview = pack_overview(tree, canvas, 0.0, :cut_off(1.0), levels: levels)
  expect overview.stand_in(leaf) == min(levels, leaf) and overview.bubbles[0].leaves == 1
}

// Makes overviews of trees with a million leaves at a smallest radius of 3, and checks that each
// is open, counts every leaf and takes only seconds. An argument sets the padding.

import circles { Canvas, Overview, Tree, pack_overview }
import ./large { Shape, tree_of }

const canvas = Canvas { width: 900.0, height: 900.0 }
const leaves = 1_000_000

fn check(tree: Tree, overview: Overview) {
  var counts = List.filled(overview.bubbles.size, 0)
  for id, node in tree.nodes {
    if node.kind is :group { continue }
    counts[overview.stand_in(id) else panic("nothing stands for a leaf")] += 1
  }

  for at, bubble in overview.bubbles {
    if counts[at] != if bubble.kind.is_solid() { bubble.leaves } else { 0 } {
      panic("{counts[at]} leaves are in a circle that counts {bubble.leaves}")
    }
  }

  if overview.bubbles[0].kind is not :open { panic("a reader can't get past the start") }
  if overview.bubbles[0].leaves != leaves { panic("the start doesn't count every leaf") }
  if overview.chart.unit_radius * overview.cut_off.sqrt() < 3.0 { panic("the cut-off is too low") }
}

fn main() {
  padding = (Env.args().first() else "2").to_float() else panic("expected a padding")
  for shape in Shape.all {
    tree = tree_of(shape, leaves)
    start = Clock.monotonic()
    overview = pack_overview(tree, canvas, padding, :smallest_radius(3.0))
    elapsed = Clock.monotonic() - start
    Console.print("{shape.name}: {overview.bubbles.size} circles in {elapsed}")

    check(tree, overview)
    if elapsed > 1m { panic("it should take seconds") }
  }
}

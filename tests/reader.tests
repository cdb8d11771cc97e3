// Follows a reader who opens every circle that hides something.

import circles { Id, Start, Tree, pack_overview, root }
import ./helpers { canvas, ids_of }
import ./samples { Sample }

// A tenth of the canvas's shorter side leaves room for the few circles that a reader needs.
type Padding = Int where 0 <= it <= 60
type Levels = Int where 1 <= it <= 4

// Returns each leaf as often as it's shown in a circle of its own.
fn leaves_reached(tree: Tree, padding: F64, radius: F64, levels: Int?) -> List<Id> {
  var reached = List<Id>(), unopened: List<Start> = [:group(root)], opened = List<Start>()
  while unopened.pop() is some(start) {
    // Otherwise the reader is going around in circles.
    expect not opened.has(start)
    opened.push(start)

    for bubble in pack_overview(
      tree,
      canvas,
      padding,
      :smallest_radius(radius),
      start,
      levels,
    ).bubbles {
      match bubble.kind {
        :leaf => reached.push(bubble.id)
        :closed => unopened.push(:group(bubble.id))
        :rest(rest) => unopened.push(:rest(rest))
        :open => {}
      }
    }
  }

  reached
}

test "a reader who keeps opening circles reaches every positive leaf, exactly once" (
  sample: Sample,
  padding: Padding,
  radius: u8,
  levels: Levels?,
) {
  tree = sample.tree()
  positive = ids_of(tree).filter(id => tree.nodes[id].kind is :leaf(weight) and weight > 0.0)

  // The largest of these radii don't fit on the canvas at all.
  expect leaves_reached(tree, F64(padding), 2.0 * F64(radius), levels).sorted() == positive
}

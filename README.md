# circles
Packs a weighted hierarchy as nested circles, for a bubble chart. You give it a tree, a canvas and the padding that you want. It gives you each circle's center and radius, the labels that have room, and the transform that zooms to any group. It draws nothing itself, and uses no ports.

Add it to a program with `stet add PATH_TO_THIS_FOLDER viz/circles`, and then:

```stet
import viz/circles { Canvas, LabelSize, Tree, root }

fn main() {
  var tree = Tree.new("food")
  fruit = tree.add_group(root, "fruit")
  tree.add_leaf(fruit, "apples", 9.0)
  tree.add_leaf(fruit, "figs", 4.0)
  tree.add_leaf(root, "bread", 16.0)

  chart = circles.pack(tree, Canvas { width: 800.0, height: 600.0 }, padding: 4.0)
  for id, slot in chart.circles {
    circle = slot else continue
    Console.print("{tree.nodes[id].name}: {circle.x.round()}, {circle.y.round()}, radius {circle.radius.round()}")
  }

  view = chart.zoom_to(fruit) else panic("the fruit has weight")
  labels = chart.labels(view, id => {
    node = tree.nodes[id]
    if node.kind is :group { return none }
    LabelSize { width: 8.0 * F64(node.name.char_count()), height: 14.0 }
  })

  for label in labels {
    Console.print("zoomed in, {tree.nodes[label.id].name} goes at {label.x.round()}, {label.y.round()}")
  }
}
```
```text
food: 400, 300, radius 300
fruit: 270, 300, radius 166
apples: 204, 300, radius 96
figs: 368, 300, radius 64
bread: 568, 300, radius 128
zoomed in, apples goes at 281, 300
zoomed in, figs goes at 577, 300
```

demo/main.stet draws a larger chart as SVG. Build it with `stet build demo/main.stet -o tmp/demo`, and run `tmp/demo > chart.svg`, or `tmp/demo Food > food.svg` to zoom in.

## Calls
| Call | What it does |
|-|-|
| `Tree.new(name)` | Starts a tree, with a group whose id is `root`. |
| `tree.add_group(parent, name)`, `tree.add_leaf(parent, name, weight)` | Add a node and return its id, which indexes `tree.nodes` and `chart.circles`. They fail if the parent isn't a group, or the weight is negative or not finite. |
| `pack(tree, canvas, padding)` | Returns a `Chart`, whose root is centered and fills the canvas's shorter side. It fails on a side outside 1e-30 to 1e30, or padding that's negative, not finite or too large. |
| `chart.circles` | Has each node's circle, with groups before their members, so draw them in order. It has none for a leaf of weight zero, or a group with no positive leaf below it. |
| `chart.padding`, `chart.unit_radius` | Are the actual gap, and the radius of a leaf of weight 1. |
| `chart.zoom_to(id)` | Returns the `View` in which that circle fills the canvas. `View {}` is the whole chart. |
| `view.apply(circle)` | Returns where a circle appears. The view's `scale`, `shift_x` and `shift_y` are also an SVG or canvas transform. |
| `chart.labels(view, measure)`, `chart.label(id, view, size)` | Return the labels whose boxes, centered in their circles, fit inside them and on the canvas. A group's label lies over its members, so label either the leaves or one level of groups. |

## Padding and tolerance
- **The tolerance is 1e-12 of the canvas's longer side.** Siblings keep the padding between them, and children keep it from their parent's rim, to within that. A zoom magnifies it with everything else, and stops at `max_zoom`, which is 1e12 times.
- **The gap is the same at every depth,** and never less than you asked for. It's nearly always within 0.1% of that. It can be a few percent more, where slightly larger leaves would rearrange a group.
- **Padding takes room from the leaves.** If there's none left, `pack` fails with `:too_crowded(most_padding)`. At that padding the leaves are dots, so ask for well under it.
- **Only leaves' areas stand for weights.** A group is as large as its members need.

## How it works
Each group's circles are placed from largest to smallest. Each is set against the two neighbors on the outer chain that are nearest to the middle, and the smallest circle around them all becomes the group's. Scaling a chart would scale its gaps too, so `pack` packs a few times to find the scale that gives your padding.

There's no limit on a tree's size or depth. On one core, a million leaves took 1 to 2 seconds with no padding and 1 to 5 with it, and up to 15 when their weights spanned 26 orders of magnitude.

## What's proved, and what's tested
Proved, of every chart that `pack` returns:
- Every positive leaf has exactly one circle, a leaf of weight zero has none, and the group around a circle has one too.
- Every leaf's radius is `unit_radius` times the square root of its weight. So its area is proportional to its weight, to 1 part in 1e14, for weights from 1e-25 to 1e25 and a `unit_radius` from 1e-15 to 1e15. That `unit_radius` is positive and fills the canvas is only tested.
- An offered label is centered in its circle as the view shows it, and its diagonal is no longer than that circle's diameter. So no point of its box is outside, beyond rounding, for boxes up to 1e29 and circles up to 1e50. Where a view puts a circle is only tested.

It's also proved that a tree accepts exactly the nodes described above and is unchanged by a refusal, and that `pack` never refuses a valid canvas with no padding. The proofs don't rule out a panic, or show that packing ends.

Only tested, on generated trees, against plain checks of every pair:
- Siblings never overlap, children stay inside their parent, and the padding is even. Each circle is also checked for overlap with its siblings as it's placed.
- A zoom centers its circle and fills the canvas.
- Every label that has room is offered, and none is cut by the canvas's edge.

test/large.stet checks the gaps again on trees of 50,000 leaves.

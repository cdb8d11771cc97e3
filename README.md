# circles
Packs a weighted hierarchy as nested circles, for a bubble chart. You give it a tree, a canvas and the padding that you want. It gives you each circle's center and radius, the labels and titles that have room, and the transform that zooms to any group. It can also fold a large tree into an overview that a reader can open. It draws nothing itself, and uses no ports.

Add it to a program with `stet add PATH_TO_THIS_FOLDER viz/circles`, and then:

```stet
import viz/circles { Canvas, LabelSize, Tree, root }

fn main() {
  var tree = Tree.new("food")
  fruit = tree.add_group(root, "fruit")
  tree.add_leaf(fruit, "apples", 9.0)
  tree.add_leaf(fruit, "figs", 4.0)
  tree.add_leaf(root, "bread", 16.0)

  chart = circles.pack(tree, Canvas { width: 800.0, height: 600.0 }, padding: 4.0)
  for id, slot in chart.circles {
    circle = slot else continue
    Console.print("{tree.nodes[id].name}: {circle.x.round()}, {circle.y.round()}, radius {circle.radius.round()}")
  }

  view = chart.zoom_to(fruit) else panic("the fruit has weight")
  labels = chart.labels(view, id => {
    node = tree.nodes[id]
    if node.kind is :group { return none }
    LabelSize { width: 8.0 * F64(node.name.char_count()), height: 14.0 }
  })

  for label in labels {
    Console.print("zoomed in, {tree.nodes[label.id].name} goes at {label.x.round()}, {label.y.round()}")
  }

  // A group's name goes at the top of its circle, here at least 10 below the rim.
  titles = chart.titles(view, 10.0, id => {
    node = tree.nodes[id]
    if node.kind is not :group { return none }
    LabelSize { width: 8.0 * F64(node.name.char_count()), height: 14.0 }
  })

  for title in titles {
    Console.print("the title {tree.nodes[title.id].name} goes at {title.x.round()}, {title.y.round()}")
  }
}
```
```text
food: 400, 300, radius 300
fruit: 270, 300, radius 166
apples: 204, 300, radius 96
figs: 368, 300, radius 64
bread: 568, 300, radius 128
zoomed in, apples goes at 281, 300
zoomed in, figs goes at 577, 300
the title fruit goes at 400, 17
```

demo/main.stet draws a larger chart as SVG, with labels on its leaves and titles on its groups. Build it with `stet build demo/main.stet -o tmp/demo`, and run `tmp/demo > chart.svg`, or `tmp/demo Food > food.svg` to zoom in.

## Calls
| Call | What it does |
|-|-|
| `Tree.new(name)` | Starts a tree, with a group whose id is `root`. |
| `tree.add_group(parent, name)`, `tree.add_leaf(parent, name, weight)` | Add a node and return its id, which indexes `tree.nodes` and `chart.circles`. They fail if the parent isn't a group, or the weight is negative or not finite. |
| `pack(tree, canvas, padding)` | Returns a `Chart`, whose root is centered and fills the canvas's shorter side. It fails on a side outside 1e-30 to 1e30, or padding that's negative, not finite or too large. |
| `chart.circles` | Has each node's circle, with groups before their members, so draw them in order. It has none for a leaf of weight zero, or a group with no positive leaf below it. |
| `chart.padding`, `chart.unit_radius` | Are the actual gap, and the radius of a leaf of weight 1. |
| `chart.zoom_to(id)` | Returns the `View` in which that circle fills the canvas. `View {}` is the whole chart. |
| `view.apply(circle)` | Returns where a circle appears. The view's `scale`, `shift_x` and `shift_y` are also an SVG or canvas transform. |
| `chart.labels(view, measure)`, `chart.label(id, view, size)` | Return the labels whose boxes, centered in their circles, fit inside them and on the canvas. A group's label lies over its members, so give it a title if they have labels. |
| `chart.titles(view, inset, measure)`, `chart.title(id, view, size, inset)` | Return labels at the tops of their circles. They fail with `:bad_inset` if the inset is negative or not finite. |

A title is centered left to right, and goes as high as it can while it's inside its circle and at least `inset` below the top. **So a wide title sits lower than its inset,** where the circle is wide enough for it. There's none if it has no such place, or if an edge of the canvas would cut it there. Like the box, the inset is in the canvas's units and doesn't grow with a zoom. A title's `x` and `y` are the center of its box, and it may lie over members and other labels.

## Overviews
A large tree may have no room for padding, and most of its leaves are too small to see. An overview folds those away, and you open a group or a rest circle by making another overview that starts there.

```stet
import viz/circles { Canvas, Overview, Tree, root }

fn show(tree: Tree, overview: Overview) {
  Console.print("cut-off {overview.cut_off}")
  for bubble in overview.bubbles {
    name = tree.nodes[bubble.id].name
    title: Text = if bubble.kind is :rest(rest) {
      "{rest.members.size} more in {name}"
    } else {
      name
    }

    Console.print("  {title}: total {bubble.total}, radius {bubble.circle.radius.round()}")
  }
}

fn main() {
  var tree = Tree.new("home")
  tree.add_leaf(root, "film.mp4", 900_000.0)
  mail = tree.add_group(root, "mail")
  for i in 0..10_000 { tree.add_leaf(mail, "{i}.eml", 10.0) }
  todo = tree.add_leaf(root, "todo.txt", 40.0)
  tree.add_leaf(root, "notes.txt", 10.0)

  canvas = Canvas { width: 900.0, height: 900.0 }
  overview = circles.pack_overview(tree, canvas, 2.0, :smallest_radius(3.0))
  show(tree, overview)

  // Open the rest circle that hides todo.txt. To open a group, start at `:group(bubble.id)`.
  if overview.stand_in(todo) is some(at) and overview.bubbles[at].kind is :rest(rest) {
    show(tree, circles.pack_overview(tree, canvas, 2.0, :smallest_radius(3.0), start: :rest(rest)))
  }
}
```
```text
cut-off 100000
  home: total 1000050, radius 450
  2 more in home: total 50, radius 2
  film.mp4: total 900000, radius 335
  mail: total 100000, radius 112
cut-off 10
  home: total 50, radius 450
  todo.txt: total 40, radius 298
  notes.txt: total 10, radius 149
```

A node's *total* is the weight of all the leaves at or below it, and a node whose total is zero is ignored. A member is *small* if its total is less than the cut-off. Each of an overview's circles is a `Bubble`, of one of these kinds:

| Kind | What it is |
|-|-|
| `:closed` | A group whose members are all small, or that lies `levels` below the start, or that's a run by itself in a split. Nothing is drawn inside it. |
| `:open` | Any other group, or a start that's split. |
| `:rest(rest)` | The small members of an open group, if there are two or more, or a run of a split start's members. `rest.members` has their ids, in order. |
| `:leaf` | A leaf that has its own circle. |

All but `:open` are *solid*, and as large as a leaf of their total would be.

| Call | What it does |
|-|-|
| `pack_overview(tree, canvas, padding, :cut_off(weight))` | Returns an `Overview` at that cut-off, which may be infinite. It fails with `:too_crowded` if the padding doesn't fit. |
| `pack_overview(tree, canvas, padding, :smallest_radius(radius))` | Chooses the cut-off, or splits the start, and is never too crowded. |
| `start: :group(id)`, `start: :rest(rest)` | Shows only that group, or that rest circle from an earlier overview of this tree. Its circle fills the canvas. The default is the root. |
| `levels: n` | Closes the groups that lie n levels below the start. By default there's no limit. |
| `overview.bubbles` | Has the circles, with groups before their members. Each has its `kind`, its `circle`, its node's `id` (a rest circle has its group's), its `total`, its count of positive `leaves`, and its `parent`'s position in this list. It's empty if the start has no weight. |
| `overview.stand_in(id)` | Returns the position in `bubbles` of a node's own circle, or of the solid one that hides it. It's none if the node is ignored or outside the start. |
| `overview.cut_off`, `overview.chart.padding`, `overview.chart.unit_radius` | Are the cut-off, the actual gap, and the radius of a leaf of weight 1. |
| `overview.chart.zoom_to(at)`, `overview.chart.labels(view, measure)`, `overview.chart.titles(view, inset, measure)` | Zoom, label and title as for any chart. **This chart's ids are positions in `bubbles`,** and not your tree's ids, so a label's node is `overview.bubbles[label.id].id`. |

It refuses a bad canvas or padding as `pack` does. It also refuses a start that isn't a group or a rest circle of this tree, negative levels, a cut-off or a radius that's negative or not a number, an infinite radius, and a start whose total overflows.

A cut-off *serves* if the padding fits and a leaf of that weight would have at least the smallest radius, and infinity always serves. Of infinity and the totals within the start, the package takes the lowest if it serves, and otherwise one that serves where the next lower doesn't. Giving that cut-off yourself gives the same overview, unless the start was split.
- **Some circles can still be smaller than the radius,** such as a lone small member, or the rest circle above.
- **There's no lower limit, even for a circle that has to be opened,** since its area stays true. Beside a leaf of 4e9, a group of ten leaves of 400 is closed with a radius of 0.45, on 900 by 900 with padding 2 and a smallest radius of 3. So don't rely on a click inside the circle. Send a click that misses to the nearest closed group or rest circle within a few pixels, or list those beside the chart, or magnify one with `overview.chart.zoom_to(at)`. Opening takes only the bubble's `id` or its `rest`, and it then fills the canvas, however small it was.
- **Equal members fold together,** if there isn't room for them all.

If the chosen cut-off would leave the start closed, and `levels` isn't 0, the start is *split* instead. So a reader who keeps opening circles reaches every positive leaf, exactly once. At a radius of 5, the mail above opens as ten rest circles of 1,000 leaves, and each of those opens to show its leaves.
- The start is open. Its members that have weight are cut, in id order, into ten runs whose lengths differ by one at most, the longer first. With fewer than ten members, each is a run.
- A run of one is that member's own circle, closed if it's a group. A longer run is a rest circle. The circles follow the start in the runs' order, and may be smaller than your radius.
- The cut-off is reported as infinite. **A cut-off that you give never splits anything,** so an infinite one gives a closed start.
- If the padding doesn't fit those circles, the start stays closed, at the chosen cut-off. That takes a padding of over a tenth of the canvas's shorter side.

On a canvas of 900 by 900, a million leaves at a radius of 3 took 0.2 to 4 seconds with a padding of 2. With no padding, trees that also had a million groups took up to 24.

**Choosing a cut-off is slow when most of a huge tree will show,** as on a large canvas or at a small radius, since each cut-off that it tries is a whole packing. For a million log-normal leaves on 9000 by 9000, with padding 1 and radius 1, choosing took from 89 seconds to nearly two minutes, where giving that cut-off took 5 or 6 seconds. So keep `overview.cut_off`, and pass it as `:cut_off` to draw the same tree again with the same start, canvas, padding and levels. If it's infinite, ask by the radius again, since the start may have been split.

## Padding and tolerance
- **The tolerance is 1e-12 of the canvas's longer side.** Siblings keep the padding between them, children keep it from their parent's rim, and every circle is on the canvas, to within that. A zoom magnifies it with everything else, and stops at `max_zoom`, which is 1e12 times.
- **The gap is the same at every depth,** and never less than you asked for. It's nearly always within 0.1% of that. It can be well over that where slightly larger leaves would rearrange a group, and the most seen is 17% more. The leaves are then smaller than they might be, so a slightly different padding may give much larger ones.
- **Padding takes room from the leaves.** If there's none left, `pack` fails with `:too_crowded(most_padding)`. That's the padding at which the leaves are dots, so ask for well under it. It's the most that `pack` accepts, though another arrangement might have room for more. The most seen is 10% more.
- **Only leaves' areas stand for weights.** A group is as large as its members need.
- **The weights' unit doesn't matter.** Weights in exactly the same proportions give the same plain chart, to within the tolerance, apart from its `unit_radius`. But **a conversion that rounds the weights can still rearrange a chart.** Dividing cents by 100 is one, since 0.03 isn't exactly three times 0.01 as a float. So pass whole numbers if you have them.

## How it works
Each group's circles are placed from largest to smallest. Each is set against the two neighbors on the outer chain that are nearest to the middle, and the smallest circle around them all becomes the group's. Scaling a chart would scale its gaps too, so `pack` packs a few times to find the scale that gives your padding. Last, it checks the finished chart, which takes 0.1 to 0.2 seconds for a million leaves.

There's no limit on a tree's size or depth. On one core, a million leaves took 1 to 3 seconds with no padding and 1 to 7 with it, and up to 24 when their weights spanned 26 orders of magnitude.

## What's proved, and what's tested
### Checked on every call
The packing itself isn't proved to be right. `pack` checks its finished chart, and panics if the check fails, which no known input makes it do. The check is proved to miss nothing, so no chart that you get breaks these rules by more than the tolerance:
- Every two siblings are at least `chart.padding` apart, and every circle is at least that far inside its group's rim.
- Every circle is on the canvas, with a finite center and a radius that isn't negative.

It's also checked that `chart.padding` is finite, and that `unit_radius` is positive and finite if there's a positive leaf.

`pack` searches for the size of leaves that gives your padding. It's proved to return a chart only when the gap is within about 0.1% of your padding, or when leaves at most 0.1% larger would leave too little. Much larger ones may still fit. If it finds neither it panics, which no known input makes it do. A padding under 1e-50 of the root's radius counts as that much.

An overview with an open start is laid out by `pack`, so it gets the same checks. It's also checked that every bubble got a circle, and that an infinite cut-off wasn't too crowded.

### Proved
The proofs assume that Stet's library works as it says. A rule marked † holds to within rounding, as the table at the end says.

A tree accepts exactly the nodes described above, and is unchanged by a refusal.

Of `pack`:
- Every positive leaf has exactly one circle, and a leaf of weight zero has none. A group has a circle just when one of its members does.
- Every leaf's radius is `unit_radius` times the square root of its weight, so its area is proportional to its weight.†
- The root's circle is centered and fills the canvas's shorter side, and `chart.padding` is at least what you asked for.
- It refuses every bad canvas or padding, and never calls a good one bad.
- It only says `:too_crowded` if there's a positive leaf and some padding, and then names less than you asked for. That it accepts a padding that has room is only tested.
- It always ends. It can only panic at the checks above, on a position that's far out of range or not a number, or by running out of stack or memory.

Of `pack_overview`:
- Every positive leaf within the start is counted in exactly one solid circle, and no other leaf is counted. That's its own circle, or a closed group or a rest circle that it lies in.
- A solid circle's radius is `unit_radius` times the square root of its `total`, so its area is proportional to that.† That the totals are right is only tested.
- The first circle fills the canvas. Every other comes after its `parent`, which is open, and lies inside it. That the `parent` is the node's own group in your tree is only tested.
- The gap is at least what you asked for. Circles keep it from their parent's rim and from others with that parent, which rests on the check above.
- `overview.chart` has just the bubbles' circles, so what's proved of views, labels and titles holds for them.
- A cut-off that you give is the one reported. At one that it chooses, a leaf of that weight has at least your radius, or the cut-off is infinite. That it folds no more than the rules say is only tested.
- It never says `:too_crowded` of a smallest radius.
- With a smallest radius, and `levels` that isn't 0, a start that has weight is open unless there's some padding and the packing refuses it for the start's split. All of the rules above hold for a split too. How its runs are cut, and that a reader gets to every leaf in the end, are only tested.
- It refuses every bad canvas, padding, cut-off, radius or number of levels, and never calls a good one bad. It always ends.

Of views:
- `zoom_to` has a view of each node that has a circle, and of no other. The view centers that circle and makes it span the canvas's shorter side, or stops at `max_zoom` if that isn't enough.†
- `view.apply` is the transform that the view's fields describe, and `View {}` changes nothing.
- A view magnifies the distances between centers as much as it does the radii.†

Of centered labels:
- An offered label is centered in its circle as the view shows it, and its whole box is inside that circle.† No edge of the canvas cuts it.
- Every label that fits in that way is offered.

Of titles:
- An offered title is centered left to right on its circle as the view shows it, and is at least the inset below that circle's top.† No edge of the canvas cuts it.
- It's inside its circle, and can't go any higher: it's at its inset, or has its top corners on the rim.† That one is offered wherever there's room is only tested.
- An inset is refused just when it's negative or not finite.

`labels` and `titles` list just what's offered at the sizes from `measure`, once each and in the order of the ids. That's proved of a `measure` that looks sizes up in any list, so it says nothing about one that has effects.

| Rule | Holds to within | Proved for |
|-|-|-|
| Area follows weight, or total | 1 part in 1e14 | Weights or totals from 1e-25 to 1e25, and a `unit_radius` from 1e-15 to 1e15. A closed start is left out: its `unit_radius` is its radius divided by the square root of its total. |
| A zoom centers its circle | 2e-15 of the canvas's longer side, times the zoom. That's 0.2% of it at `max_zoom`. | Any circle |
| A zoomed circle spans the canvas | 1 part in 1e12 | Any circle |
| A view keeps proportions | 1e-14 of the largest center or unscaled shift, times the scale | Scales from 1 to 1e12, and centers and unscaled shifts up to 1e30 |
| A label is inside its circle | 1e-13 of the radius, plus 1e-19 of a unit | Boxes up to 1e29, and a radius up to 1e50 |
| A title keeps its inset | The rounding in adding the inset and half the box to the circle's top | Any title |
| A title is inside its circle, and as high as it can be | 1e-13 of the radius plus 1e-13 of the circle's distance from `y` = 0, as the view shows them | A radius from 1e-15 to 1e28, and a box and a `y` up to 1e28 |

### Only tested
- That a valid tree passes the check, and that `pack` accepts any padding up to the most that a refusal names.
- That the packing is tight and the padding is even: each circle is just the padding from a neighbor, and `chart.padding` is close to what you asked for.
- That weights in exactly the same proportions give the same chart.
- That the check is quick, whatever the order of a group's members.
- That equal siblings are placed in the order they were added, and that with no padding a group's only member has the group's circle.
- That a title is offered wherever it has room. Generated charts' titles are compared with a search for the highest place.
- That no name in the demo runs into another, whatever it zooms to.
- That `measure` is asked once about each node that has a circle, and about no other.
- Which of an overview's groups are closed, which members share a rest circle, which group each circle is drawn in, each circle's total, an open group's count of leaves, and which circle stands for a group. Generated overviews are compared with a plain model of those rules.
- That a chosen cut-off is a candidate, that the lowest or next lower one wouldn't have served, and that giving it yourself gives the same overview unless the start was split.
- That a start is only split where the rules say, into the runs that they give, and that a padding of a tenth of the canvas's shorter side fits a split. A generated reader opens every circle, and has to reach each positive leaf exactly once.
- That just the bad starts and the totals that overflow are refused, and that `pack_overview` doesn't panic. A rest circle's tree is recognized by a 64-bit hash.
- What the packing does when a link on the chain has no room, or none has. No known tree gets there, so the tests block the links by hand.

The tests compare every pair in generated charts, without the package's own check. test/large.stet measures the gaps in trees of 50,000 leaves, test/large_overview.stet times overviews of a million, and test/importer.sh proves and runs each example above as a program of its own.

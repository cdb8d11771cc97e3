# circles
This package lays out a bubble chart, which shows how big things are and what they belong to. You give it a tree of weighted things, the size of a canvas and the padding that you want between circles. It gives you a center and a radius for each circle, with each group's members packed inside the group's own. It can also zoom to a group, say which names have room, and fold a very large tree into an overview. It draws nothing itself, and does no input or output.

## Make a chart
Add the package to a program with `stet add PATH_TO_THIS_FOLDER viz/circles`. Build a tree out of *leaves*, which have weights, and *groups*, which hold leaves and other groups. Then call `pack`. This program prints a chart's circles, zooms in on the fruit, and asks where the names go.

```stet
import viz/circles { Canvas, LabelSize, Tree, root }

fn main() {
  var tree = Tree.new("food")
  fruit = tree.add_group(root, "fruit")
  tree.add_leaf(fruit, "apples", 9.0)
  tree.add_leaf(fruit, "figs", 4.0)
  tree.add_leaf(root, "bread", 16.0)

  chart = circles.pack(tree, Canvas { width: 800.0, height: 600.0 }, padding: 4.0)
  for id, slot in chart.circles {
    circle = slot else continue
    Console.print("{tree.nodes[id].name}: {circle.x.round()}, {circle.y.round()}, radius {circle.radius.round()}")
  }

  view = chart.zoom_to(fruit) else panic("the fruit has weight")
  labels = chart.labels(view, id => {
    node = tree.nodes[id]
    if node.kind is :group { return none }
    LabelSize { width: 8.0 * F64(node.name.char_count()), height: 14.0 }
  })

  for label in labels {
    Console.print("zoomed in, {tree.nodes[label.id].name} goes at {label.x.round()}, {label.y.round()}")
  }

  // A group's name goes at the top of its circle, here at least 10 below the rim.
  titles = chart.titles(view, 10.0, id => {
    node = tree.nodes[id]
    if node.kind is not :group { return none }
    LabelSize { width: 8.0 * F64(node.name.char_count()), height: 14.0 }
  })

  for title in titles {
    Console.print("the title {tree.nodes[title.id].name} goes at {title.x.round()}, {title.y.round()}")
  }
}
```
```text
food: 400, 300, radius 300
fruit: 270, 300, radius 166
apples: 204, 300, radius 96
figs: 368, 300, radius 64
bread: 568, 300, radius 128
zoomed in, apples goes at 281, 300
zoomed in, figs goes at 577, 300
the title fruit goes at 400, 17
```

To see a picture, build the demo with `stet build demo/main.stet -o tmp/demo`. Then `tmp/demo > chart.svg` draws a larger chart, and `tmp/demo Food > food.svg` zooms in on one of its groups.

## What you can rely on
- **It's proved** that every leaf that has weight gets exactly one circle, with an area in proportion to that weight. It's also proved that a zoom centers its circle, and that a name is only offered where it fits.
- **It's checked on every call** that the circles in a group keep their padding, and stay inside the group and on the canvas. The check is proved to miss nothing. If it failed, `pack` would panic, which no known input makes it do.
- **It's only tested** that every tree passes that check, that the packing is tight and even, and that an overview folds away the right things.

Sizes and distances hold to within rounding. The rest of this page is the reference, and [its last section](#what-is-proved-in-full) has the exact terms. NOTES.md has the finer points of behavior.

## Reference
### Trees
A *node* is a leaf or a group, and a group's *members* are the nodes directly in it. A node *has weight* if it's a leaf whose weight is above zero, or a group with such a leaf somewhere below it. There's no limit on a tree's size or depth.

| Call | What it does |
|-|-|
| `Tree.new(name)` | Starts a tree with one group, whose id is `root`. |
| `tree.add_group(parent, name)`, `tree.add_leaf(parent, name, weight)` | Add a node and return its id, which indexes `tree.nodes`. They fail if the parent isn't a group, or the weight is negative or not finite. |

### Charts
| Call | What it does |
|-|-|
| `pack(tree, canvas, padding)` | Returns a `Chart`, whose root is centered and fills the canvas's shorter side. It fails on a side outside 1e-30 to 1e30, or padding that's negative, not finite or too large. |
| `chart.circles` | Has a circle for each node that has weight, and none for any other. It's indexed by id, so groups come before their members, and you can draw them in order. |
| `chart.padding` | Is the *gap*: the distance that members really keep from each other, and from their group's rim. |
| `chart.unit_radius` | Is the radius of a leaf of weight 1. Every leaf's radius is this times the square root of its weight. A group is just as large as its members need, so its area doesn't stand for a weight. |

- **The tolerance is 1e-12 of the canvas's longer side.** Circles keep the gap, and stay on the canvas, to within that.
- **The gap is the same at every depth,** and never less than your padding. It's nearly always within 0.1% of it. It can be well over where slightly larger leaves would rearrange a group, and the most seen is 17% more. The leaves are then smaller than they might be, so a slightly different padding may give much larger ones. A positive padding under 1e-50 of the root's radius counts as that much.
- **Padding takes room from the leaves.** If there's none left, `pack` fails with `:too_crowded(most_padding)`. That's the padding at which the leaves are dots, so ask for well under it. It's the most that `pack` accepts, though another arrangement might have room for more. The most seen is 10% more.
- **The weights' unit doesn't matter.** Weights in exactly the same proportions give the same chart, to within the tolerance, apart from its `unit_radius`. But a conversion that rounds the weights can still rearrange a chart. Dividing cents by 100 is one, since 0.03 isn't exactly three times 0.01 as a float. So pass whole numbers if you have them.

A group's members are placed from largest to smallest, and equal ones in the order they were added. Each is set against the two neighbors that are nearest to the middle, on the outside of those placed so far. The smallest circle around them all becomes the group's, so with no padding a group's only member has the group's circle. Scaling a chart would scale its gaps too, so `pack` packs a few times to find the scale that gives your padding.

### Views
A `View` magnifies and shifts a chart, along with its tolerance. Its `scale`, `shift_x` and `shift_y` are also an SVG or canvas transform, and `View {}` shows the whole chart.

| Call | What it does |
|-|-|
| `chart.zoom_to(id)` | Returns the view in which that node's circle is centered and spans the canvas's shorter side, or none if it has no circle. It stops at `max_zoom`, which is 1e12 times. |
| `view.apply(circle)` | Returns where a circle appears in the view. |

### Labels and titles
A *label* is a box of text at the center of a circle, and a *title* is one at the top. A group's label lies over its members, so give it a title if they have labels. A title may still lie over members and other labels.

The package has no fonts, so you pass a function, `measure`, that returns the size of a node's box, or none to leave it out. It's asked once about each node that has a circle, and about no other. Sizes are in the canvas's units, and don't grow with a zoom. A box is only offered if it's inside its circle as the view shows it, and no edge of the canvas cuts it. Its `x` and `y` are its center.

| Call | What it does |
|-|-|
| `chart.labels(view, measure)`, `chart.label(id, view, size)` | Return the labels that fit, in id order, or one node's. |
| `chart.titles(view, inset, measure)`, `chart.title(id, view, size, inset)` | Do the same for titles. The *inset* is the least distance from the circle's top to the box, in the canvas's units at any zoom. They fail with `:bad_inset` if it's negative or not finite. |

A title is centered left to right, and goes as high as its circle and its inset allow. So a wide title sits lower than its inset, with its top corners on the rim. There's none if it has no such place, or if an edge of the canvas would cut it there.

### Overviews
A large tree may have no room for padding, and most of its leaves are too small to see. An *overview* folds those away into a few circles. A reader opens one of them, and you make another overview that starts there.

- The *start* is the group whose circle fills the canvas. Nothing outside it is shown, and nor is a node that has no weight.
- A node's *total* is the weight of all the leaves at or below it.
- A member is *small* if its total is less than a weight called the *cut-off*. You can give the cut-off, or give a *smallest radius* and let the package choose it.

Each of an overview's circles is a `Bubble`, of one of four kinds. All but `:open` are *solid*: nothing is drawn inside them, and they're as large as a leaf of their total would be.

| Kind | What it is |
|-|-|
| `:leaf` | A leaf that has its own circle. |
| `:closed` | A group whose members are hidden. Any group whose members are all small is closed. |
| `:open` | Any other group. |
| `:rest(rest)` | A *rest circle*, which the small members of an open group share if there are two or more. `rest.members` has their ids, in order. |

```stet
import viz/circles { Canvas, Overview, Tree, root }

fn show(tree: Tree, overview: Overview) {
  Console.print("cut-off {overview.cut_off}")
  for bubble in overview.bubbles {
    name = tree.nodes[bubble.id].name
    title: Text = if bubble.kind is :rest(rest) {
      "{rest.members.size} more in {name}"
    } else {
      name
    }

    Console.print("  {title}: total {bubble.total}, radius {bubble.circle.radius.round()}")
  }
}

fn main() {
  var tree = Tree.new("home")
  tree.add_leaf(root, "film.mp4", 900_000.0)
  mail = tree.add_group(root, "mail")
  for i in 0..10_000 { tree.add_leaf(mail, "{i}.eml", 10.0) }
  todo = tree.add_leaf(root, "todo.txt", 40.0)
  tree.add_leaf(root, "notes.txt", 10.0)

  canvas = Canvas { width: 900.0, height: 900.0 }
  overview = circles.pack_overview(tree, canvas, 2.0, :smallest_radius(3.0))
  show(tree, overview)

  // Open the rest circle that hides todo.txt. To open a group, start at `:group(bubble.id)`.
  if overview.stand_in(todo) is some(at) and overview.bubbles[at].kind is :rest(rest) {
    show(tree, circles.pack_overview(tree, canvas, 2.0, :smallest_radius(3.0), start: :rest(rest)))
  }
}
```
```text
cut-off 100000
  home: total 1000050, radius 450
  2 more in home: total 50, radius 2
  film.mp4: total 900000, radius 335
  mail: total 100000, radius 112
cut-off 10
  home: total 50, radius 450
  todo.txt: total 40, radius 298
  notes.txt: total 10, radius 149
```

| Call | What it does |
|-|-|
| `pack_overview(tree, canvas, padding, :cut_off(weight))` | Returns an `Overview` at that cut-off, which may be infinite. It fails with `:too_crowded` if the padding doesn't fit. |
| `pack_overview(tree, canvas, padding, :smallest_radius(radius))` | Chooses the cut-off, as below, and is never too crowded. |
| `start: :group(id)`, `start: :rest(rest)` | Starts at that group, or at that rest circle from an earlier overview of this tree. The default is the root. |
| `levels: n` | Also closes the groups that lie n levels below the start. By default there's no limit. |
| `overview.bubbles` | Has the circles, with groups before their members. Each has its `kind`, its `circle`, its node's `id` (a rest circle has its group's), its `total`, its count of `leaves` that have weight, and its `parent`'s position in this list. It's empty if the start has no weight. |
| `overview.stand_in(id)` | Returns the position in `bubbles` of a node's own circle, or of the solid one that hides it. It's none if the node has no weight or is outside the start. |
| `overview.cut_off` | Is the cut-off that was given or chosen. |
| `overview.chart` | Has the gap and the unit radius, and zooms, labels and titles as any chart does. **Its ids are positions in `bubbles`,** and not your tree's ids, so a label's node is `overview.bubbles[label.id].id`. |

`pack_overview` refuses a bad canvas or padding as `pack` does. It also refuses a start that isn't a group or a rest circle of this tree, negative levels, a cut-off or a radius that's negative or not a number, an infinite radius, and a start whose total overflows. It recognizes a rest circle's tree by a 64-bit hash.

#### How a cut-off is chosen
A cut-off *serves* if the padding fits and a leaf of that weight would have at least the smallest radius, and infinity always serves. The *candidates* are infinity and the totals within the start. The package takes the lowest if it serves, and otherwise one that serves where the next lower doesn't. So equal members fold together, if there isn't room for them all.

**Some circles can still be smaller than your radius,** such as a lone small member, or the rest circle in the example. Their areas stay true, so there's no lower limit, even for a circle that has to be opened. Beside a leaf of 4e9, a group of ten leaves of 400 is closed with a radius of 0.45, on 900 by 900 with padding 2 and a smallest radius of 3.

So don't rely on a click inside the circle. Send a click that misses to the nearest closed group or rest circle within a few pixels, or list those beside the chart, or magnify one with `overview.chart.zoom_to(at)`. Opening takes only the bubble's `id` or its `rest`, and it then fills the canvas, however small it was.

#### When the start is split
If the chosen cut-off would leave the start closed, and `levels` isn't 0, the start is *split*: it's left open, and its members are shared among at most ten solid circles. So a reader who keeps opening circles reaches every leaf that has weight, exactly once. At a radius of 5, the mail in the example opens as ten rest circles of 1,000 leaves, and each of those opens to show its leaves.
- The members that have weight are cut, in id order, into ten *runs* whose lengths differ by one at most, the longer first. With fewer than ten members, each is a run.
- A run of one is that member's own circle, closed if it's a group. A longer run is a rest circle. The circles follow the start in the runs' order, and may be smaller than your radius.
- If the padding doesn't fit those circles, the start stays closed, at the chosen cut-off. That takes a padding of over a tenth of the canvas's shorter side.
- A split reports an infinite cut-off. **A cut-off that you give never splits anything,** so an infinite one gives a closed start.

### Speed
These times are for a million leaves, on one core.

| Call | Case | Seconds |
|-|-|-|
| `pack` | With no padding | 1 to 3 |
| `pack` | With padding | 1 to 7 |
| `pack` | With weights that span 26 orders of magnitude | Up to 24 |
| `pack` | Just its check of the finished chart | 0.1 to 0.2 |
| `pack_overview` | On 900 by 900, with a smallest radius of 3 and padding 2 | 0.2 to 4 |
| `pack_overview` | The same with no padding, for trees that also had a million groups | Up to 24 |
| `pack_overview` | On 9000 by 9000, with a smallest radius of 1, padding 1 and log-normal weights | 89 to nearly 120 |
| `pack_overview` | The same, given the cut-off that it chose | 5 or 6 |

**Choosing a cut-off is slow when most of a huge tree will show,** as on a large canvas or at a small radius, since each cut-off that it tries is a whole packing. So keep `overview.cut_off`, and pass it as `:cut_off` to get the same overview again from the same tree, start, canvas, padding and levels. If it's infinite, ask by the radius again, since the start may have been split.

### What is proved, in full
#### Checked on every call
The packing itself isn't proved to be right, so the package checks these, and panics if one fails. An overview with an open start is laid out by `pack`, and gets its checks too.
- Circles keep the gap and stay on the canvas, to within the tolerance. Every center is finite, and no radius is negative. This check is proved to miss nothing.
- The gap is finite, and `unit_radius` is positive and finite if the tree has weight.
- The search for a scale came to an end. It's proved that the gap is then within about 0.1% of your padding, or else that leaves at most 0.1% larger would leave too little.
- Every bubble got a circle, and an infinite cut-off wasn't too crowded.

#### Proved
The proofs assume that Stet's library works as it says. A rule marked † holds to within rounding, as the table below says.
- **Trees** accept exactly the nodes described above, and are unchanged by a refusal.
- **Charts** have a circle for just the nodes that have weight, a root that fills the canvas, leaves whose areas follow their weights,† and a gap of at least your padding.
- **Views** do what's said above,† and magnify the distances between centers as much as they do the radii.†
- **Labels and titles** that are offered are centered as described, inside their circles† and on the canvas. Every label that fits is offered. A title keeps its inset and can't go any higher.†
- **`labels` and `titles`** list just what's offered at the sizes from `measure`, once each and in id order. That's proved of a `measure` that looks sizes up in any list, and not of one that has effects.
- **An overview,** split or not, counts each leaf that has weight and is within the start in exactly one solid circle, which it lies in, and counts no other. A solid circle's area follows its `total`.† The first circle fills the canvas, and every other comes after its `parent`, which is open. What's proved or checked of a chart's gap, views, labels and titles holds for the bubbles.
- **A cut-off** that you give is the one reported, and a chosen one serves. With a smallest radius, and `levels` that isn't 0, a start that has weight is open unless there's some padding and the packing refuses it for the split.
- **Refusals** catch every bad canvas, padding, inset, cut-off, radius or number of levels, and never call a good one bad. `:too_crowded` takes some padding, names less than you asked for, and never comes of a smallest radius, or of `pack` on a tree with no weight.
- **`pack` and `pack_overview` always end.** `pack` can only panic at the checks above, on a position that's far out of range or not a number, or by running out of stack or memory.

| Rule | Holds to within | Proved for |
|-|-|-|
| Area follows weight, or total | 1 part in 1e14 | Weights or totals from 1e-25 to 1e25, and a `unit_radius` from 1e-15 to 1e15. A closed start is left out: its `unit_radius` is its radius divided by the square root of its total. |
| A zoom centers its circle | 2e-15 of the canvas's longer side, times the zoom. That's 0.2% of it at `max_zoom`. | Any circle |
| A zoomed circle spans the canvas | 1 part in 1e12 | Any circle |
| A view keeps proportions | 1e-14 of the largest center or unscaled shift, times the scale | Scales from 1 to 1e12, and centers and unscaled shifts up to 1e30 |
| A label is inside its circle | 1e-13 of the radius, plus 1e-19 of a unit | Boxes up to 1e29, and a radius up to 1e50 |
| A title keeps its inset | The rounding in adding the inset and half the box to the circle's top | Any title |
| A title is inside its circle, and as high as it can be | 1e-13 of the radius plus 1e-13 of the circle's distance from `y` = 0, as the view shows them | A radius from 1e-15 to 1e28, and a box and a `y` up to 1e28 |

#### Only tested
- **Charts:** that a valid tree passes the checks, and quickly in any order; that any padding up to the most that a refusal names is accepted; that the packing is tight, with each circle just the gap from a neighbor; and that the gap is close to your padding. The rules on the weights' unit, equal members and an only member are also just tested.
- **A packing that finds no room** against two neighbors. No known tree gets there, so the tests block those places by hand.
- **Labels and titles:** that a title is offered wherever it has room, which nodes `measure` is asked about, and that the demo's names never run into each other.
- **Folding:** which groups are closed, which members share a rest circle, which group each circle is drawn in, the totals, an open group's count of leaves, and which circle stands for a group.
- **Choosing a cut-off:** which one is taken, and that giving it yourself gives the same overview unless the start was split.
- **Splitting:** that it happens only where the rules say, its runs, how much padding fits, and that a reader reaches each leaf exactly once.
- **`pack_overview`:** that it refuses just the bad starts and the totals that overflow, and doesn't panic.

The tests compare every pair of circles in generated charts, without the package's own check. They compare titles with a search for the highest place, and overviews with a plain model of the rules. test/large.stet measures the gaps in trees of 50,000 leaves, test/large_overview.stet times overviews of a million, and test/importer.sh proves and runs both examples on this page.

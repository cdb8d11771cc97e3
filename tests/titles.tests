import circles { Chart, Circle, Id, Label, LabelSize, TitleError, Tree, View, root }
import ./helpers { box, canvas }
import ./samples { Sample, flat_tree }

const tolerance = 1e-12 * 800.0
const usual = LabelSize { width: 60.0, height: 14.0 }

const fruit: Id = 1
const bread: Id = 4
const spare: Id = 5

fn food() -> Tree {
  var tree = Tree.new("root")
  tree.add_group(root, "fruit")
  tree.add_leaf(fruit, "apples", 4.0)
  tree.add_leaf(fruit, "figs", 1.0)
  tree.add_leaf(root, "bread", 4.0)
  tree.add_group(root, "spare")
  tree.add_leaf(spare, "nothing", 0.0)
  tree
}

// Fruit is at (280, 300) with a radius of 180, and bread is at (580, 300) with a radius of 120.
fn food_chart() -> Chart { circles.pack(food(), canvas) }

fn group_titles(view: View) -> List<Label> {
  tree = food()
  food_chart().titles(view, 10.0, id => if tree.nodes[id].kind is :group { usual } else { none })
}

fn is_at(label: Label?, x: F64, y: F64) -> Bool {
  label is some(found) and (found.x - x).abs() <= tolerance and (found.y - y).abs() <= tolerance
}

// The root's circle is exactly at (400, 300), with a radius of 300.
fn root_title(size: LabelSize, inset: F64, view: View = View {}) -> Label? {
  food_chart().title(root, view, size, inset)
}

test "each group that has a circle has a title, the inset below its top" {
  titles = group_titles(View {})
  expect titles.map(title => title.id) == [root, fruit]
  expect is_at(titles[0], 400.0, 17.0) and is_at(titles[1], 280.0, 137.0)
  expect food_chart().title(each(spare, 6, 7, 1000), View {}, usual, 10.0) is none
}

test "a title's box and inset don't grow with a zoom" {
  titles = group_titles(food_chart().zoom_to(fruit) else panic("the fruit has a circle"))
  expect titles.map(title => title.id) == [fruit]
  expect is_at(titles[0], 400.0, 17.0) and titles[0].size == usual
}

test "a leaf can have a title as well as a centered label" {
  expect is_at(food_chart().title(bread, View {}, box(40.0, 20.0), 30.0), 580.0, 220.0)
  expect is_at(food_chart().label(bread, View {}, box(40.0, 20.0)), 580.0, 300.0)
}

test "an overview's circles have titles" {
  tree = food()
  overview = circles.pack_overview(tree, canvas, 0.0, :cut_off(0.0), start: :group(fruit))
  titles = overview.chart.titles(View {}, 10.0, _ => usual)
  names = titles.map(title => tree.nodes[overview.bubbles[title.id].id].name)
  expect names == ["fruit", "apples", "figs"]
  expect is_at(titles[0], 400.0, 17.0)
  expect is_at(titles[1], 300.0, 117.0) and is_at(titles[2], 600.0, 217.0)
}

test "a closed start has a title" {
  overview = circles.pack_overview(food(), canvas, 0.0, :cut_off(0.0), levels: 0)
  titles = overview.chart.titles(View {}, 10.0, _ => usual)
  expect overview.bubbles[0].kind is :closed
  expect titles.size == 1 and is_at(titles[0], 400.0, 17.0)
}

test "a rest circle has a title" {
  overview = circles.pack_overview(flat_tree([8.0, 1.0, 1.0]), canvas, 0.0, :cut_off(2.0))
  expect overview.bubbles[1].kind is :rest(_)
  expect is_at(overview.chart.title(1, View {}, usual, 10.0), 600.0, 217.0)
}

test "a bad inset is refused, even where there would be no title" {
  inset = each(-1.0, -1e-300, F64.infinity(), -F64.infinity(), F64.nan())
  chart = circles.pack(each(food(), Tree.new("empty")), canvas)
  expect chart.title(each(root, spare, 1000), View {}, usual, inset) fails :bad_inset(_)
  expect chart.titles(View {}, inset, _ => panic("nothing is measured")) fails :bad_inset(_)
}

expect "{TitleError.bad_inset(-1.0)}" == "an inset has to be finite and not negative, but it's -1"

test "a wide title goes below its inset, until its top corners are on the rim" {
  // The circle is 360 wide at 60 below its top.
  expect is_at(root_title(box(360.0, 20.0), each(0.0, -0.0, 10.0, 60.0)), 400.0, 70.0)
  expect is_at(root_title(box(360.0, 20.0), 61.0), 400.0, 71.0)
  expect is_at(root_title(box(0.0, 20.0), 0.0), 400.0, 10.0)
}

test "a large inset takes a title past the center, until its bottom corners are on the rim" {
  expect is_at(root_title(box(360.0, 20.0), 520.0), 400.0, 530.0)
  expect root_title(box(360.0, 20.0), each(520.001, 600.0, F64.max_value())) is none
}

test "a box that only fits at the center has its title there, and a larger one has none" {
  expect is_at(root_title(box(360.0, 480.0), 10.0), 400.0, 300.0)
  expect is_at(root_title(box(600.0, 0.0), 10.0), 400.0, 300.0)
  expect root_title(box(360.001, 480.0), 0.0) is none
  expect root_title(box(360.0, 480.001), 0.0) is none
  expect root_title(each(box(601.0, 0.0), box(F64.infinity(), 0.0)), 0.0) is none
}

test "rounding doesn't deny a title to a box that just fits as a centered label" {
  width = F64(each(1..600))
  size = box(width, (600.0 * 600.0 - width * width).sqrt())
  expect (root_title(size, 0.0) is none) == (food_chart().label(root, View {}, size) is none)
}

test "a title that an edge of the canvas would cut isn't offered, or moved" {
  (x, y) = each((-370.0, 0.0), (370.0, 0.0), (0.0, -10.0), (0.0, 576.0))
  expect is_at(root_title(usual, 10.0, View { shift_x: x, shift_y: y }), 400.0 + x, 17.0 + y)
  expect root_title(usual, 10.0, View { shift_x: 1.001 * x, shift_y: 1.001 * y }) is none
}

test "a view that turns a circle inside out, or isn't finite, has no titles" {
  view = each(
    View { scale: -1.0, shift_x: 800.0, shift_y: 300.0 },
    View { scale: F64.infinity() },
    View { scale: F64.nan() },
    View { shift_y: F64.nan() },
  )

  expect food_chart().titles(view, 0.0, _ => box(0.0, 0.0)).is_empty()
}

test "the caller is asked to measure each node that has a circle, once, and no other" {
  var asked = List<Id>()
  _ = food_chart().titles(View {}, 10.0, id => {
    asked.push(id)
    usual
  })

  expect asked == [0, 1, 2, 3, 4]
}

// Searches for the highest place for a box's top edge, by looking only at its corners.
fn highest_top(circle: Circle, size: LabelSize, inset: F64) -> F64? {
  var above = circle.y - circle.radius + inset, top = max(above, circle.y - size.height / 2.0)
  if not corners_fit(circle, size, top) { return none }
  for _ in 0..100 {
    middle = (above + top) / 2.0
    if corners_fit(circle, size, middle) { top = middle } else { above = middle }
  }

  top
}

fn corners_fit(circle: Circle, size: LabelSize, top: F64) -> Bool {
  [top, top + size.height].all(y => (size.width / 2.0).hypot(y - circle.y) <= circle.radius)
}

test "titles are just where a search puts them" (sample: Sample, focus: u8, steps: u8) {
  chart = circles.pack(sample.tree(), canvas, 1.0)
  view = chart.zoom_to(Int(focus) % chart.circles.size) else View {}
  inset = 0.7 * F64(steps)
  var offered = List<Label>()
  for id, slot in chart.circles {
    circle = view.apply(slot else continue)
    size = box(7.3 * F64(1 + id % 20), 12.1)
    title = chart.title(id, view, size, inset)
    if highest_top(circle, size, inset) is some(top)
        and 0.0 <= top <= 600.0 - size.height
        and size.width / 2.0 <= circle.x <= 800.0 - size.width / 2.0 {
      found = title else panic("a title that fits was left out")
      expect found == Label { id, x: circle.x, y: found.y, size }
      expect (found.y - size.height / 2.0 - top).abs() <= tolerance * view.scale
      offered.push(found)
    } else {
      expect title is none
    }
  }

  expect chart.titles(view, inset, id => box(7.3 * F64(1 + id % 20), 12.1)) == offered
}

import circles { Circle, Id, Label, LabelSize, View, root }
import sim
import tasks
import ./helpers { box, canvas }
import ./samples { Sample, flat_tree }

// Leaf 1 has a radius of 100 and is at (600, 300). Leaf 2 has a radius of 200 and is at (300, 300).
fn pair() -> circles.Chart { circles.pack(flat_tree([1.0, 4.0]), canvas) }

test "it's the corners that have to fit, and they may touch the rim" {
  size = box(160.0, 120.0)
  expect pair().label(1, View {}, size) == Label { id: 1, x: 600.0, y: 300.0, size }
  expect pair().label(1, View {}, box(160.001, 120.0)) is none
  expect pair().label(1, View {}, box(160.0, 120.001)) is none
  expect pair().label(1, View {}, box(F64.infinity(), 0.0)) is none
}

test "zooming in makes room for a label, and drops those that leave the canvas" {
  chart = pair()
  zoomed = chart.zoom_to(1) else panic("the leaf has a circle")
  size = box(300.0, 20.0)
  expect chart.labels(View {}, _ => size).map(label => label.id) == [0, 2]
  expect chart.labels(zoomed, _ => size) == [Label { id: 1, x: 400.0, y: 300.0, size }]
}

test "a label isn't offered if an edge of the canvas would cut it" {
  (x, y) = each((-1.0, 0.0), (1.0, 0.0), (0.0, -1.0), (0.0, 1.0))
  size = box(40.0, 20.0)
  expect pair().label(root, View { shift_x: 380.0 * x, shift_y: 290.0 * y }, size) is not none
  expect pair().label(root, View { shift_x: 381.0 * x, shift_y: 291.0 * y }, size) is none
}

test "a node has no label if it has no circle, or the caller gives it none" {
  chart = circles.pack(flat_tree([1.0, 0.0]), canvas)
  labels = chart.labels(View {}, id => if id == root { none } else { box(0.0, 0.0) })
  expect labels.map(label => label.id) == [1]
  expect chart.label(each(2, 3), View {}, box(0.0, 0.0)) is none
}

test "the caller is asked to measure each node that has a circle, once, and no other" {
  var tree = flat_tree([1.0, 0.0])
  tree.add_leaf(tree.add_group(root, "weightless"), "leaf", 0.0)
  tree.add_leaf(root, "leaf", 2.0)

  var asked = List<Id>()
  _ = circles.pack(tree, canvas).labels(View {}, id => {
    asked.push(id)
    box(1.0, 1.0)
  })

  expect asked == [0, 1, 5]
}

test "a size that's negative or not a number can't be made" {
  sim.allow_panics(2)
  length = each(-1e-300, F64.nan())
  expect tasks.isolated(() => box(length, 1.0)) fails tasks.StopReport(_)
  expect tasks.isolated(() => box(1.0, length)) fails tasks.StopReport(_)
}

fn corners_fit(circle: Circle, size: LabelSize) -> Bool {
  [(-0.5, -0.5), (-0.5, 0.5), (0.5, -0.5), (0.5, 0.5)].all(((across, down)) => {
    (dx, dy) = (across * size.width, down * size.height)
    dx.hypot(dy) <= circle.radius
      and 0.0 <= circle.x + dx <= 800.0
      and 0.0 <= circle.y + dy <= 600.0
  })
}

test "a label is offered exactly where its four corners fit" (sample: Sample, focus: u8) {
  chart = circles.pack(sample.tree(), canvas, 1.0)
  view = chart.zoom_to(Int(focus) % chart.circles.size) else View {}
  var expected = List<Label>()
  for id, slot in chart.circles {
    circle = view.apply(slot else continue)
    size = box(7.3 * F64(1 + id % 20), 12.1)
    if corners_fit(circle, size) { expected.push(Label { id, x: circle.x, y: circle.y, size }) }
  }

  expect chart.labels(view, id => box(7.3 * F64(1 + id % 20), 12.1)) == expected
}

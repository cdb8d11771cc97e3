import circles { Canvas, Chart, pack }
import ./rules { circle_of, tolerance }
import ./samples { flat_tree }

const canvas = Canvas { width: 800.0, height: 600.0 }

fn expect_same_circles(chart: Chart, other: Chart) {
  expect chart.circles.size == other.circles.size
  for id, slot in chart.circles {
    expect (slot is none) == (other.circles[id] is none)
    a = slot else continue
    b = circle_of(other, id)
    expect (a.x - b.x).hypot(a.y - b.y) <= tolerance(chart)
    expect (a.radius - b.radius).abs() <= tolerance(chart)
  }
}

fn equal_leaves(weight: F64) -> Chart { pack(flat_tree(List.filled(35, weight)), canvas, 2.0) }

test "equal leaves have the same circles whatever they weigh" {
  chart = equal_leaves(each(1.0, 7.0, 10.0, 0.1))
  expect circle_of(chart, 1).radius > 39.0
  expect_same_circles(chart, equal_leaves(1.0))
}

test "the unit radius follows the unit" {
  expect (equal_leaves(1.0).unit_radius / equal_leaves(100.0).unit_radius - 10.0).abs() <= 1e-14
}

test "leaves with ties stay where they are when their weights are multiplied" {
  expect_same_circles(
    pack(flat_tree([3.0, 2.0, 1.0, 1.0, 1.0]), canvas, 4.0),
    pack(flat_tree([21.0, 14.0, 7.0, 7.0, 7.0]), canvas, 4.0),
  )
}

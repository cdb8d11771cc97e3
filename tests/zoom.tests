import circles { Canvas, Circle, View, max_zoom, root }
import ./helpers { canvas }
import ./rules { circle_of, tolerance }
import ./samples { Sample, flat_tree }

test "zooming to the root changes nothing" (sample: Sample) {
  expect circles.pack(sample.tree(), canvas, 1.0).zoom_to(root) == View {}
}

test "a zoom carries the other circles along" {
  chart = circles.pack(flat_tree([1.0, 4.0]), canvas)
  view = chart.zoom_to(1) else panic("the leaf has a circle")
  expect view == View { scale: 3.0, shift_x: -1400.0, shift_y: -600.0 }
  expect view.apply(circle_of(chart, 2)) == Circle { x: -500.0, y: 300.0, radius: 600.0 }
}

test "whatever is zoomed to is centered, and fills the shorter side" (sample: Sample) {
  (width, height) = each((800.0, 600.0), (600.0, 800.0))
  chart = circles.pack(sample.tree(), Canvas { width, height }, each(0.0, 1.0))
  for id, slot in chart.circles {
    circle = slot else continue
    view = chart.zoom_to(id) else panic("the node has a circle")
    shown = view.apply(circle)
    expect (shown.x - width / 2.0).hypot(shown.y - height / 2.0) <= view.scale * tolerance(chart)
    if circle.radius * max_zoom >= 300.0 {
      expect (shown.radius - 300.0).abs() <= tolerance(chart)
    } else {
      expect view.scale == max_zoom
    }
  }
}

test "a circle too small to place exactly is magnified as far as is useful" {
  chart = circles.pack(flat_tree([1e300, each(1e260, 5e-324)]), canvas)
  view = chart.zoom_to(2) else panic("the leaf has a circle")
  shown = view.apply(circle_of(chart, 2))
  expect view.scale == max_zoom and (shown.x - 400.0).hypot(shown.y - 300.0) < 1.0
}

test "a circle that needs up to 1e12 times magnification gets it, and no circle gets more" {
  // A leaf of weight 1 all but fills the canvas, so the others need 5e11 and 2e12 times.
  chart = circles.pack(flat_tree([1.0, 4e-24, 0.25e-24]), canvas)
  view = chart.zoom_to(2) else panic("the leaf has a circle")
  expect (view.apply(circle_of(chart, 2)).radius - 300.0).abs() <= tolerance(chart)
  expect chart.zoom_to(3)?.scale == 1e12 and max_zoom == 1e12
}

test "there's no view of a node that has no circle" {
  chart = circles.pack(flat_tree([1.0, 0.0]), canvas)
  expect chart.zoom_to(2) is none and chart.zoom_to(3) is none
}

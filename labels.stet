// Sets a label at the center of its circle.

part of circles

// The size of a label's text as it will be drawn, in the canvas's units. It doesn't grow with a
// zoom.
pub data LabelSize { width: F64, height: F64 } where width >= 0.0 and height >= 0.0

// A label that has room. Its box is centered at (x, y) on the canvas.
pub data Label { id: Id, x: F64, y: F64, size: LabelSize }

// Returns the labels that have room in this view, in the order of their ids. `measure` is asked
// about each node that has a circle, and returns none for one that shouldn't have a label.
//
// A group's label lies over its members, so `titles` suits a group whose members have labels.
pub fn Chart.labels(self, view: View, measure: fn(Id) -> LabelSize?) -> List<Label> {
  claim every label in result { @has_room(view, label) and is_within(label, @canvas) }
  claim every label in result { identical(measure(label.id), label.size) }
  claim every j in 0..result.size {
    every i in 0..j { result[i].id < result[j].id }
  }

  // No label that fits is left out.
  claim every id in 0..@circles.size {
    if @circles[id] is not none and measure(id) is some(size) and @fits(view, id, size) {
      any label in result { label.id == id }
    }
  }

  var labels = List<Label>()
  for id, circle in @circles {
    if circle is not none and measure(id) is some(size) and @label(id, view, size) is some(label) {
      labels.push(label)
    }
  }

  labels
}

// Returns a label at the center of a node's circle, if its whole box is inside that circle and on
// the canvas in this view.
pub fn Chart.label(self, id: Id, view: View, size: LabelSize) -> Label? {
  claim (result is not none) == @fits(view, id, size)
  claim if result is some(label) {
    label.id == id
      and identical(label.size, size)
      and @has_room(view, label)
      and is_within(label, @canvas)
  }

  circle = view.apply(try (try @circles.get(id)))
  label = Label { id, x: circle.x, y: circle.y, size }
  if size.fits_in(circle.radius) and @canvas.contains_label(label) { label } else { none }
}

// A centered box fits if its diagonal is no longer than the circle's diameter.
fn LabelSize.fits_in(self, radius: F64) -> Bool {
  (@width * @width + @height * @height).sqrt() <= 2.0 * radius
}

fn Canvas.contains_label(self, label: Label) -> Bool {
  (half_width, half_height) = (label.size.width / 2.0, label.size.height / 2.0)
  label.x - half_width >= 0.0
    and label.x + half_width <= @width
    and label.y - half_height >= 0.0
    and label.y + half_height <= @height
}

// The label is centered in its node's circle, and its corners are no farther out than the rim.
pub spec fn Chart.has_room(self, view: View, label: Label) -> Bool {
  label.id < @circles.size and @circles[label.id] is some(circle) and {
    shown = view.apply(circle)
    (width, height) = (label.size.width, label.size.height)
    label.x == shown.x
      and label.y == shown.y
      and (width * width + height * height).sqrt() <= 2.0 * shown.radius
  }
}

// No edge of the canvas cuts the label's box.
pub spec fn is_within(label: Label, canvas: Canvas) -> Bool {
  (left, right) = (label.x - label.size.width / 2.0, label.x + label.size.width / 2.0)
  (top, bottom) = (label.y - label.size.height / 2.0, label.y + label.size.height / 2.0)
  0.0 <= left and right <= canvas.width and 0.0 <= top and bottom <= canvas.height
}

// A box of this size, at the center of the node's circle, would be in that circle and on the
// canvas.
pub spec fn Chart.fits(self, view: View, id: Id, size: LabelSize) -> Bool {
  id < @circles.size and @circles[id] is some(circle) and {
    shown = view.apply(circle)
    label = Label { id, x: shown.x, y: shown.y, size }
    @has_room(view, label) and is_within(label, @canvas)
  }
}

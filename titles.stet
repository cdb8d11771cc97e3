// Sets a label at the top of its circle, as a title.

part of circles

pub type TitleError = bad_inset(F64)

TitleError is Shown {
  fn text(self) -> Text {
    match self {
      :bad_inset(inset) => "an inset has to be finite and not negative, but it's {inset}"
    }
  }
}

// Returns the titles that have room in this view, in the order of their ids. `measure` is asked
// about each node that has a circle, and returns none for one that shouldn't have a title.
//
// A title may lie over its group's members, and over other labels.
pub fn Chart.titles(self, view: View, inset: F64, measure: fn(Id) -> LabelSize?) -> List<Label>
    fails TitleError {
  claim fails == (not inset.is_finite() or inset < 0.0)

  // They're just the ones that `title` gives, so all that's claimed of it holds for them.
  claim if succeeds {
    every title in result {
      identical(measure(title.id), title.size)
        and identical(@title(title.id, view, title.size, inset), title)
    }
  }

  claim if succeeds {
    every id in 0..@circles.size {
      if @circles[id] is not none
          and measure(id) is some(size)
          and @title(id, view, size, inset) is not none {
        any title in result { title.id == id }
      }
    }
  }

  claim if succeeds {
    every j in 0..result.size {
      every i in 0..j { result[i].id < result[j].id }
    }
  }

  check_inset(inset)

  var titles = List<Label>()
  for id, circle in @circles {
    if circle is not none
        and measure(id) is some(size)
        and @place_title(id, view, size, inset) is some(title) {
      titles.push(title)
    }
  }

  titles
}

// Returns a label that's centered left to right on a node's circle, and as high as it can be while
// it's inside that circle and at least `inset` below its top. The inset is in the canvas's units,
// and doesn't grow with a zoom. Returns none if there's no such place, or if an edge of the canvas
// would cut the box there.
pub fn Chart.title(self, id: Id, view: View, size: LabelSize, inset: F64) -> Label?
    fails TitleError {
  claim fails == (not inset.is_finite() or inset < 0.0)
  claim if succeeds and result is some(title) {
    title.id == id
      and identical(title.size, size)
      and @keeps_inset(view, title, inset)
      and is_within(title, @canvas)
  }

  check_inset(inset)
  @place_title(id, view, size, inset)
}

fn check_inset(inset: F64) fails TitleError {
  if not (inset.is_finite() and inset >= 0.0) { fail :bad_inset(inset) }
}

fn Chart.place_title(self, id: Id, view: View, size: LabelSize, inset: F64) -> Label? {
  circle = view.apply(try (try @circles.get(id)))
  travel = try size.travel_in(circle.radius)
  y = max(circle.y - circle.radius + inset + size.height / 2.0, circle.y - travel)
  title = Label { id, x: circle.x, y, size }
  if y <= circle.y + travel and @canvas.contains_label(title) { title } else { none }
}

// Returns how far a centered box can move up or down before its corners cross the rim, or none if
// they already do.
internal fn LabelSize.travel_in(self, radius: F64) -> F64? {
  if not @fits_in(radius) { return none }

  // Subtracting the squares instead would lose half the digits of a box as wide as the circle.
  half_chord = ((radius - @width / 2.0) * (radius + @width / 2.0)).sqrt()

  // For a box that only just fits, the difference can round to below zero.
  max(half_chord - @height / 2.0, 0.0)
}

// The title is centered left to right on its node's circle, and at least the inset below its top.
pub spec fn Chart.keeps_inset(self, view: View, title: Label, inset: F64) -> Bool {
  title.id < @circles.size and @circles[title.id] is some(circle) and {
    shown = view.apply(circle)
    top = shown.y - shown.radius
    title.x == shown.x and title.y >= top + inset + title.size.height / 2.0
  }
}

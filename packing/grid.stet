// Says quickly whether a spot is free, among circles of any mix of sizes.

import ./geometry { Circle }

// One size of cell can't suit circles that differ a millionfold, so each layer holds the circles
// whose radii are within a factor of two, in cells that are sized for them.
pub type Grid { layers: List<Layer> = [], entries: List<Entry> = [] }
  // A cell leads to an entry, and each entry to an earlier one, so a search of a cell ends.
  claim every layer in @layers {
    every _, latest in layer.cells { latest < @entries.size }
  }
  claim every at, entry in @entries {
    if entry.previous_in_cell is some(previous) { previous < at }
  }

// A circle is filed under the cell of its center. `cells` has each cell's latest entry.
type Layer { largest_radius: F64, cells: Map<(Int, Int), Size> }
type Entry { circle: Circle, previous_in_cell: Size? }

pub fn Grid.new() -> Grid { Grid {} }

// Circles that are added from largest to smallest make the fewest layers.
pub fn Grid.add(edit self, circle: Circle) {
  claim never panics except [has_no_cell]

  if not (@layers.last() is some(last) and last.suits(circle.radius)) {
    @layers.push(Layer { largest_radius: circle.radius, cells: Map() })
  }

  edit layer = @layers[@layers.size - 1]
  cell = (layer.cell_of(circle.x), layer.cell_of(circle.y))
  @entries.push(Entry { circle, previous_in_cell: layer.cells.get(cell) })
  layer.cells[cell] = @entries.size - 1
}

// This is quick if the circle is no larger than those in the grid.
pub fn Grid.has_overlap(self, circle: Circle) -> Bool {
  claim terminates
  claim never panics except [has_no_cell]

  for layer in reverse @layers {
    reach = circle.radius + layer.largest_radius
    for column in layer.cell_of(circle.x - reach)..=layer.cell_of(circle.x + reach) {
      for row in layer.cell_of(circle.y - reach)..=layer.cell_of(circle.y + reach) {
        var next: Size? = layer.cells.get((column, row))
        while next is some(at) {
          invariant if next is some(entry) { entry < @entries.size }
          decreases if next is some(entry) { entry + 1 } else { 0 }

          if @entries[at].circle.overlaps(circle) { return true }
          next = @entries[at].previous_in_cell
        }
      }
    }
  }

  false
}

fn Layer.suits(self, radius: F64) -> Bool { @largest_radius / 2.0 < radius <= @largest_radius }

// At this width, a search looks at no more than two columns and two rows.
fn Layer.cell_of(self, coordinate: F64) -> Int {
  cell = (coordinate / (4.0 * @largest_radius)).floor()
  cell.to_int() else has_no_cell()
}

pub fn has_no_cell() -> never {
  panic("a circle is too small for its distance from the origin")
}

// The shape of the pastry on the counter. Each column of specks keeps its area, so one that's
// pressed thinner gets wider. Here and everywhere else, y runs up from the counter.
import shading { Vec2 }
import ./block { column_count }

const column_area: F32 = 8.75
const block_thickness: F32 = 22

// `left` is the x of the first column's outer edge.
pub type Slab { pub readonly thicknesses: List<F32>, pub readonly left: F32 }

// An even slab in the middle of the counter.
pub fn Slab.new(thickness: F32 = block_thickness) -> Slab {
  Slab {
    thicknesses: List.filled(column_count, thickness),
    left: -column_area * F32(column_count) / thickness / 2,
  }
}

// The shape that this one is patted into, once it has been folded into a stack of panels.
pub fn Slab.stacked(self, panels: Int) -> Slab {
  Slab(min(@mean_thickness() * F32(panels), block_thickness))
}

pub fn Slab.width(self, column: Int) -> F32 { column_area / @thicknesses[column] }

// The x of each column's left edge, and then that of the last one's right edge.
pub fn Slab.edges(self) -> List<F32> {
  var edges: List<F32> = [@left]
  for column in 0..column_count { edges.push(edges[column] + @width(column)) }
  edges
}

pub fn Slab.right(self) -> F32 { @edges()[column_count] }

pub fn Slab.length(self) -> F32 { @right() - @left }

pub fn Slab.mean_thickness(self) -> F32 { column_area * F32(column_count) / @length() }

// The column at x. Past either end, it's the one at that end.
pub fn Slab.column_at(self, x: F32) -> Int {
  (@edges().partition_point(edge => edge <= x) - 1).clamp(0, column_count - 1)
}

// Squeezes each column until it fits under a round pin, and returns how much that stretched it,
// where 0.1 is by a tenth.
pub fn Slab.press(edit self, center: Vec2, radius: F32) -> List<F32> {
  (before, held) = (@edges(), @column_at(center.x))
  var stretches = List.filled(column_count, F32(0))
  for column in 0..column_count {
    across = (before[column] + before[column + 1]) / 2 - center.x
    if across.abs() >= radius { continue }
    room = center.y - (radius * radius - across * across).sqrt()
    if room >= @thicknesses[column] { continue }
    stretches[column] = @thicknesses[column] / room - 1
    @thicknesses[column] = room
  }

  // The pin holds down the column under it, and the rest slide away to either side.
  @left += before[held] - @edges()[held]
  stretches
}

// Slides the slab this share of the way back to the middle of the counter.
pub fn Slab.recenter(edit self, share: F32) { @left -= (@left + @right()) / 2 * share }

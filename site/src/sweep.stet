// One whole stroke of the pin, for someone who presses a button in place of dragging.
import shading { vec2 }
import ./pin { Hand, Pin }
import ./slab { Slab }

// `heading` is 1 for a stroke to the right, and -1 for one to the left.
pub type Sweep { heading: F32, is_pressing: Bool = false }

// It starts from whichever end is nearer to the pin.
pub fn Sweep.new(from: Pin) -> Sweep {
  Sweep { heading: if from.center.x < 0 { 1 } else { -1 } }
}

// What the hand should do next, or none once the stroke is over.
pub fn Sweep.guide(edit self, held: Pin, slab: Slab) -> Hand? {
  (start, finish) = if @heading > 0 { (slab.left, slab.right()) } else { (slab.right(), slab.left) }
  x = held.center.x
  if (start - x) * @heading > 4 { @is_pressing = true }
  if not @is_pressing { return Hand { at: vec2(start - @heading * pin.radius, 0) } }
  if (x - finish) * @heading > pin.radius { return none }
  Hand { at: vec2(x + @heading * 4.5, 0), is_pressing: true }
}

// The honeycomb. The steam from neighboring bits of sheet runs together into pockets, so a pocket
// is only as large as the sheets around it were sound.
import math { pi }
import random
import shading { Vec2, sqrt, vec2 }

// A pocket is this many times as long as it's high.
pub const oblong: F32 = 1.9

// The holes of a close crumb are about this far apart, however much steam there is.
const close_room: F32 = 1

// The steam from one band in one column. `along` is the way that its sheet runs, and `gap` is how
// far it pushes the dough apart.
pub data Bubble { at: Vec2, along: Vec2, gap: F32, area: F32, is_scrap: Bool = false }

// No other pocket starts within `room` of this one.
pub data Pocket { at: Vec2, along: Vec2, room: F32, area: F32 = 0 }

pub fn Pocket.half_height(self) -> F32 { sqrt(@area / oblong / pi) }

// The steam from scraps keeps to small holes of its own, and never swells a sheet's pocket.
pub fn gather(bubbles: [Bubble]) -> List<Pocket> {
  claim result.is_empty() == bubbles.is_empty()
  claim every pocket in result {
    any bubble in bubbles { identical(pocket.at, bubble.at) }
  }

  run_together(bubbles.filter(bubble => not bubble.is_scrap))
    + run_together(bubbles.filter(bubble => bubble.is_scrap))
}

fn run_together(take bubbles: List<Bubble>) -> List<Pocket> {
  claim result.is_empty() == (old bubbles).is_empty()
  claim every pocket in result {
    any bubble in old bubbles { identical(pocket.at, bubble.at) }
  }

  var rng = random.new(bubbles.size), pockets = List<Pocket>()
  rng.shuffle(edit bubbles)
  for bubble in bubbles {
    if pockets.any(pocket => pocket.remoteness(bubble.at) < 1) { continue }
    usual = if bubble.is_scrap { close_room } else { 0.9 + sqrt(bubble.gap) * 1.2 }
    room = usual * (0.75 + F32(rng.float()).powi(2) * 0.9)
    pockets.push(Pocket { at: bubble.at, along: bubble.along, room })
  }

  for bubble in bubbles { pockets[nearest(pockets, bubble.at)].area += bubble.area }
  pockets
}

// This is less than 1 for a place that's within the pocket's room.
fn Pocket.remoteness(self, place: Vec2) -> F32 {
  (x, y) = (place.x - @at.x, place.y - @at.y)
  (lengthwise, crosswise) = ((x * @along.x + y * @along.y) / oblong, y * @along.x - x * @along.y)
  (lengthwise * lengthwise + crosswise * crosswise) / (@room * @room)
}

fn nearest(pockets: [Pocket], place: Vec2) -> Int {
  var best = 0, least = pockets[0].remoteness(place)
  for at, pocket in pockets {
    remoteness = pocket.remoteness(place)
    if remoteness < least { (best, least) = (at, remoteness) }
  }

  best
}

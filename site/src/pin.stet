// The rolling pin, seen from its end, and how it follows the hand that holds it.
import shading { Vec2, clamp, mix, sign, vec2 }
import ./slab { Slab }

pub const radius: F32 = 11

// The pin never gets closer to the counter than this, as if it had rings on its ends.
pub const least_gap: F32 = 9

// One stroke leaves the slab this much of its thickness.
const stroke_share: F32 = 0.68

// These are in units a second.
const rolling_speed: F32 = 130
const sinking_speed: F32 = 45

pub data Hand { at: Vec2, is_pressing: Bool = false }

// `gap` is the thickness that this stroke rolls to, and `heading` is -1 for left, 1 for right, or 0
// before it has moved.
data Stroke { gap: F32, heading: F32 }

// `spin` is the angle that it has rolled through.
pub type Pin { pub readonly center: Vec2, pub readonly spin: F32 = 0, stroke: Stroke? = none }

pub fn Pin.new(x: F32) -> Pin { Pin { center: vec2(x, radius) } }

pub fn Pin.is_pressing(self) -> Bool { @stroke is not none }

pub fn Pin.end_stroke(edit self) { @stroke = none }

pub fn Pin.follow(edit self, hand: Hand, slab: Slab, seconds: F32) {
  goal = clamp(hand.at.x, slab.left - radius * 1.2, slab.right() + radius * 1.2)
  heading = @roll_toward(goal, seconds)
  if hand.is_pressing { @bear_down(slab, heading, seconds) } else { @ride_on(slab, seconds) }
}

// Rolls the pin clear of a pastry that reaches this far to each side.
pub fn Pin.set_aside(edit self, slab: Slab, reach: F32, seconds: F32) {
  clear = reach + radius * 1.2
  _ = @roll_toward(if @center.x < 0 { -clear } else { clear }, seconds)
  @ride_on(slab, seconds)
}

// Returns the way that it moved.
fn Pin.roll_toward(edit self, goal: F32, seconds: F32) -> F32 {
  move = clamp((goal - @center.x) * 14, -rolling_speed, rolling_speed) * seconds
  @center.x += move
  @spin += move / radius
  sign(move)
}

fn Pin.ride_on(edit self, slab: Slab, seconds: F32) {
  @end_stroke()
  @center.y = mix(@center.y, resting_height(slab, @center.x), min(seconds * 16, 1))
}

// A new stroke begins each time that the pin is pressed down or turns back.
fn Pin.bear_down(edit self, slab: Slab, heading: F32, seconds: F32) {
  fresh = Stroke { gap: max(slab.mean_thickness() * stroke_share, least_gap), heading }
  var stroke = @stroke else fresh
  if stroke.heading * heading < 0 { stroke = fresh }
  if heading != 0 { stroke.heading = heading }
  @stroke = stroke
  @center.y = max(@center.y - sinking_speed * seconds, stroke.gap + radius)
}

// The height of the pin's center when it lies on the slab, or on the counter beside it.
fn resting_height(slab: Slab, x: F32) -> F32 {
  edges = slab.edges()
  var height = radius
  for column, thickness in slab.thicknesses {
    across = edges[column] - x
    if across.abs() < radius {
      height = max(height, thickness + (radius * radius - across * across).sqrt())
    }
  }

  height
}

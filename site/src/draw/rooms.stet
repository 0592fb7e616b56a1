// What's behind the pastry and under it. The picture is 100 units high here, whatever the camera
// does, so the walls seem farther away than the pastry.
import shading { Rgb, Vec2, smoothstep, vec2 }
import ./counter
import ./fridge
import ./oven

pub const height: F32 = 100

// The rooms stand in a row, with the counter's in the middle, and each is `width` wide.
pub fn color_at(at: Vec2, width: F32, time: F32) -> Rgb {
  doorway = smoothstep(0, 3, (at.x.abs() - width / 2).abs()) * 0.4 + 0.6
  if at.x < -width / 2 { return fridge.color_at(at + vec2(width, 0), time) * doorway }
  if at.x > width / 2 { return oven.color_at(at - vec2(width, 0), time) * doorway }
  counter.color_at(at, time) * doorway
}

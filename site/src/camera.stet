// The part of the kitchen that's in view. It draws back as the pastry grows.
import shading { Camera2d, Vec2, mix, vec2 }
import ./outline { Rib }

// The counter's top is always this far down the picture.
pub const horizon: F32 = 0.78

// The chart is this high, and its base is this far below the counter's top. Both are shares of the
// picture's height. draw/marks.stet draws the bars by them, and app.stet passes them to style.css.
pub const chart_height: F32 = 0.09
pub const chart_drop: F32 = 0.15

// `size` is the width, and the height above the counter, that have to fit in the picture. `aspect`
// is the picture's width over its height. `slide` is how many rooms to the right the pastry has
// been carried.
pub type Camera { size: Vec2 = vec2(105, 56), pub aspect: F32 = 1.9, pub readonly slide: F32 = 0 }

pub fn Camera.new() -> Camera { Camera {} }

pub fn Camera.follow(edit self, ribs: [Rib], seconds: F32) {
  var wanted = vec2(84, 56)
  for rib in ribs {
    wanted = wanted.max(vec2(rib.head.x.abs() * 2 + 48, rib.head.y + 16))
  }

  @size = @size.mix(wanted, min(seconds * 2.5, 1))
}

pub fn Camera.slide_to(edit self, room: F32, seconds: F32) {
  @slide = mix(@slide, room, min(seconds * 7, 1))
}

pub fn Camera.view(self) -> Camera2d { view_of(max(@size.x / @aspect, @size.y / horizon), @aspect) }

// A view that's this high. Its own height is negative, because y runs up.
pub fn view_of(height: F32, aspect: F32) -> Camera2d {
  Camera2d { top_left: vec2(-aspect / 2, horizon) * height, size: vec2(aspect, -1) * height }
}

// The place that's seen at `uv`, which runs from (0, 0) to (1, 1) across the picture.
pub fn Camera.place_at(self, uv: Vec2) -> Vec2 { @view().top_left + uv * @view().size }

// How far across the picture a place is seen, from 0 to 1.
pub fn Camera.across(self, place: Vec2) -> F32 { 0.5 + place.x / @view().size.x }

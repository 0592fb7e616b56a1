// The kitchen, and what's going on in it. It's all plain values, which the files in draw/ show.
import shading { Vec2, vec2 }
import ./camera { Camera }
import ./outline { Rib }
import ./pastry { Pastry }
import ./pin { Hand, Pin }

pub type World {
  pub readonly pastry: Pastry,
  pub readonly pin: Pin,
  pub readonly camera: Camera,
  pub readonly time: F64 = 0,
  hand: Hand,
}

pub fn World.new() -> World {
  World { pastry: Pastry(1), pin: Pin(-40), camera: Camera(), hand: Hand { at: vec2(-40, 0) } }
}

pub fn World.resize(edit self, aspect: F32) { @camera.aspect = aspect }

// `uv` runs from (0, 0) to (1, 1) across the picture.
pub fn World.point(edit self, uv: Vec2, is_pressing: Bool) {
  @hand = Hand { at: @camera.place_at(uv), is_pressing }
}

pub fn World.step(edit self, seconds: F32) {
  @time += seconds
  @work(seconds)
  @camera.follow(@ribs(), seconds)
}

fn World.work(edit self, seconds: F32) {
  @pin.follow(@hand, @pastry.slab, seconds)
  if @pin.is_pressing() { _ = @pastry.press(@pin.center, pin.radius) }
  @pastry.recenter(seconds * 1.5)
  @pastry.rest(:kitchen, seconds)
}

pub fn World.ribs(self) -> List<Rib> { outline.of_slab(@pastry.slab) }

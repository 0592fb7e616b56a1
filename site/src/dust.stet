// Flour that the pin and the folds throw up, and steam from the oven. It's only for show, and none
// of it comes out of the pastry's specks.
import random { Rng }
import shading { Vec2, vec2 }

// `fall` is how hard it's pulled down.
pub table Stuff | seconds: F32 | fall: F32 | widest: F32 {
  flour         | 1.5          | 16        | 2.6
  steam         | 2.6          | -14       | 6
}

// `age` runs from 0 to 1.
pub data Mote { stuff: Stuff, at: Vec2, velocity: Vec2, radius: F32, age: F32 = 0 }

pub type Dust { pub readonly motes: List<Mote> = [], rng: Rng }

pub fn Dust.new() -> Dust { Dust { rng: random.new(1) } }

// Throws up this many motes, on average.
pub fn Dust.throw(edit self, stuff: Stuff, at: Vec2, count: F32) {
  for _ in 0..(count + @chance()).floor().to_int_clamped(0, 20) {
    velocity = vec2(@chance() * 36 - 18, @chance() * 24)

    // Most flour is fine grains, with a few clouds among them.
    size = if stuff == :flour { 0.05 + @chance().powi(7) } else { 0.5 + @chance() / 2 }
    @motes.push(Mote { stuff, at, velocity, radius: size * stuff.widest })
  }
}

fn Dust.chance(edit self) -> F32 { F32(@rng.float()) }

pub fn Dust.step(edit self, seconds: F32) {
  for edit mote in @motes {
    mote.velocity -= (mote.velocity * 2.2 + vec2(0, mote.stuff.fall)) * seconds
    mote.at += mote.velocity * seconds
    mote.age += seconds / mote.stuff.seconds
  }

  @motes.retain(mote => mote.age < 1 and mote.at.y > 0)
}

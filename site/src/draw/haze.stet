// Soft things: the shadows on the wall, and the flour and steam in the air.
import gpu
import graphics { RenderPass }
import shading { Quad, Vec2, black, rgb, smoothstep, vec2 }
import ../dust { Mote }
import ../outline { Rib }

// The light comes from the upper left, so a shadow falls this far from what casts it.
const shadow_offset = vec2(2.5, -1)
const shadow_blur: F32 = 3

data Blot { at: Vec2, radius: F32, darkness: F32 }

pub fn draw_round_shadow(edit pass: RenderPass, at: Vec2, radius: F32) {
  draw_blots(edit pass, [Blot { at, radius, darkness: 0.45 }])
}

// The pastry's shadow is a row of faint round ones, which is enough once they're blurred.
pub fn draw_pastry_shadow(edit pass: RenderPass, ribs: [Rib]) {
  var blots = List<Blot>()
  (first, last) = (ribs[0].foot, ribs[ribs.size - 1].foot)
  for edge in 4..ribs.size - 1 by 4 {
    at = ribs[edge].at(0.5)
    radius = (ribs[edge].head - at).length()
    if min((at - first).length(), (at - last).length()) < radius * 0.7 { continue }
    spacing = (at - ribs[edge - 4].at(0.5)).length()
    blots.push(Blot { at, radius, darkness: min(0.35 * spacing / (radius + 1), 0.4) })
  }

  draw_blots(edit pass, blots)
}

fn draw_blots(edit pass: RenderPass, blots: [Blot]) {
  pass.draw_quads(
    gpu.Buffer.of(blots),
    :alpha,
    blot => Quad.square(blot.at + shadow_offset, blot.radius + shadow_blur),
    (pixel, blot) => {
      if pixel.position_2d().y < 0 { return none }
      outside = (pixel.position_2d() - blot.at - shadow_offset).length() - blot.radius
      black.with_alpha(smoothstep(shadow_blur, -shadow_blur, outside) * blot.darkness)
    },
  )
}

// The larger a mote is, the fainter.
pub fn draw_motes(edit pass: RenderPass, motes: [Mote]) {
  pass.draw_quads(
    gpu.Buffer.of(motes),
    :alpha,
    mote => Quad.square(mote.at, mote.radius * (1 + mote.age)),
    (pixel, mote) => {
      fade = smoothstep(0, 0.1, mote.age) * (1 - mote.age) / (0.6 + mote.radius * 5)
      rgb(1, 0.96, 0.88).with_alpha(smoothstep(0.5, 0.05, (pixel.uv - 0.5).length()) * fade)
    },
  )
}

// A magnifying glass in the top right corner, which shows the specks around the probe.
import gpu
import graphics { Frame, RenderPass, Texture }
import shading { Camera2d, Quad, Vec2, rgb, smoothstep, vec2 }
import ../block { column_count }
import ./grains { Span }
import ./section { Section }
import ./shapes { coverage }

// The radius of the patch of pastry that it shows.
pub const field: F32 = 1.6

// Even where they crowd together at the ends, no more columns than this fit in that radius.
const columns_in_field = 10

// These are shares of the picture's shorter side.
const radius: F32 = 0.17
const margin: F32 = 0.035

pub fn magnify(edit frame: Frame, cut: Section, column: Int, place: Vec2) -> Texture {
  side = (min(frame.width, frame.height) * 2 / 3).clamp(1, 1024)
  first = max(column - columns_in_field, 0)
  span = Span { first, count: min(column + columns_in_field, column_count) - first }
  frame.render_to_texture(side, side, rgb(0.04, 0.12, 0.16).opaque(), (edit pass) => {
    pass.camera = Camera2d { top_left: place + vec2(-field, field), size: vec2(2, -2) * field }
    cut.draw(edit pass)
    pass.fill_with_alpha(:multiply, _ => rgb(0.3, 0.2, 0.13).opaque())
    grains.draw_bonds(edit pass, cut, span)
    grains.draw_beads(edit pass, cut, span)
  })
}

// `size` is the whole picture's, in pixels.
pub fn draw(edit pass: RenderPass, close_up: Texture, size: Vec2) {
  unit = min(size.x, size.y)
  inset = (radius + margin) * unit
  blur = 1 / (radius * unit)
  pass.camera = Camera2d { top_left: vec2(0, 0), size }
  pass.draw_quads(
    gpu.Buffer.of([vec2(size.x - inset, inset)]),
    :alpha,
    center => Quad.square(center, inset),
    (pixel, center) => {
      at = (pixel.position_2d() - center) / (radius * unit)
      out = at.length()
      bulged = at * (0.9 + 0.1 * out.powi(4))
      glass = close_up.sample(bulged / 2 + 0.5).rgb() * (1 - 0.5 * smoothstep(0.75, 1, out))
      brass = rgb(0.42, 0.24, 0.06) * (1.1 - 0.7 * at.dot(vec2(0.6, 0.8)))
        * (1.3 - (out - 0.97).abs() * 20)
      lens = brass.mix(glass, coverage(out - 0.94, blur))
      shadow = smoothstep(1.14, 0.95, (at - vec2(0.02, 0.05)).length()) * 0.6
      rgb(0, 0, 0).with_alpha(shadow).mix(lens.opaque(), coverage(out - 1, blur))
    },
  )
}

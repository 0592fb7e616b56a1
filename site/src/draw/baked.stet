// A loaf's cut face and its crust.
import gpu
import graphics { Extent, Frame, RenderPass, Texture }
import shading {
  Camera2d, Quad, Rgb, Rgba, Vec2, exp, noise, rgb, rgba, saturate, sin, smoothstep, transparent,
  vec2,
}
import ../baking { Doneness }
import ../block { column_count }
import ../crumb { Pocket, oblong }
import ../loaf { Loaf }
import ../outline { Rib }
import ./crust

// Pockets are drawn this much larger than they are, since those that meet flatten each other.
const swelling: F32 = 1.75

// A pocket's pressure falls by a factor of e this many times between its middle and its edge, and
// is drawn out to `felt_reach` times as far as that.
const steepness: F32 = 8
const felt_reach: F32 = 1.7

// A loaf, ready for the GPU. `pressures` covers a box of this `size` around the risen loaf.
pub type Baked { risen_ribs: gpu.Buffer<Rib>, pressures: Texture, size: Vec2, doneness: Doneness }

// Each pocket presses on the crumb around it. A pixel of the texture has the sum of the pressures,
// the sum of their squares, and the way from the pockets' middles.
pub fn Baked.new(edit frame: Frame, loaf: Loaf, doneness: Doneness, width: Extent) -> Baked {
  size = loaf.size()
  scale = swelling * felt_reach * doneness.risen
  pressures = frame.render_to_texture(width, max(width / 2, 1), transparent, (edit pass) => {
    pass.camera = Camera2d { top_left: vec2(-size.x / 2, 0), size }
    pass.draw_quads(
      gpu.Buffer.of(loaf.pockets),
      :sum,
      pocket => quad_of(pocket, scale),
      (pixel, pocket) => {
        force = pressure_at((pixel.uv * 2 - 1).length() * felt_reach)
        outward = (pixel.position_2d() - pocket.at) / vec2(oblong, 1) / pocket.half_height() * force
        rgba(force, force * force, outward.x, outward.y)
      },
    )
  })

  Baked { risen_ribs: gpu.Buffer.of(loaf.ribs), pressures, size, doneness }
}

fn quad_of(pocket: Pocket, scale: F32) -> Quad {
  reach = pocket.along * (pocket.half_height() * scale)
  Quad { center: pocket.at, across: reach * oblong, down: reach.perpendicular() }
}

// `distance` is 1 at the pocket's edge. The 0.6 keeps the squares within a 16-bit float.
fn pressure_at(distance: F32) -> F32 { exp(steepness * (0.6 - distance)) }

// `ribs` are where the loaf is now, which is lower while it's still rising.
pub fn Baked.draw(self, edit pass: RenderPass, ribs: [Rib]) {
  (camera, now) = (pass.camera, gpu.Buffer.of(ribs))
  pass.draw(
    :triangle_strip,
    2 * (column_count + 1),
    1,
    :alpha,
    (corner, _) => {
      (edge, height) = (corner / 2, F32(corner % 2))
      (camera.project(now.items()[edge].at(height)), @risen_ribs.items()[edge].at(height))
    },
    (_, place, _) => @crumb_at(place),
  )
  crust.draw(edit pass, ribs, @doneness)
}

// The crumb is hollow where one pocket outweighs all the rest, and the dough itself. Where two are
// evenly matched, that leaves a thin wall.
fn Baked.crumb_at(self, place: Vec2) -> Rgba {
  ragged = place + (vec2(noise(place * 0.45), noise(place * 0.45 + 31)) - 0.5) * vec2(1.1, 0.7)
  sums = @pressures.sample(ragged / @size + vec2(0.5, 0))
  total = sums.r + pressure_at(1)
  dominance = sums.g / (total * total)
  outward = sums.ba() / total

  pores = noise(place * vec2(1.6, 3.4)) * 0.6 + noise(place * 6) * 0.4
  wall =
    rgb(0.7, 0.46, 0.17).mix(rgb(0.93, 0.76, 0.44), smoothstep(0.1, 0.45, pores + dominance * 0.5))
  hollowness = smoothstep(0.52, 0.6, dominance)
  wall.mix(hollow_color(place, outward, dominance), hollowness)
    .with_alpha(max(@doneness.melted, hollowness))
}

// The light comes from the upper left, so a pocket is dark under its roof and glows on its floor.
fn hollow_color(place: Vec2, outward: Vec2, dominance: F32) -> Rgb {
  wrinkles = noise(place * vec2(0.7, 1.8) + outward * 2)
  light = saturate(0.3 + outward.dot(vec2(0.22, -0.42)) + wrinkles * 0.25 + (1 - dominance) * 0.35)
  rgb(0.17, 0.045, 0.006).mix(rgb(0.85, 0.45, 0.09), light * light.sqrt())
}

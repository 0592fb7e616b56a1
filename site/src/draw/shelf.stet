// A shelf on the kitchen wall, where the last few loaves stand to be compared.
import gpu
import graphics { Frame, RenderPass }
import shading { Camera2d, Quad, noise, rgb, smoothstep, vec2 }
import ../baking { Doneness }
import ../loaf { Loaf }
import ../shelf { shelf_places }
import ./baked { Baked }

// These are in the units of rooms.stet.
const thickness: F32 = 1.5
const shadow_depth: F32 = 5

pub fn prepare(edit frame: Frame, loaves: [Loaf]) -> List<Baked> {
  var cuts = List<Baked>()
  for loaf in loaves { cuts.push(Baked(edit frame, loaf, Doneness {}, 320)) }
  cuts
}

// `left` is the wall's left edge.
pub fn draw(edit pass: RenderPass, loaves: [Loaf], cuts: [Baked], left: F32) {
  wall = pass.camera
  place_width = min(wall.size.x / 4, 20)

  // On a narrow wall it hangs lower, to clear the loupe.
  height: F32 = if wall.size.x < 110 { 27 } else { 46 }
  draw_board(edit pass, left, height, place_width * (F32(shelf_places) + 0.3))
  for place, loaf in loaves {
    scale = place_width / max(loaf.size().x + 6, 92)
    stand = vec2(left + place_width * (F32(place) + 0.65), height)
    pass.camera = Camera2d { top_left: (wall.top_left - stand) / scale, size: wall.size / scale }
    cuts[place].draw(edit pass, loaf.ribs)
  }
}

fn draw_board(edit pass: RenderPass, left: F32, height: F32, length: F32) {
  board = Quad.rectangle(
    vec2(left + length / 2, height - shadow_depth / 2),
    vec2(length, shadow_depth),
    0,
  )
  pass.draw_quads(
    gpu.Buffer.of([board]),
    :alpha,
    quad => quad,
    (pixel, _) => {
      at = pixel.position_2d()
      depth = height - at.y
      if depth > thickness {
        fade = smoothstep(shadow_depth, 0, depth) * smoothstep(0, 3, left + length - at.x)
        return rgb(0, 0, 0).with_alpha(fade * 0.6)
      }

      (rgb(0.2, 0.085, 0.03) * (1 - depth * 0.35 + 0.4 * noise(at * vec2(0.12, 3)))).opaque()
    },
  )
}

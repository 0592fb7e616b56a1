// The flaky crust, which is a ribbon that runs all the way round a loaf.
import gpu
import graphics { RenderPass }
import shading { Rgba, Vec2, noise, rgb, sin, smoothstep, vec2 }
import ../baking { Doneness }
import ../outline { Rib }

// The ribbon reaches this far outside the loaf, and inside it.
const outer: F32 = 0.9
const inner: F32 = 2.6

data Point { at: Vec2, outward: Vec2 }

pub fn draw(edit pass: RenderPass, ribs: [Rib], doneness: Doneness) {
  (camera, points) = (pass.camera, gpu.Buffer.of(rim_of(ribs)))
  pass.draw(
    :triangle_strip,
    2 * points.size,
    1,
    :alpha,
    (corner, _) => {
      point = points.items()[corner / 2]
      depth = if corner % 2 == 0 { -outer } else { inner }
      (camera.project(point.at - point.outward * depth), (point, depth))
    },
    (_, (point, depth), _) => color_at(point, depth, doneness),
  )
}

// The way round, clockwise from the left tip and back to it.
fn rim_of(ribs: [Rib]) -> List<Point> {
  corners = ribs.map(rib => rib.head) + ribs[1..ribs.size - 1].map(rib => rib.foot).reversed()
  List.filled_by(corners.size + 1, at => {
    forward = corners[(at + 2) % corners.size] - corners[(at - 2).floor_mod(corners.size)]
    Point {
      at: corners[at % corners.size],
      outward: vec2(-forward.y, forward.x).normalize_or_zero(),
    }
  })
}

fn color_at(point: Point, depth: F32, doneness: Doneness) -> Rgba {
  // The underside lay on the tray, so it's flat.
  is_up = smoothstep(-1, -0.5, point.outward.y)
  blisters = (noise(point.at * 0.3) * 0.6 + noise(point.at * 1.3) * 0.25) * is_up * doneness.risen
  under = depth + blisters

  leaves = smoothstep(0.2, 1, sin(under * 11 + noise(point.at * 0.35 + under) * 7))
  toasted =
    rgb(0.27, 0.065, 0.01).mix(rgb(0.8, 0.4, 0.08), smoothstep(0, 1.9, under)) * (1 - 0.42 * leaves)
  glaze = smoothstep(0.5, 0.1, under) * max(point.outward.dot(vec2(-0.5, 0.85)), 0).powi(4)
  color = rgb(0.88, 0.72, 0.42).mix(toasted + rgb(0.45, 0.22, 0.06) * glaze, doneness.browned)
  color.with_alpha(smoothstep(-0.06, 0.06, under) * smoothstep(2.4, 1.6, under) * doneness.melted)
}

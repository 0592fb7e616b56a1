// The end of the rolling pin, whose growth rings show it turning.
import gpu
import graphics { RenderPass }
import shading { Quad, Rgb, Vec2, direction, noise, rgb, sin, smoothstep, vec2 }
import ../pin { Pin, radius }
import ./shapes { coverage }

pub fn draw(edit pass: RenderPass, pin: Pin, pixel_size: F32) {
  spin = pin.spin
  pass.draw_quads(
    gpu.Buffer.of([pin.center]),
    :alpha,
    center => Quad.square(center, radius + 1),
    (pixel, center) => {
      offset = pixel.position_2d() - center
      face(offset / radius, spin).with_alpha(coverage(offset.length() - radius, pixel_size))
    },
  )
}

// `at` is measured from the middle, in radii.
fn face(at: Vec2, spin: F32) -> Rgb {
  lit_side = at.normalize_or_zero().dot(vec2(-0.6, 0.8))
  rim = smoothstep(0.88, 0.98, at.length())
  handle_shadow = smoothstep(0.46, 0.26, (at - vec2(0.07, -0.1)).length())
  barrel = end_grain(at.rotate(direction(spin))) * (1 + rim * (lit_side * 0.5 - 0.25))
    * (1 - handle_shadow * 0.6)

  gleam = smoothstep(0.3, 0, (at - vec2(-0.1, 0.13)).length())
  handle = rgb(0.25, 0.028, 0.015) + rgb(0.45, 0.14, 0.08) * gleam * gleam
  barrel.mix(handle, smoothstep(0.32, 0.305, at.length()))
}

fn end_grain(at: Vec2) -> Rgb {
  from_heart = at - vec2(0.42, 0.2)
  rings = sin(from_heart.length() * 44 + noise(at * 3) * 4) * 0.5 + 0.5
  rays = noise(from_heart.normalize_or_zero() * 22)
  rgb(0.56, 0.29, 0.11).mix(rgb(0.33, 0.14, 0.045), rings.powi(3) * 0.6 + rays * 0.25)
}

// The inside of the oven, in the units of rooms.stet.
import shading { Rgb, Vec2, exp, fract, noise, rgb, sin, smoothstep, vec2 }
import ./shapes { coverage }

const ember = rgb(1, 0.17, 0.02)

pub fn color_at(at: Vec2, time: F32) -> Rgb {
  // The hot air makes the back wall waver.
  wavering = at + vec2(noise(vec2(at.x * 0.1, at.y * 0.15 - time * 1.6)) - 0.5, 0) * 0.9
  enamel = rgb(0.035, 0.014, 0.01) * (0.85 + 0.3 * noise(wavering * 2.2))
    * fan(wavering - vec2(0, 38), time)
  color = enamel + element(wavering, 77.5, time) + element(wavering, -26, time)
  tray = rgb(0.05, 0.035, 0.03) * (1 + at.y * 0.15) + ember * (0.25 * exp(min(at.y, 0) * 2))
  if -4 < at.y < 0 { tray } else { color }
}

// How bright the wall is around the fan, which turns behind a ring of slots.
fn fan(at: Vec2, time: F32) -> F32 {
  angle = at.y.atan2(at.x + 0.0001)
  slots = coverage((fract(at.length() / 4) - 0.5).abs() - 0.27, 0.08)
    * smoothstep(0.1, 0.16, sin(angle * 4).abs())
  blades = smoothstep(-0.4, 0.6, sin(angle * 5 + at.length() * 0.12 - time * 9))
  if 4 < at.length() < 24 { 1 - slots * (0.9 - blades * 0.5) } else { 1 }
}

// The light of a heating element that snakes across the oven at this height.
fn element(at: Vec2, height: F32, time: F32) -> Rgb {
  distance = (at.y - height - sin(at.x * 0.22) * 1.1).abs()
  glow = exp(-distance / 13) * 0.13 + exp(-distance / 2) * 0.3
  (ember * glow + rgb(1, 0.33, 0.05) * smoothstep(0.8, 0.3, distance))
    * (0.92 + 0.08 * sin(time * 2))
}

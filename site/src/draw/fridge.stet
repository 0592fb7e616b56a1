// The inside of the fridge, in the units of rooms.stet.
import shading { Rgb, Vec2, exp, noise, rgb, sin, smoothstep, vec2 }
import ./shapes { box_distance, coverage }

const upper_shelf: F32 = 47

pub fn color_at(at: Vec2, time: F32) -> Rgb {
  lamp = exp(-((at - vec2(0, 84)) * vec2(0.6, 1)).length() / 34)
  ridges = 1 + 0.1 * smoothstep(0.5, 1, sin(at.x * 0.55))
  var color = (rgb(0.008, 0.022, 0.06) + rgb(0.24, 0.5, 0.85) * lamp) * ridges
  if at.y < 0 { color = color * 0.5 }

  color = groceries(color, at - vec2(0, upper_shelf))
  color = glass_shelf(color, (upper_shelf - at.y) / 1.6)
  color = glass_shelf(color, -at.y / 4)

  // Cold air sinks from the lamp in slow wisps.
  wisps = noise(vec2(at.x * 0.05 + noise(at * 0.04) * 2, at.y * 0.04 + time * 0.5))
  color + rgb(0.03, 0.05, 0.07) * (wisps * wisps * smoothstep(-14, 10, at.y))
}

// `depth` runs from 0 to 1 down through the glass.
fn glass_shelf(behind: Rgb, depth: F32) -> Rgb {
  if not (0 < depth < 1) { return behind }
  behind.mix(rgb(0.4, 0.72, 0.82), 0.3 + 0.6 * (depth * 2 - 1).powi(4))
}

// A bottle of milk and three eggs, which stand at y = 0.
fn groceries(behind: Rgb, at: Vec2) -> Rgb {
  half_width = 5 - 2.5 * smoothstep(11, 18, at.y)
  bottle = box_distance(at - vec2(22, 11), vec2(half_width, 11), 1.2)
  milk = if at.y > 20.5 { rgb(0.5, 0.08, 0.08) } else { rgb(0.6, 0.72, 0.85) }
  var color = behind.mix(milk * (0.85 - (at.x - 22) * 0.045), coverage(bottle, 0.2))
  for egg in 0..3 {
    offset = at - vec2(F32(egg) * 6.4 - 5, 3.3)
    shell = rgb(0.55, 0.42, 0.36) * (0.9 + offset.y * 0.09)
    color =
      color.mix(shell, coverage((offset * vec2(1.25 + offset.y * 0.05, 1)).length() - 3.3, 0.2))
  }

  color
}

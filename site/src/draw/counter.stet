// The counter and the tiled wall behind it, in the units of rooms.stet.
import shading { Rgb, Vec2, exp, floor, fract, noise, rgb, sin, smoothstep, vec2 }
import ./shapes { box_distance, coverage }

pub fn color_at(at: Vec2, time: F32) -> Rgb {
  if at.y < 0 { return cupboard(at) }
  light = rgb(0.62, 0.66, 0.7) + rgb(4.2, 1.35, 0.6) * sunlight(at, time)
  tiles(at) * light * (1 - 0.5 * exp(-at.y / 7))
}

// Glazed tiles in staggered rows, each of its own shade.
fn tiles(at: Vec2) -> Rgb {
  size = vec2(19, 8.5)
  row = floor(at.y / size.y)
  grid = at / size + vec2(row / 2, 0)
  inside = (grid.map(fract) - 0.5) * size
  edge = box_distance(inside, size / 2 - 0.2, 0.7)

  shade = noise(grid.map(floor) * 7) * 0.6 + noise(at * 0.13 + row * 5) * 0.4
  glaze = rgb(0.012, 0.062, 0.075).mix(rgb(0.026, 0.115, 0.12), shade)
  bevel = smoothstep(-0.8, 0, edge) * inside.y / size.y
  rgb(0.012, 0.032, 0.036).mix(glaze * (1 + bevel * 1.5), coverage(edge, 0.25))
}

// The panes of a window that's out of sight, with the shadows of leaves swaying across them.
fn sunlight(at: Vec2, time: F32) -> F32 {
  slanted = vec2(at.x + at.y * 0.45 - 20, at.y - at.x * 0.12 - 38)
  pane = box_distance(slanted.abs() - vec2(18, 18), vec2(16, 16.4), 1)
  sway = vec2(sin(time * 0.5), sin(time * 0.37)) * 0.3
  leaves = noise(at * 0.09 + sway) * 0.6 + noise(at * 0.23 - sway * 2) * 0.4
  smoothstep(1.8, -1.8, pane) * (0.35 + 0.65 * smoothstep(0.3, 0.55, leaves))
}

// A slab of marble on a walnut cupboard.
fn cupboard(at: Vec2) -> Rgb {
  swirl = noise(at * vec2(0.07, 0.2)) * 5 + noise(at * 0.5) * 0.7
  vein = exp(-sin(at.x * 0.11 + at.y * 0.3 + swirl).abs() * 7)
  marble = rgb(0.42, 0.44, 0.46).mix(rgb(0.22, 0.25, 0.29), vein * 0.6)
    * (1 + at.y * 0.1 + 0.5 * exp(at.y * 3))

  grain = noise(vec2(at.x * 0.03, at.y * 1.3 + noise(at * 0.05) * 5))
  walnut = rgb(0.03, 0.015, 0.009) * (0.75 + grain * 0.5) * (1 - 0.8 * exp(min(at.y + 4, 0) / 2.5))
  walnut.mix(marble, coverage(-4 - at.y, 0.2))
}

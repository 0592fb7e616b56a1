// The cut face of the pastry, which is drawn straight from its specks.
import gpu
import graphics { Fragment, Frame, RenderPass, Texture }
import shading { Rgb, Vec2, noise, rgb, saturate, smoothstep, transparent, vec2 }
import ../block { column_count, row_count }
import ../butter
import ../outline { Rib }
import ../pastry { Pastry }
import ../specks { Speck }

pub const dough_color = rgb(0.85, 0.74, 0.55)
pub const mixed_color = rgb(0.66, 0.35, 0.055)

// Each column is cut into this many pieces, so that its layers stay straight where it tapers.
const strip_count = 8

// What the GPU needs to know of a pastry, for one frame. `specks` has one column after another.
// `map` has a pixel for each speck, which is red for butter, and green for mixed butter nearby.
pub data Section {
  ribs: gpu.Buffer<Rib>,
  specks: gpu.Buffer<Speck>,
  map: Texture,
  butter_color: Rgb,
}

pub fn Section.new(edit frame: Frame, pastry: Pastry, ribs: [Rib]) -> Section {
  var all = List<Speck>()
  for column in pastry.block.columns { all.extend(column) }
  specks = gpu.Buffer.of(all)
  map = frame.render_to_texture(column_count, row_count, transparent, (edit pass) => {
    pass.fill(pixel => map_pixel(specks, pixel.column(), pixel.row()))
  })

  Section { ribs: gpu.Buffer.of(ribs), specks, map, butter_color: butter_color(pastry.celsius) }
}

// Butter pales as it hardens, and turns a greasy orange as it softens.
fn butter_color(celsius: F32) -> Rgb {
  rgb(0.96, 0.5, 0.018)
    .mix(rgb(0.9, 0.66, 0.09), butter.brittleness(celsius))
    .mix(rgb(0.95, 0.42, 0.01), butter.softness(celsius))
}

pub fn has_speck(column: Int, row: Int) -> Bool {
  0 <= column < column_count and 0 <= row < row_count
}

// Outside the pastry, this is dough.
pub fn speck_at(specks: gpu.Buffer<Speck>, column: Int, row: Int) -> Speck {
  if not has_speck(column, row) { return :dough }
  specks.items()[column * row_count + row]
}

fn map_pixel(specks: gpu.Buffer<Speck>, column: Size, row: Size) -> Rgb {
  var haze: F32 = 0
  for across in -1..=1 {
    for up in -1..=1 {
      if speck_at(specks, column + across, row + up) == :mixed { haze += 1.0 / 9.0 }
    }
  }

  rgb(if speck_at(specks, column, row) == :butter { 1 } else { 0 }, haze, 0)
}

// Where a point of the pastry is. `uv` runs from (0, 0) at its first speck to (1, 1) at its last.
pub fn place_of(ribs: gpu.Buffer<Rib>, uv: Vec2) -> Vec2 {
  along = uv.x * F32(column_count)
  column = along.floor().to_int_clamped(0, column_count - 1)
  ribs.items()[column].mix(ribs.items()[column + 1], along - F32(column)).at(uv.y)
}

pub fn Section.draw(self, edit pass: RenderPass) {
  camera = pass.camera
  pass.draw(
    :triangle_strip,
    2 * (column_count + 1),
    strip_count,
    :alpha,
    (corner, strip) => {
      uv = vec2(F32(corner / 2) / F32(column_count), F32(strip + corner % 2) / F32(strip_count))
      (camera.project(place_of(@ribs, uv)), uv)
    },
    (pixel, uv, _) => {
      (across, down) = pixel.gradients_of(uv)
      pixel_height = max(vec2(across.y, down.y).length(), 0.00001)
      @color_at(uv, pixel_height).with_alpha(saturate(min(uv.y, 1 - uv.y) / pixel_height + 0.2))
    },
  )
}

// A pixel may be higher than a whole sheet, so it's looked at in several places.
fn Section.color_at(self, uv: Vec2, pixel_height: F32) -> Rgb {
  var buttery: F32 = 0
  for tap in 0..4 {
    nearby = uv + vec2(0, (F32(tap) - 1.5) * pixel_height / 3.5)
    buttery += smoothstep(0.4, 0.7, @map.sample(nearby).r) / 4
  }

  // A pixel that's partly butter leans toward its color, or thin sheets would look washed out.
  buttery = buttery * (2 - buttery)
  greasy = saturate(@map.sample(uv).g * 1.7)
  mottle = 0.9 + 0.06 * noise(uv * vec2(30, 14)) + 0.13 * noise(uv * vec2(330, 84))
  skin = smoothstep(0.04, 0, min(uv.y, 1 - uv.y))
  (dough_color * mottle).mix(mixed_color, greasy).mix(@butter_color, buttery)
    * rgb(0.8, 0.74, 0.68)
      .mix(rgb(1.04, 1.04, 1.04), smoothstep(-0.2, 0.7, uv.y) * (1 - skin * 0.5))
}

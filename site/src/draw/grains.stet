// Every speck as a bead, and the bonds between them.
import gpu
import graphics { RenderPass }
import shading { Rgb, Vec2, fract, random, smoothstep, vec2 }
import ../block { column_count, row_count }
import ../specks { Speck }
import ./section { Section, place_of, speck_at }

const radius: F32 = 0.072
const bond_half_width: F32 = 0.016
const longest_bond: F32 = 0.3

// Each row is shifted along by this much of a column from the one below. With the golden ratio,
// the specks stay evenly spaced however far they're rolled, and slide past each other as they go.
const stagger: F32 = 0.618034

// For the same reason, a speck's nearest neighbors are always a Fibonacci number of rows away. The
// 0 is for the next speck along its own row.
const rows_to_neighbors: [Int; bond_count] = [0, 1, 2, 3, 5]
const bond_count = 5

// The columns to draw.
pub data Span { first: Int, count: Size }

fn uv_of(column: Int, row: Int) -> Vec2 {
  vec2(F32(column) + fract(F32(row) * stagger), F32(row) + 0.5) / vec2(column_count, row_count)
}

// A little jitter keeps the specks from looking like a crystal.
fn center_of(cut: Section, column: Int, row: Int) -> Vec2 {
  seed = (column * row_count + row) * 2
  place_of(cut.ribs, uv_of(column, row)) + (vec2(random(seed), random(seed + 1)) - 0.5) * 0.045
}

fn color_of(cut: Section, speck: Speck) -> Rgb {
  match speck {
    :dough => section.dough_color
    :butter => cut.butter_color
    :mixed => section.mixed_color
  }
}

pub fn draw_beads(edit pass: RenderPass, cut: Section, span: Span) {
  camera = pass.camera
  pass.draw(
    :triangles,
    span.count * row_count * 6,
    1,
    :alpha,
    (vertex, _) => {
      (number, corner) = (vertex / 6, corner_of(vertex))
      (column, row) = (span.first + number / row_count, number % row_count)
      shade = 0.88 + 0.24 * random(column * row_count + row)
      color = color_of(cut, speck_at(cut.specks, column, row)) * shade
      at = center_of(cut, column, row) + corner * radius
      (camera.project(at), (corner, color))
    },
    (_, (offset, color), _) => {
      light = 0.8 + 0.4 * smoothstep(1.3, 0, (offset - vec2(-0.3, 0.4)).length())
      (color * light).with_alpha(smoothstep(1, 0.8, offset.length()))
    },
  )
}

pub fn draw_bonds(edit pass: RenderPass, cut: Section, span: Span) {
  camera = pass.camera
  pass.draw(
    :triangles,
    span.count * row_count * bond_count * 6,
    1,
    :alpha,
    (vertex, _) => {
      (number, corner) = (vertex / 6, corner_of(vertex))
      (column, row) =
        (span.first + number / bond_count / row_count, number / bond_count % row_count)
      (other_column, other_row) = neighbor(column, row, rows_to_neighbors[number % bond_count])
      if not can_bond(cut.specks, column, row, other_column, other_row) { return none }

      // Bonds let go as they're stretched, except for those along the underside of a sheet.
      speck = speck_at(cut.specks, column, row)
      holds_sheet =
        other_row == row and speck == :butter and speck_at(cut.specks, column, row - 1) != :butter
      (from, to) = (center_of(cut, column, row), center_of(cut, other_column, other_row))
      strength = if holds_sheet {
        1
      } else {
        smoothstep(1, 0.85, (to - from).length() / longest_bond)
      }

      if strength <= 0 { return none }

      half_width = if holds_sheet { bond_half_width * 2.4 } else { bond_half_width }
      sideways = (to - from).normalize_or_zero().perpendicular() * half_width
      at = from.mix(to, corner.x / 2 + 0.5) + sideways * corner.y
      (camera.project(at), (color_of(cut, speck) * 0.8).with_alpha(strength))
    },
    (_, color, _) => color,
  )
}

// Dough bonds to dough and butter to its own sheet, but a mixed speck holds on to nothing.
fn can_bond(
  specks: gpu.Buffer<Speck>,
  column: Int,
  row: Int,
  other_column: Int,
  other_row: Int,
) -> Bool {
  speck = speck_at(specks, column, row)
  section.has_speck(other_column, other_row)
    and speck != :mixed
    and speck == speck_at(specks, other_column, other_row)
    and (speck != :butter or is_butter_between(specks, column, row, other_column, other_row))
}

// Whether butter fills the rows between two specks, going up the first one's column for as long as
// it can, and then up the other's.
fn is_butter_between(
  specks: gpu.Buffer<Speck>,
  column: Int,
  row: Int,
  other_column: Int,
  other_row: Int,
) -> Bool {
  var side = column
  for between in row + 1..other_row {
    if speck_at(specks, side, between) != :butter { side = other_column }
    if speck_at(specks, side, between) != :butter { return false }
  }

  true
}

// The column and the row of the nearest speck that's this many rows higher.
fn neighbor(column: Int, row: Int, rows_up: Int) -> (Int, Int) {
  if rows_up == 0 { return (column + 1, row) }
  shift = fract(F32(row) * stagger) - fract(F32(row + rows_up) * stagger)
  (column + shift.round().to_int_clamped(-1, 1), row + rows_up)
}

// A square from (-1, -1) to (1, 1) is two triangles, so it takes six vertices.
fn corner_of(vertex: Size) -> Vec2 {
  number = vertex % 3 + vertex / 3 % 2
  vec2(F32(number % 2), F32(number / 2)) * 2 - 1
}

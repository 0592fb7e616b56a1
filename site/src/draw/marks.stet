// What's drawn over the pastry to explain it: the probe's needle, with a dot in each band that it
// crosses, and a bar under each column for its good layers.
import gpu
import graphics { RenderPass }
import shading { Quad, Rgb, Rgba, Vec2, rgb, rgba, saturate, vec2 }
import ../block { row_count }
import ../camera { chart_drop, chart_height }
import ../chart { Chart }
import ../outline { Rib }
import ../pastry { Pastry }
import ../probe { Probe }
import ./loupe
import ./shapes { coverage }

const ink = rgba(0.1, 0.025, 0.01, 0.9)

// A line with round ends. If it's `hollow`, only its edge is drawn.
data Mark { from: Vec2, to: Vec2, radius: F32, is_hollow: Bool = false }

pub fn draw_probe(
  edit pass: RenderPass,
  probe: Probe,
  pastry: Pastry,
  ribs: [Rib],
  pixel_size: F32,
) {
  (needle, place) = (probe.needle(ribs), probe.place(ribs))
  var marks: List<Mark> = [
    Mark { from: needle.foot, to: needle.head, radius: 0.03 },
    Mark { from: place, to: place, radius: loupe.field, is_hollow: true },
  ]
  bands = pastry.block.bands(probe.column)
  for band in bands {
    middle = needle.at(F32(band.from + band.to) / 2 / F32(row_count))
    room = (needle.head - needle.foot).length() / F32(bands.size)
    marks.push(Mark { from: middle, to: middle, radius: min(room * 0.3, 0.45) })
  }

  pass.draw_quads(
    gpu.Buffer.of(marks),
    :alpha,
    mark => Quad.stroke(mark.from, mark.to + vec2(0, 0.001), mark.radius + pixel_size * 2),
    (pixel, mark) => {
      outside = mark.distance_to(pixel.position_2d()) - mark.radius
      edge = if mark.is_hollow { outside.abs() - 0.08 } else { outside }
      Rgba { ..ink, a: ink.a * coverage(edge, pixel_size) }
    },
  )
}

fn Mark.distance_to(self, point: Vec2) -> F32 {
  span = @to - @from
  along = (point - @from).dot(span) / max(span.length_squared(), 0.0001)
  (point - @from - span * saturate(along)).length()
}

data Bar { left: F32, right: F32, height: F32, color: Rgb }

// The chart stands on the front of the cupboard. Layers that are lost or broken show in red.
pub fn draw_chart(edit pass: RenderPass, probe: Probe, chart: Chart, ribs: [Rib]) {
  picture_height = pass.camera.size.y.abs()
  layer_height = picture_height * chart_height / F32(chart.top())
  base = picture_height * -chart_drop

  var bars = List<Bar>()
  for column, good in chart.gold {
    (left, right) = (ribs[column].foot.x, ribs[column + 1].foot.x)
    color = if column == probe.column { rgb(4, 3.5, 2.5) } else { rgb(0.9, 0.48, 0.05) }
    bars.push(Bar {
      left,
      right,
      height: F32(chart.hoped) * layer_height,
      color: rgb(0.5, 0.05, 0.03),
    })

    bars.push(Bar { left, right, height: F32(good) * layer_height, color })
  }

  pass.draw_quads(
    gpu.Buffer.of(bars),
    :alpha,
    bar => Quad.rectangle(
      vec2((bar.left + bar.right) / 2, base + bar.height / 2),
      vec2(bar.right - bar.left, bar.height),
      0,
    ),
    (pixel, bar) => {
      is_top = (1 - pixel.uv.y) * bar.height < picture_height * 0.004
      (bar.color * (if is_top { 1 } else { 0.07 + 0.13 * pixel.uv.y })).opaque()
    },
  )
}

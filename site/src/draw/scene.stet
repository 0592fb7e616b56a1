// Draws the whole picture, from the back to the front.
import browser
import gpu
import graphics { Frame, RenderPass, Texture }
import shading { Camera2d, black, vec2 }
import ../camera
import ../chart { Chart }
import ../pin
import ../world { World }
import ./baked { Baked }
import ./haze
import ./loupe
import ./marks
import ./rolling_pin
import ./rooms
import ./section { Section }
import ./shelf

pub fn draw(world: World, chart: Chart, canvas: HTMLCanvasElement) {
  var frame = Frame.new(canvas)
  view = world.camera.view()
  size = vec2(F32(frame.width), F32(frame.height))
  pixel_size = view.size.x / size.x

  raw = Section(edit frame, world.pastry, world.ribs())
  close_up = magnify(edit frame, world, raw)
  shelved = shelf.prepare(edit frame, world.shelf.loaves)
  loaf = if world.activity.bake() is some(bake) {
    some(Baked(edit frame, bake.loaf, bake.doneness(), 1024))
  } else {
    none
  }

  frame.render_to_screen(black, (edit pass) => {
    draw_rooms(edit pass, world, shelved)

    // The pin stays behind on the counter when the pastry is carried off.
    counter_view = slid(view, world.camera.slide)
    pass.camera = counter_view
    haze.draw_round_shadow(edit pass, world.pin.center, pin.radius)
    draw_pastry(edit pass, world, chart, raw, loaf, pixel_size)
    pass.camera = counter_view
    rolling_pin.draw(edit pass, world.pin, pixel_size)
    loupe.draw(edit pass, close_up, size)
  })
}

fn draw_pastry(
  edit pass: RenderPass,
  world: World,
  chart: Chart,
  raw: Section,
  loaf: Baked?,
  pixel_size: F32,
) {
  ribs = world.ribs()
  pass.camera = world.camera.view()
  haze.draw_pastry_shadow(edit pass, ribs)
  if world.activity is not :served(_) { raw.draw(edit pass) }
  if loaf is some(cut) {
    cut.draw(edit pass, ribs)
  } else {
    marks.draw_probe(edit pass, world.probe, world.pastry, ribs, pixel_size)
  }

  marks.draw_chart(edit pass, world.probe, chart, world.upright_ribs())
  haze.draw_motes(edit pass, world.dust.motes)
}

// Once a pastry is in the oven, the loupe shows how its specks lay when it went in.
fn magnify(edit frame: Frame, world: World, raw: Section) -> Texture {
  ribs = world.raw_ribs()
  unbaked = Section { ..raw, ribs: gpu.Buffer.of(ribs) }
  loupe.magnify(edit frame, unbaked, world.probe.column, world.probe.place(ribs))
}

fn draw_rooms(edit pass: RenderPass, world: World, shelved: [Baked]) {
  view = camera.view_of(rooms.height, world.camera.aspect)
  time = F32(world.time)
  pass.camera = slid(view, world.camera.slide)
  pass.fill(pixel => rooms.color_at(pixel.position_2d(), view.size.x, time))
  shelf.draw(edit pass, world.shelf.loaves, shelved, view.top_left.x)
}

fn slid(view: Camera2d, widths: F32) -> Camera2d {
  Camera2d { ..view, top_left: view.top_left + vec2(view.size.x * widths, 0) }
}

// Draws the whole picture, from the back to the front.
import browser
import graphics { Frame }
import shading { black }
import ../camera
import ../world { World }
import ./rolling_pin
import ./rooms
import ./section { Section }

pub fn draw(world: World, canvas: HTMLCanvasElement) {
  var frame = Frame.new(canvas)
  view = world.camera.view()
  pixel_size = view.size.x / F32(frame.width)
  time = F32(world.time)
  section = Section(edit frame, world.pastry, world.ribs())

  frame.render_to_screen(black, (edit pass) => {
    pass.camera = camera.view_of(rooms.height, world.camera.aspect)
    pass.fill(pixel => rooms.kitchen(pixel.position_2d(), time))

    pass.camera = view
    section.draw(edit pass)
    rolling_pin.draw(edit pass, world.pin, pixel_size)
  })
}

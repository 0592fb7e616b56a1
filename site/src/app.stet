// The page: it passes input to the world, steps it 60 times a second, and draws it on each frame.
import browser
import gpu
import graphics
import shading { vec2 }
import widgets/shortcuts
import widgets/tooltips
import ./camera
import ./card_view { TurnCard }
import ./controls { Controls }
import ./draw/scene
import ./gauges { Gauges, Labels }
import ./kitchen

const step_seconds = 1.0 / 60.0

var screen: HTMLCanvasElement? = none
var has_gpu: Bool? = none

// A browser may take its GPU away, as after a long sleep, and then have none for a while.
task find_gpu {
  loop {
    @has_gpu = await gpu.start()
    if @has_gpu == true {
      await gpu.lost()
      @has_gpu = none
    }

    await sleep(2s)
  }
}

task play {
  run while @has_gpu == true and @screen is some(canvas)

  var last_frame = await Window.next_frame(), unspent = step_seconds / 4.0
  loop {
    now = await Window.next_frame()

    // Steps are all the same length. A hidden tab gets no frames, so the gap is limited.
    unspent = min(unspent + (now - last_frame) / 1000.0, 6.25 * step_seconds)
    last_frame = now
    graphics.resize_to_display(canvas)
    kitchen.resize(F32(max(canvas.width, 1)) / F32(max(canvas.height, 1)))
    while unspent >= step_seconds {
      kitchen.step(F32(step_seconds))
      unspent -= step_seconds
    }

    scene.draw(kitchen.now, kitchen.chart, canvas)
  }
}

view Page() {
  var keys = shortcuts.Listener()

  <main
    class="dark"
    on.keydown={
      if @keys.press(event, controls.allowed_commands) is some(move) and not event.repeat {
        kitchen.make(move)
      }
      if @keys.press(event, controls.nudges) is some(nudge) { kitchen.nudge_probe(nudge) }
    }
  >
    <Stage/>
    <footer>
      <p id="advice" role="status">{kitchen.advice_now}</p>
      <Gauges/>
      <Controls/>
    </footer>
    <aside><TurnCard id="card" on.pick={kitchen.make(:pick(value))}/></aside>
    <tooltips.Tooltips/>
  </main>
}

view Stage() {
  // The id of the pointer that's pressing the pin. Others are ignored until it lets go.
  var holder: Int? = none

  fn follow(event: PointerEvent, is_down: Bool) {
    if @holder is some(id) and id != event.id { return }
    @holder = if is_down { event.id } else { none }
    uv = vec2(F32(event.x / max(event.width, 1.0)), F32(event.y / max(event.height, 1.0)))
    kitchen.point(uv, is_down)
  }

  <div
    class="stage"
    style.--chart-height="{(camera.chart_height * 100).round_to(1)}%"
    style.--chart-base="{((camera.horizon + camera.chart_drop) * 100).round_to(1)}%"
  >
    <canvas
      role="img"
      aria-label="A block of pastry and a rolling pin, seen from the side. Drag across it to roll it out."
      on.mount={@screen = element}
      on.pointerdown={follow(event, event.button == 0)}
      on.pointermove={follow(event, @holder is not none)}
      on.pointerup={follow(event, false)}
      on.pointercancel={follow(event, false)}
    ></canvas>
    <hgroup>
      <h1>"Butter Between the Folds"</h1>
      if @has_gpu == true and kitchen.lesson is some(lesson) {
        <p id="lesson">"The baker is trying {lesson.plan}. " <b>"Grab the pin to take over."</b></p>
      } else if @has_gpu == true {
        <p>"Point or use the arrow keys to count the layers."</p>
      }
    </hgroup>
    if @has_gpu == true { <Labels/> }
    if @has_gpu == false {
      <p class="alert">"This page needs a browser that has WebGPU."</p>
    }
  </div>
}

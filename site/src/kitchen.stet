// The page's state: the one world that all of its views show and change.
import shading { Vec2 }
import ./advice
import ./baker { Baker, Lesson }
import ./chart { Chart }
import ./probe { Nudge }
import ./readiness
import ./world { Move, World }

// The world holds nothing on the GPU, so a pastry outlasts the loss of one.
pub var now = World()

// The picture and the words around it share this, so that it's only worked out once for a frame.
pub live chart = Chart.of(@now.pastry)

// This is too slow for every frame. It's only worked out when it's read, and then only if a speck
// has moved since.
live is_ready = readiness.is_ready_to_bake(@now.pastry)

pub live advice_now = advice.for_world(@now, advice.needs_readiness(@now) and @is_ready)

// The baker steps aside as soon as a visitor does anything to the pastry.
var teacher: Baker? = none
pub live lesson = @teacher?.lesson

task give_first_lesson { watch() }

// Starts the first lesson, or skips to the next.
pub fn watch() {
  next = @lesson?.next() else Lesson.classic
  @teacher = Baker.begin(next, edit @now)
}

pub fn step(seconds: F32) {
  if edit @teacher is some(teacher) { teacher.step(edit @now, seconds) }
  @now.step(seconds)
}

pub fn resize(aspect: F32) { @now.resize(aspect) }

pub fn point(uv: Vec2, is_down: Bool) {
  @now.point(uv, is_down)
  if @now.pointer.grip == :firm { @teacher = none }
}

pub fn nudge_probe(nudge: Nudge) { @now.nudge_probe(nudge) }

pub fn make(move: Move) {
  if @now.allows(move) { @teacher = none }
  @now.make(move)
}

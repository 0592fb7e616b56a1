import ./helpers { step_lesson }
import ./verdict { Verdict }

fn verdict_of(lesson: Lesson) -> Verdict? {
  var world = World()
  var baker = Baker.begin(lesson, edit world)
  for _ in 0..120 * 60 {
    step_lesson(edit baker, edit world)
    if world.activity is :served(bake) { return bake.verdict }
  }

  none
}

test "within two minutes, each lesson ends as it's meant to" {
  set_time_limit(120s)
  expect Lesson.all.filter_map(verdict_of)
    == [:honeycomb, :shattered, :bready, :coarse, :overfolded]
}

import ./verdict { Verdict }

fn outcome_of(lesson: Lesson) -> Verdict? {
  var world = World()
  var baker = Baker.begin(lesson, edit world)
  for _ in 0..120 * 60 {
    baker.step(edit world, 1.0 / 60.0)
    world.step(1.0 / 60.0)
    if world.activity is :served(bake) { return bake.verdict }
  }

  none
}

test "within two minutes, each lesson ends as it's meant to" {
  set_time_limit(120s)
  expect Lesson.all.filter_map(outcome_of)
    == [:honeycomb, :shattered, :smeared, :coarse, :overfolded]
}

// A baker who gives one lesson after another, using the same moves that a visitor has.
import ./folds { Fold }
import ./pastry { Pastry }
import ./world { Move, World }

// Each turn starts with the butter at `celsius`, if the baker `chills` it.
pub table Lesson | celsius: F32 | chills: Bool | plan: Str {
  classic        | 12           | true         | "three letter folds, with a short chill after each"
  too_cold       | 4            | true         | "three letter folds, with far too long in the fridge"
  too_warm       | 19           | false        | "three letter folds, with soft butter and no chilling"
  quick          | 12           | true         | "a book fold and a letter fold, and no more"
  greedy         | 12           | true         | "four letter folds, which is one too many"
}

fn Lesson.folds(self) -> List<Fold> {
  match self {
    :classic | :too_cold | :too_warm => [:letter, :letter, :letter]
    :quick => [:book, :letter]
    :greedy => [:letter, :letter, :letter, :letter]
  }
}

pub fn Lesson.next(self) -> Lesson { Lesson.all[(Int(self) + 1) % Lesson.all.size] }

const seconds_between_moves: F32 = 0.3
const seconds_to_admire: F32 = 8
const thickest_to_bake: F32 = 16

// `idle` is how long there has been nothing to wait for.
pub type Baker { pub readonly lesson: Lesson, idle: F32 = 0 }

// Puts a new block on the counter, and leaves a moment to look at it.
pub fn Baker.begin(lesson: Lesson, edit world: World) -> Baker {
  world.bring_new_block(lesson.celsius)
  Baker { lesson, idle: -1 }
}

pub fn Baker.step(edit self, edit world: World, seconds: F32) {
  @idle += seconds
  match world.activity {
    :resting => if @idle >= seconds_between_moves { world.make(@next_move(world.pastry)) }
    :chilling => {
      @idle = 0
      if world.pastry.celsius <= @lesson.celsius { world.make(:take_out) }
    }
    :served(_) => if @idle >= seconds_to_admire { self = Baker.begin(@lesson.next(), edit world) }
    :rolling(_) | :folding(_) | :baking(_) => @idle = 0
  }
}

fn Baker.next_move(self, pastry: Pastry) -> Move {
  is_thick = pastry.slab.mean_thickness() > thickest_to_bake
  if is_thick and @lesson.chills and pastry.celsius > @lesson.celsius + 1 { return :chill }
  if @lesson.folds().get(pastry.folds.size) is some(fold) {
    return if pastry.can_fold(fold) { :fold(fold) } else { :roll }
  }

  if is_thick { :roll } else { :bake }
}

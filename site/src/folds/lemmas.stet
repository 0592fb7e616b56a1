// Why turning over one end after another leaves the stack that `stack_at` describes.
part of folds

spec fn with_end_turned(strips: [List<Speck>], width: Int) -> [List<Speck>] {
  size = strips.size - width
  if not (0 <= width <= size) { return strips }
  range_list(0, size).map(at => {
    if at < size - width { strips[at] } else { strips[at] + strips[2 * size - 1 - at].reversed() }
  })
}

// The strips once the first `done` creases have been made.
spec fn creased(flat: [List<Speck>], sides: [Side], done: Int, width: Int) -> [List<Speck>] {
  require 0 <= done <= sides.size

  if done == 0 { return flat }
  before = creased(flat, sides, done - 1, width)
  match sides[done - 1] {
    :left => with_end_turned(before.reversed(), width).reversed()
    :right => with_end_turned(before, width)
  }
}

proof fn creases_make_stack(columns: [List<Speck>], flat: [List<Speck>], fold: Fold, at: Int) {
  require flat.size == columns.size * fold.panels, 0 <= at < columns.size
  require every place, strip in flat { strip == strip_at(columns, place, fold.panels) }
  claim creased(flat, fold.creases(), fold.panels - 1, columns.size).get(at)
      == some(stack_at(columns, fold, at)) by {
    cases fold
  }
}

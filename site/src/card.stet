// The card of turns. The pastry is pressed and folded through it, so that it sees all the work.
import shading { Vec2 }
import ./butter
import ./folds { Fold }
import ./line { Line }
import ./pastry { Pastry }
import ./pin { Pin }
import ./verdict

// How a turn began. Where the pin lay decides which way its first stroke goes.
pub data Start { pastry: Pastry, pin: Pin }

// `turns` are the finished ones, and `rolling` is the work since the last fold, if there's any.
// `starts` has one for each finished turn, and then one for the turn that's under way.
pub type Card {
  pub readonly turns: List<Line> = [],
  pub readonly rolling: Line? = none,
  pub readonly starts: List<Frozen<Start>>,
}
  claim @starts.size == @turns.size + 1
  // A line's share and its layers are those of the pastry that its turn left.
  claim every at, line in @turns {
    line.share == verdict.percent_kept(@starts[at + 1].pastry)
      and line.layers == @starts[at + 1].pastry.hoped_layers()
  }
  claim every method { @agrees_with(old self) }

// Whether two cards have the same finished turns and the same starts, as far as they both go.
pub spec fn Card.agrees_with(self, other: Card) -> Bool {
  (every at in 0..min(@turns.size, other.turns.size) { identical(@turns[at], other.turns[at]) })
    and every at in 0..min(@starts.size, other.starts.size) {
      identical(@starts[at], other.starts[at])
    }
}

// These three are about the turn that's under way.
pub spec fn Card.start(self) -> Start { @starts[@turns.size].value }

pub spec fn Card.is_cracked(self) -> Bool { @rolling is some(line) and line.is_cracked }

pub spec fn Card.is_smeared(self) -> Bool { @rolling is some(line) and line.is_smeared }

pub fn Card.new(pastry: Pastry, pin: Pin) -> Card {
  Card { starts: [Frozen.of(Start { pastry, pin })] }
}

// `share` is the last rolling's, which it only has once it's baked.
pub fn Card.lines(self, share: Int?) -> List<Line> {
  if @rolling is some(last) { @turns + [Line { ..last, share }] } else { @turns }
}

// Presses the pastry under a pin, and returns how much that stretched it.
pub fn Card.press(edit self, edit pastry: Pastry, center: Vec2, radius: F32) -> F32 {
  claim identical(@turns, old @turns) and identical(@starts, old @starts)

  // A press is marked exactly when it moves a speck, and its temperature says how.
  spec was = old pastry.block.columns
  spec celsius = old pastry.celsius
  claim @is_cracked() == (old @is_cracked() or (pastry.block.columns != was and celsius < 10))
  claim @is_smeared() == (old @is_smeared() or (pastry.block.columns != was and celsius > 18))
  claim if pastry.block.columns != was { @is_cracked() or @is_smeared() }

  var noted = @worked_at(pastry.celsius, pastry.hoped_layers())
  temper = butter.temper(pastry.celsius)

  // The specks are only copied while this press could add a harm to the line.
  is_watched =
    (temper == :brittle and not noted.is_cracked) or (temper == :soft and not noted.is_smeared)
  before = if is_watched { some(copy pastry.block.columns) } else { none }
  stretch = pastry.press(center, radius)
  has_moved = before is some(columns) and columns != pastry.block.columns
  if has_moved and temper == :brittle { noted.is_cracked = true }
  if has_moved and temper == :soft { noted.is_smeared = true }
  if has_moved or stretch > 0 { @rolling = noted }
  stretch
}

// Folds the pastry, which finishes a turn and begins the next.
pub fn Card.fold(edit self, edit pastry: Pastry, fold: Fold, began_at: F32, pin: Pin) {
  claim @turns.size == old @turns.size + 1 and @rolling is none
  claim identical(@start(), Start { pastry, pin })

  // Up to 54 layers, a fold adds a harm exactly when it leaves a speck other than where it laid it.
  spec at = old @turns.size
  spec laid = folds.folded(old pastry.block.columns, fold)
  claim @turns[at].fold == fold and @turns[at].is_smeared == old @is_smeared()
  claim if @turns[at].layers <= 54 {
    @turns[at].is_cracked == (old @is_cracked() or pastry.block.columns != laid)
  }

  is_cold = butter.temper(began_at) == :brittle
  uncracked = if is_cold { some(folds.folded(pastry.block.columns, fold)) } else { none }
  pastry.fold(fold, began_at)

  var noted = @worked_at(began_at, pastry.hoped_layers())
  if uncracked is some(columns) and columns != pastry.block.columns { noted.is_cracked = true }
  @turns.push(Line { ..noted, fold, share: verdict.percent_kept(pastry) })
  @rolling = none
  @starts.push(Frozen.of(Start { pastry, pin }))
}

// Strikes out the line at this position and all later ones, and returns how its turn began.
pub fn Card.go_back_to(edit self, at: Int) -> Start {
  require 0 <= at <= @turns.size
  claim identical(result, (old @starts)[at].value) and identical(result, @start())
  claim @turns.size == at and @rolling is none

  @turns.truncate(at)
  @rolling = none
  @starts.truncate(at + 1)
  @starts[at].value
}

// The unfinished turn's line, with one more piece of work at this temperature.
fn Card.worked_at(self, celsius: F32, layers: Int) -> Line {
  so_far = @rolling else return Line { layers, coldest: celsius, warmest: celsius }
  Line {
    ..so_far,
    layers,
    coldest: min(so_far.coldest, celsius),
    warmest: max(so_far.warmest, celsius),
  }
}

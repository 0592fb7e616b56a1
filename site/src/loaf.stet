// A pastry as it comes out of the oven: its risen shape, and the pockets in its crumb.
import shading { Vec2, saturate, sqrt, vec2 }
import ./block { column_count, row_count }
import ./crumb { Bubble, Pocket }
import ./outline { Rib }
import ./pastry { Pastry }
import ./scraps
import ./slab { Slab }
import ./specks { Speck }
import ./steam { Puff }

// How far one unit of lift raises the dough above it.
const rise_per_lift: F32 = 0.04

// The crust curves up to its full height within this distance, which is half of the shortest slab.
const widest_shoulder: F32 = 28

// However far a close crumb rose, its holes take up at most this share of it, so its walls are
// thick.
const close_hollows: F32 = 0.09

// `growth` is the raw dough's mean height plus its mean lift, as a multiple of that height.
pub data Loaf { ribs: List<Rib>, pockets: List<Pocket>, growth: F32 }

pub fn Loaf.of(pastry: Pastry) -> Loaf {
  claim identical(result, baked(pastry.slab, pastry.block.columns))

  // It has pockets exactly when some band lifts, and if none does, it doesn't grow.
  spec is_flat = steam.puffs_in(pastry.block.columns).all(puffs => none_lifts(puffs))
  claim result.pockets.is_empty() == is_flat
  claim if is_flat { not (result.growth > 1) }

  // A column in which no band lifts comes out just as high as it went in.
  claim every column, puffs in steam.puffs_in(pastry.block.columns) {
    if none_lifts(puffs) {
      has_same_top(result.ribs, outline.of_slab(pastry.slab), column)
    }
  }

  baked(pastry.slab, pastry.block.columns)
}

spec fn none_lifts(puffs: [Puff]) -> Bool {
  every puff in puffs { puff.lift() == 0 }
}

spec fn has_same_top(ribs: [Rib], raw: [Rib], column: Int) -> Bool {
  every edge in column..=column + 1 { identical(ribs.get(edge)?.head.y, raw.get(edge)?.head.y) }
}

fn baked(slab: Slab, columns: [List<Speck>]) -> Loaf { risen(slab, steam.puffs_in(columns)) }

// With dough in place of any of its mixed butter, a loaf would have the very same shape, pockets
// and growth.
pub proof fn mixed_butter_bakes_as_dough_does(
  slab: Slab,
  one: [List<Speck>],
  other: [List<Speck>],
) {
  require steam.have_same_sheets(one, other)
  claim if baked(slab, one) returns loaf and baked(slab, other) returns twin {
    identical(loaf, twin)
  }

  steam.mixed_butter_seals_as_dough_does(one, other)
}

// The puffs are all that this knows of the specks.
fn risen(slab: Slab, puffs: [List<Puff>]) -> Loaf {
  require puffs.size == column_count
  spec is_flat = every column in 0..column_count { none_lifts(puffs[column]) }
  claim result.pockets.is_empty() == is_flat
  claim if is_flat { not (result.growth > 1) }
  claim every column in 0..column_count {
    if none_lifts(puffs[column]) { has_same_top(result.ribs, outline.of_slab(slab), column) }
  }

  doughs = slab.thicknesses
  ribs = domed(outline.of_slab(slab), puffs.map(column => steam.lift(column)))

  are_scraps = scraps.find(puffs)
  var bubbles = List<Bubble>()
  for column in 0..column_count {
    invariant bubbles.is_empty() == every done in 0..column { none_lifts(puffs[done]) }

    (left, right) = (ribs[column], ribs[column + 1])
    bubbles.append(bubbles_between(left, right, puffs[column], are_scraps[column], doughs[column]))
  }

  prove if is_flat {
    every column in puffs { steam.lift(column) == 0 }
  }

  growth = growth_of(doughs.sum(), steam.whole_lift(puffs))
  Loaf { ribs, pockets: crumb.gather(bubbles), growth }
}

// How high one column would stand by itself.
fn height_of(dough: F32, puffs: [Puff]) -> F32 {
  claim if none_lifts(puffs) and dough > 0 { result == dough }
  claim if 0 < steam.lift(puffs) <= 10_000 and 0 < dough <= 1000 { result > dough }

  dough + rise_of(steam.lift(puffs))
}

fn growth_of(dough: F32, lift: Int) -> F32 {
  claim if lift == 0 { not (result > 1) }
  claim if 0 < lift <= 1_000_000 and 1 <= dough <= 10_000 { result > 1 }

  1 + rise_of(lift) / dough
}

// Its length and its height. It's centered on x = 0.
pub fn Loaf.size(self) -> Vec2 {
  vec2(@ribs[column_count].head.x * 2, @ribs.map(rib => rib.head.y).max() else 0)
}

fn rise_of(lift: Int) -> F32 { F32(lift) * rise_per_lift }

// Centers the raw ribs, and raises their heads. The crust is stiff, so it evens out the rise of
// neighboring columns, and curves down to wherever it's anchored.
fn domed(raw: [Rib], lifts: [Int]) -> List<Rib> {
  claim every column, lift in lifts {
    if lift == 0 { has_same_top(result, raw, column) }
  }

  middle = (raw[0].head.x + raw[column_count].head.x) / 2
  rises = lifts.map(rise_of)
  List.filled_by(raw.size, edge => {
    (foot, head) = (raw[edge].foot, raw[edge].head)
    top = if is_anchored(lifts, edge) {
      head.y
    } else {
      head.y + shouldered(outline.mean_around(rises, edge, 12), slack_at(raw, lifts, head.x))
    }

    Rib { foot: vec2(foot.x - middle, foot.y), head: vec2(head.x - middle, top) }
  })
}

// The crust can't rise at either edge of a column that has no lift.
fn is_anchored(lifts: [Int], edge: Size) -> Bool {
  lifts.get(edge - 1) == 0 or lifts.get(edge) == 0
}

// How far x is from the nearest anchored rib, up to the widest shoulder.
fn slack_at(raw: [Rib], lifts: [Int], x: F32) -> F32 {
  var slack = widest_shoulder
  for edge, rib in raw {
    if is_anchored(lifts, edge) { slack = min(slack, (rib.head.x - x).abs()) }
  }

  slack
}

// What's left of a rise on the shoulder, which is a quarter of an ellipse.
fn shouldered(rise: F32, slack: F32) -> F32 {
  inset = saturate(slack / min(rise + 6, widest_shoulder))
  rise * sqrt(inset * (2 - inset))
}

// Each puff of a column lies on the dough and the puffs that are below it.
fn bubbles_between(
  left: Rib,
  right: Rib,
  puffs: [Puff],
  are_scraps: [Bool],
  dough: F32,
) -> List<Bubble> {
  claim result.size == puffs.count(puff => puff.lift() != 0)
  claim result.is_empty() == none_lifts(puffs)

  middle = left.mix(right, 0.5)
  area = (right.foot.x - left.foot.x) * (middle.head.y - middle.foot.y)
  height = height_of(dough, puffs)

  // Where there's little steam, the weight of the dough keeps its bubbles small.
  openness = min((1 - dough / height) * 1.6 + 0.05, 1)
  close_openness = min(openness, close_hollows / (1 - dough / height))
  var bubbles = List<Bubble>(), lifted: F32 = 0
  for at, puff in puffs {
    if puff.lift() == 0 { continue }
    gap = rise_of(puff.lift())
    below = dough * F32(puff.band.from + puff.band.to) / F32(2 * row_count) + lifted
    share = (below + gap / 2) / height
    is_scrap = are_scraps[at]
    bubbles.push(Bubble {
      at: middle.at(share),
      along: (right.at(share) - left.at(share)).normalize_or_zero(),
      gap,
      area: area * gap / height * (if is_scrap { close_openness } else { openness }),
      is_scrap,
    })

    lifted += gap
  }

  bubbles
}

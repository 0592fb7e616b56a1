// A fold as it's seen: each flap swings over, and then the stack is patted into a neat block. The
// specks stay in their old columns until that's done, and only the ribs move.
import math { pi }
import shading { Vec2, direction, saturate, sin, smoothstep, vec2 }
import ./block { column_count }
import ./folds { Fold }
import ./landing { Hinge, Landing }
import ./outline { Rib }
import ./slab { Slab }

const swing_seconds: F32 = 1.1
const patting_seconds: F32 = 0.7

// A flap bends over this many columns on each side of its crease.
const bend_reach: F32 = 7

// `began_at` is the butter's temperature as the first flap was lifted.
pub type Folding {
  pub readonly fold: Fold,
  pub readonly began_at: F32,
  rolled: List<Rib>,
  even: List<Rib>,
  stacked: List<Rib>,
  age: F32 = 0,
}

pub fn Folding.new(fold: Fold, slab: Slab, began_at: F32) -> Folding {
  Folding {
    fold,
    began_at,
    rolled: outline.of_slab(slab),
    even: outline.of_slab(Slab(slab.mean_thickness())),
    stacked: outline.of_slab(slab.stacked(fold.panels)),
  }
}

pub fn Folding.step(edit self, seconds: F32) { @age += seconds }

pub fn Folding.is_done(self) -> Bool { @patting() >= 1 }

// This is negative until the last flap has landed, and then rises to 1.
fn Folding.patting(self) -> F32 {
  (@age - F32(@fold.panels - 1) * swing_seconds) / patting_seconds
}

pub fn Folding.ribs(self) -> List<Rib> {
  plan = landing.of(@fold)
  List.filled_by(@rolled.size, edge => {
    @swung(edge, plan.hinges).mix(@landed(edge, plan), smoothstep(0, 1, @patting()))
  })
}

// Any lumps are smoothed out as the first flap rises, or they'd sink through what they landed on.
fn Folding.flat(self, edge: Int) -> Rib {
  @rolled[edge].mix(@even[edge], smoothstep(0, swing_seconds * 0.7, @age))
}

fn Folding.swung(self, edge: Int, hinges: [Hinge]) -> Rib {
  var rib = @flat(edge)
  for turn, hinge in hinges {
    swing = smoothstep(0, 1, @age / swing_seconds - F32(turn)) * pi
    beyond = F32((edge - hinge.edge) * hinge.outward)

    // The flap's tip droops behind on the way up, and falls ahead on the way down.
    droop = sin(swing * 2) * max(beyond, 0) * 0.006
    angle = (swing - droop) * saturate(0.5 + beyond / bend_reach / 2) * F32(hinge.outward)
    pivot = @flat(hinge.edge).at(hinge.level)
    rib = Rib { foot: turned(rib.foot, pivot, angle), head: turned(rib.head, pivot, angle) }
  }

  rib
}

fn turned(point: Vec2, pivot: Vec2, angle: F32) -> Vec2 {
  moved = pivot + (point - pivot).rotate(direction(angle))
  vec2(moved.x, max(moved.y, 0))
}

// Where a rib's specks will be in the finished block.
fn Folding.landed(self, edge: Int, plan: Landing) -> Rib {
  // The hinges to its left say which panel it's in. A rib that's on a hinge isn't part of its flap.
  panel =
    plan.hinges.count(hinge => hinge.edge < edge or (hinge.edge == edge and hinge.outward < 0))
  (berth, along) = (plan.berths[panel], edge * @fold.panels - panel * column_count)
  (bottom, top) = (F32(berth.level) / F32(@fold.panels), F32(berth.level + 1) / F32(@fold.panels))
  if berth.is_overturned {
    stack = @stacked[column_count - along]
    Rib { foot: stack.at(top), head: stack.at(bottom) }
  } else {
    Rib { foot: @stacked[along].at(bottom), head: @stacked[along].at(top) }
  }
}

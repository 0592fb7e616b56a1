// Where each column of specks appears. Whether the pastry is flat, halfway through a fold or baked,
// it's drawn as a row of straight ribs, with one column stretched between each rib and the next.
import shading { Vec2, mix, saturate, sqrt, vec2 }
import ./slab { Slab }

// A column's first row is at its ribs' feet, and its last is at their heads.
pub data Rib { foot: Vec2, head: Vec2 }

pub fn Rib.at(self, height: F32) -> Vec2 { @foot.mix(@head, height) }

pub fn Rib.mix(self, other: Rib, share: F32) -> Rib {
  Rib { foot: @foot.mix(other.foot, share), head: @head.mix(other.head, share) }
}

// A slab as it lies on the counter, with its corners rounded and its layers pinched at the ends.
pub fn of_slab(slab: Slab) -> List<Rib> {
  (edges, right) = (slab.edges(), slab.right())
  List.filled_by(edges.size, edge => {
    (x, height) = (edges[edge], mean_around(slab.thicknesses, edge, 5))
    end = if x - slab.left < right - x { slab.left } else { right }
    rounded_rib(x, height, vec2(end, height * 0.45), min(height * 0.45, 6.5))
  })
}

// An upright rib near x. Within `radius` of the pastry's tip, ribs shrink toward it, and crowd
// together so that the curve is smooth.
fn rounded_rib(x: F32, height: F32, tip: Vec2, radius: F32) -> Rib {
  inset = saturate((x - tip.x).abs() / radius)
  crowding = inset * (2 - inset)
  fullness = sqrt(max(1 - (1 - inset * crowding).powi(2), 0))
  crowded_x = mix(tip.x, x, crowding)
  Rib {
    foot: vec2(crowded_x, tip.y * (1 - fullness).powi(2)),
    head: vec2(crowded_x, mix(tip.y, height, fullness)),
  }
}

// A mean of the columns within `reach` of an edge, in which the nearer ones count for more.
pub fn mean_around(values: [F32], edge: Int, reach: Int) -> F32 {
  var total: F32 = 0, weights: F32 = 0
  for column in max(edge - reach, 0)..min(edge + reach, values.size) {
    weight = F32(reach) - (F32(column - edge) + 0.5).abs()
    total += values[column] * weight
    weights += weight
  }

  total / weights
}

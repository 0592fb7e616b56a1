import ./helpers { play }

type Whim = make(Move) | point(x: u8, y: u8, is_pressing: Bool)

test "whatever a visitor does, the pastry stays whole and in order" (whims: [(Whim, u8); 12]) {
  set_time_limit(5m)
  var world = World()
  play(edit world, [:roll])
  for (whim, steps) in whims {
    match whim {
      :make(move) => world.make(move)
      :point(x, y, is_pressing) => world.point(vec2(F32(x), F32(y)) / 200 - 0.1, is_pressing)
    }

    for _ in 0..steps { world.step(1.0 / 60.0) }
    upright = world.upright_ribs()
    for edge in 1..upright.size { expect upright[edge - 1].foot.x <= upright[edge].foot.x }
    expect world.ribs().all(rib => rib.foot.y >= 0 and rib.head.y >= 0)
    expect world.pastry.slab.thicknesses.all(thickness => 8.99 < thickness <= 22)
    expect world.pastry.block.columns.all(column => column.size == 216)
  }
}

// The page's state: the one world that all of its views show and change.
import shading { Vec2 }
import ./world { Move, World }

// The world holds nothing on the GPU, so a pastry outlasts the loss of one.
pub var now = World()

pub fn step(seconds: F32) { @now.step(seconds) }

pub fn resize(aspect: F32) { @now.resize(aspect) }

pub fn point(uv: Vec2, is_pressing: Bool) { @now.point(uv, is_pressing) }

pub fn make(move: Move) { @now.make(move) }

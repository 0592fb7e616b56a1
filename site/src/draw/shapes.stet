// Small formulas that several shaders use.
import shading { Vec2, saturate, vec2 }

// How far a point is outside a rounded box around the origin. It's negative inside.
pub fn box_distance(at: Vec2, half_size: Vec2, corner: F32) -> F32 {
  outside = at.abs() - half_size + corner
  outside.max(vec2(0, 0)).length() + min(max(outside.x, outside.y), 0) - corner
}

// How much of a pixel a shape covers, where its edge is `distance` away and is `blur` wide.
pub fn coverage(distance: F32, blur: F32) -> F32 { saturate(0.5 - distance / blur) }

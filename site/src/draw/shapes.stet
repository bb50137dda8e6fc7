// Distances to simple shapes, which are negative inside them. Shaders cut their shapes out by
// these.
import shading { Vec2, mix, saturate, vec2 }

// A hexagon that stands on a corner, as a cell does. `radius` reaches the middle of a side.
pub fn to_hexagon(at: Vec2, radius: F32) -> F32 {
  max(at.x.abs(), at.abs().dot(vec2(0.5, 0.8660254))) - radius
}

// How far along a line its nearest point is, from 0.0 to 1.0.
pub fn along(at: Vec2, from: Vec2, to: Vec2) -> F32 {
  saturate((at - from).dot(to - from) / max((to - from).length_squared(), 0.000001))
}

pub fn to_line(at: Vec2, from: Vec2, to: Vec2) -> F32 {
  (at - from.mix(to, along(at, from, to))).length()
}

// A line whose radius changes evenly from one end to the other.
pub fn to_cone(at: Vec2, from: Vec2, from_radius: F32, to: Vec2, to_radius: F32) -> F32 {
  share = along(at, from, to)
  (at - from.mix(to, share)).length() - mix(from_radius, to_radius, share)
}

// How much of a pixel of this size a shape covers, given the distance to the shape.
pub fn coverage(distance: F32, pixel_size: F32) -> F32 { saturate(0.5 - distance / pixel_size) }

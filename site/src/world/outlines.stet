// Plain shapes. Each gives a place's distance to its outline, which is negative inside.
import shading { Vec2, saturate, vec2 }

pub fn disc(at: Vec2, center: Vec2, radius: F32) -> F32 { (at - center).length() - radius }

pub fn ring(at: Vec2, radius: F32, half_width: F32) -> F32 {
  (at.length() - radius).abs() - half_width
}

pub fn rounded_box(at: Vec2, half_size: Vec2, rounding: F32) -> F32 {
  past = at.abs() - half_size + rounding
  past.max(Vec2.zero()).length() + min(max(past.x, past.y), 0) - rounding
}

pub fn stick(at: Vec2, from: Vec2, to: Vec2, half_width: F32) -> F32 {
  along = saturate((at - from).dot(to - from) / (to - from).length_squared())
  (at - from.mix(to, along)).length() - half_width
}

// A triangle that stands on its base, with its tip at the origin.
pub fn peak(at: Vec2, half_width: F32, height: F32) -> F32 {
  max(vec2(at.x.abs(), at.y).dot(vec2(height, -half_width).normalize_or_zero()), at.y - height)
}

// What every shader draws with. A shape is a distance to its outline, which is negative inside.
import shading { Rgb, Rgba, Vec2, black, rgb, saturate, srgb, vec2 }
import ../rules/pictures { Picture }
import ./sky { Sky }

pub const ink = rgb(0.012, 0.008, 0.02)
pub const ash = rgb(0.5, 0.5, 0.53)
pub const ember = rgb(1.6, 0.22, 0.03)
pub const cream = rgb(1, 0.92, 0.76)

const colors: List<Rgb> = Picture.all.map(picture => srgb(picture.hex))

pub fn color_of(picture: Picture) -> Rgb { colors[Int(picture)] }

// The conditions of one frame. `pixel` is the width of a pixel, in the world's units.
pub data Scene { sky: Sky, pixel: F32, seconds: F32 }

// How much of a pixel a shape covers.
pub fn Scene.cover(self, distance: F32) -> F32 { saturate(0.5 - distance / @pixel) }

// The light on something that stands up from the ground.
pub fn Scene.daylight(self) -> Rgb { @sky.beam * 0.3 + @sky.glow * 1.2 + 0.05 }

// Paints over a premultiplied color, and gives another.
pub fn coat(under: Rgba, color: Rgb, coverage: F32) -> Rgba { under.mix(color.opaque(), coverage) }

pub fn disc(at: Vec2, center: Vec2, radius: F32) -> F32 { (at - center).length() - radius }

pub fn ring(at: Vec2, radius: F32, half_width: F32) -> F32 {
  (at.length() - radius).abs() - half_width
}

pub fn rounded_box(at: Vec2, half_size: Vec2, rounding: F32) -> F32 {
  past = at.abs() - half_size + rounding
  past.max(Vec2.zero()).length() + min(max(past.x, past.y), 0) - rounding
}

pub fn stick(at: Vec2, from: Vec2, to: Vec2, half_width: F32) -> F32 {
  along = saturate((at - from).dot(to - from) / (to - from).length_squared())
  (at - from.mix(to, along)).length() - half_width
}

// A triangle that stands on its base, with its tip at the origin.
pub fn peak(at: Vec2, half_width: F32, height: F32) -> F32 {
  max(vec2(at.x.abs(), at.y).dot(vec2(height, -half_width).normalize_or_zero()), at.y - height)
}

// What every shader paints with. The shapes are in world/outlines.stet.
import shading { Rgb, Rgba, black, rgb, saturate, srgb }
import ../rules/pictures { Picture }
import ./sky { Sky }

pub const ink = rgb(0.012, 0.008, 0.02)
pub const ash = rgb(0.5, 0.5, 0.53)
pub const ember = rgb(1.6, 0.22, 0.03)
pub const cream = rgb(1, 0.92, 0.76)

const colors: List<Rgb> = Picture.all.map(picture => srgb(picture.hex))

pub fn color_of(picture: Picture) -> Rgb { colors[Int(picture)] }

// The conditions of one frame. `pixel` is the width of a pixel, in the world's units.
pub data Scene { sky: Sky, pixel: F32, seconds: F32 }

// How much of a pixel a shape covers.
pub fn Scene.cover(self, distance: F32) -> F32 { saturate(0.5 - distance / @pixel) }

// The light on something that stands up from the ground.
pub fn Scene.daylight(self) -> Rgb { @sky.beam * 0.3 + @sky.glow * 1.2 + 0.05 }

// Paints over a premultiplied color, and gives another.
pub fn coat(under: Rgba, color: Rgb, coverage: F32) -> Rgba { under.mix(color.opaque(), coverage) }

// The light that falls on the land, through a day and a night.
import math { tau }
import shading { Rgb, Vec2, cos, direction, rgb, sin, smoothstep }

pub const day_seconds = 220.0

// `beam` is the light of the sun or the moon. `toward` points to it along the ground, and `rise` is
// the slope of its rays. `glow` comes from the rest of the sky, and `night` runs from 0 to 1.
pub data Sky { beam: Rgb, toward: Vec2, rise: F32, glow: Rgb, night: F32 }

// The world begins late in the afternoon.
pub fn Sky.at(seconds: F64) -> Sky {
  angle = F32((seconds / day_seconds + 0.38) % 1.0 * tau)
  height = sin(angle)
  (day, night) = (smoothstep(0.15, 0.9, height), smoothstep(0.1, -0.5, height))
  (noon, sunset, afterglow) = (rgb(1.6, 0.92, 0.55), rgb(2.3, 0.95, 0.42), rgb(1.3, 0.42, 0.62))
  moonlight = rgb(0.15, 0.3, 0.72)
  Sky {
    beam: afterglow.mix(sunset, smoothstep(0, 0.3, height)).mix(noon, day).mix(moonlight, night),
    // The moon retraces the sun's path, so that shadows swing back and never jump.
    toward: direction(-1.57 + cos(angle) * 1.2),
    rise: 0.17 + height.abs() * (0.2 + night * 0.13),
    glow: rgb(0.19, 0.15, 0.42).mix(rgb(0.13, 0.15, 0.4), day).mix(rgb(0.025, 0.045, 0.17), night),
    night,
  }
}

// The light that falls on the land, through a day and a night.
import math { tau }
import shading { Rgb, Vec2, cos, direction, rgb, sin, smoothstep }

pub const day_seconds = 220.0

// `beam` is the light of the sun or the moon. `toward` points to it along the ground, and `rise` is
// the slope of its rays. `glow` comes from the rest of the sky, and `night` runs from 0 to 1.
pub data Sky { beam: Rgb, toward: Vec2, rise: F32, glow: Rgb, night: F32 }

// The world begins late in the afternoon.
pub fn Sky.at(seconds: F64) -> Sky {
  angle = F32((seconds / day_seconds + 0.41) % 1.0 * tau)
  height = sin(angle)
  (day, night) = (smoothstep(0.15, 0.9, height), smoothstep(0.1, -0.4, height))
  sunlight = rgb(1.9, 0.72, 0.3).mix(rgb(1.15, 0.85, 0.6), day) * smoothstep(0, 0.22, height)
  moonlight = rgb(0.13, 0.24, 0.52) * smoothstep(0, -0.3, height)

  // The moon follows the sun's path. They change places at the horizon, where neither gives light.
  across = if height > 0 { cos(angle) } else { -cos(angle) }
  Sky {
    beam: sunlight + moonlight,
    toward: direction(-1.57 + across * 1.2),
    rise: 0.16 + height.abs() * 0.36,
    glow: rgb(0.21, 0.17, 0.36).mix(rgb(0.17, 0.2, 0.36), day).mix(rgb(0.04, 0.065, 0.19), night),
    night,
  }
}

// The colors of the ground: rock, sagebrush, junipers and the river.
import shading { Rgb, Rgba, Vec2, noise, rgb, smoothstep, vec2 }
import ../world/canyons { river_radius }

// The alpha says how much of the place is water.
pub fn color_at(at: Vec2, height: F32, inset: F32, steepness: F32) -> Rgba {
  patches = noise(at / 90 + 7) * 0.6 + noise(at.rotate(vec2(0.03, 0.04))) * 0.4
  grain = noise(at.rotate(vec2(0.5, 0.3)))
  is_level = smoothstep(0.55, 0.15, steepness)
  sage = rgb(0.3, 0.15, 0.085).mix(rgb(0.15, 0.135, 0.08), smoothstep(0.35, 0.7, patches))
  soil = strata(height).mix(sage, is_level * smoothstep(-9, -1, height) * 0.9)
  junipers = smoothstep(0.78, 0.88, grain + (patches - 0.62) * 0.45) * is_level
  willows = smoothstep(river_radius - 17, river_radius - 10, inset + (grain - 0.5) * 12)
  land = (soil * (0.92 + grain * 0.16))
    .mix(rgb(0.06, 0.09, 0.05), junipers * 0.6)
    .mix(rgb(0.08, 0.17, 0.06), willows * 0.85)

  water = smoothstep(river_radius - 7.5, river_radius - 6.3, inset)
  river = rgb(0.09, 0.22, 0.17)
    .mix(rgb(0.02, 0.12, 0.14), smoothstep(river_radius - 7, river_radius - 2, inset))
  land.mix(river, water).with_alpha(water)
}

// The beds of rock, from dark schist at the river, up through the red walls, to the pale rim.
fn strata(height: F32) -> Rgb {
  bed = rgb(0.2, 0.11, 0.13)
    .mix(rgb(0.4, 0.17, 0.1), smoothstep(-68, -56, height))
    .mix(rgb(0.46, 0.11, 0.055), smoothstep(-46, -38, height))
    .mix(rgb(0.56, 0.22, 0.09), smoothstep(-27, -19, height))
    .mix(rgb(0.6, 0.38, 0.22), smoothstep(-13, -6, height))
    .mix(rgb(0.5, 0.16, 0.07), smoothstep(2, 8, height))
  bed * (0.78 + noise(vec2(height * 0.8, 0.5)) * 0.44)
}

// The land, which is painted once for each view of it, and then lit afresh in every frame.
import gpu
import graphics { Extent, Fragment, RenderPass, Sampler, Texture }
import shading {
  Camera2d, Quad, Rgb, Vec2, exp, gray, noise, rgb, rgba, saturate, smoothstep, transparent, vec2,
  vec3,
}
import ../world/canyons { Reach, farthest_outside }
import ./ground
import ./palette { Scene }
import ./sky { Sky }

// The longest shadow. The land is painted this far past the view, since cliffs there shade it.
const shadow_reach: F32 = 110
const shadow_steps = 22

const plain = Sampler { repeats: false, srgb: false, mipmaps: false }

// Both textures cover `area`. `form` has the height, and the slope in x and y. `colors` has the
// color of the ground, and in its alpha how much of it is water.
pub data Land { area: Camera2d, form: Texture, colors: Texture }

// `pixel_size` is the width of one of the screen's pixels, in the world's units.
pub fn Land.paint(reaches: [Reach], view: Camera2d, pixel_size: F32) -> Land {
  area = Camera2d { top_left: view.top_left - shadow_reach, size: view.size + shadow_reach * 2 }
  (width, height) = extents(area.size / pixel_size)
  survey = paint_survey(paint_insets(reaches, area), area, width, height)
  spacing = area.size.x / F32(width)
  form = graphics.create_texture_by_drawing(
    width,
    height,
    transparent,
    sampler: plain,
    (edit pass) => {
      pass.fill(pixel => {
        slope = slope_at(survey, pixel) / spacing
        rgb(survey.load(pixel.column(), pixel.row()).r, slope.x, slope.y)
      })
    },
  )

  colors = graphics.create_texture_by_drawing(
    width,
    height,
    transparent,
    sampler: plain,
    (edit pass) => {
      pass.camera = area
      pass.fill_with_alpha(:replace, pixel => {
        here = survey.load(pixel.column(), pixel.row())
        ground.color_at(
          pixel.position_2d(),
          here.r,
          here.g,
          slope_at(survey, pixel).length() / spacing,
        )
      })
    },
  )

  Land { area, form, colors }
}

pub fn extents(size: Vec2) -> (Extent, Extent) {
  (size.x.to_int_clamped(1, 4096), size.y.to_int_clamped(1, 4096))
}

// Each reach draws how far inside it every place is, and the greatest is kept.
fn paint_insets(reaches: [Reach], area: Camera2d) -> Texture {
  (width, height) = extents(area.size / 3)
  graphics.create_texture_by_drawing(
    width,
    height,
    transparent,
    format: :r16_float,
    sampler: plain,
    (edit pass) => {
      pass.camera = area
      pass.draw_quads(
        gpu.Buffer.of(reaches),
        :max,
        reach => Quad.stroke(reach.from, reach.to, reach.from_radius + farthest_outside),
        (pixel, reach) => rgba(reach.inset(pixel.position_2d()) + farthest_outside, 0, 0, 1),
      )
    },
  )
}

// The height and the inset of every pixel. Slopes are small differences between heights, so these
// have 32 bits.
fn paint_survey(insets: Texture, area: Camera2d, width: Extent, height: Extent) -> Texture {
  graphics.create_texture_by_drawing(
    width,
    height,
    transparent,
    format: :rg32_float,
    sampler: plain,
    (edit pass) => {
      pass.camera = area
      pass.fill(pixel => {
        inset = pixel.sample(insets, pixel.uv).r - farthest_outside
        rgb(canyons.height(pixel.position_2d(), inset), inset, 0)
      })
    },
  )
}

// How much the ground rises across one pixel.
fn slope_at(survey: Texture, pixel: Fragment) -> Vec2 {
  (x, y) = (Int(pixel.column()), Int(pixel.row()))
  vec2(
    survey.load(x + 1, y).r - survey.load(x - 1, y).r,
    survey.load(x, y + 1).r - survey.load(x, y - 1).r,
  ) / 2
}

pub fn Land.covers(self, view: Camera2d) -> Bool {
  [view.top_left, view.top_left + view.size].all(
    corner => (@uv(corner) - 0.5).max_abs_component() <= 0.5
  )
}

fn Land.uv(self, at: Vec2) -> Vec2 { (at - @area.top_left) / @area.size }

fn Land.height(self, at: Vec2) -> F32 { @form.sample(@uv(at)).r }

pub fn Land.draw_exposure(self, edit pass: RenderPass, sky: Sky) {
  pass.fill(pixel => gray(@exposure(pixel.position_2d(), sky)))
}

// `exposure` and `lamps` cover the same view as the pass.
pub fn Land.draw(self, edit pass: RenderPass, exposure: Texture, lamps: Texture, scene: Scene) {
  pass.fill(pixel => {
    (beam, lamplight) = (pixel.sample(exposure, pixel.uv).r, pixel.sample(lamps, pixel.uv).rgb())
    lit = @lit(pixel.position_2d(), scene.sky, beam, lamplight, scene.seconds)
    vignette = 1.1 - (pixel.uv - 0.5).length_squared() * 0.9
    (lit * vignette).map(film_curve)
  })
}

// Lets bright light fade gently to white.
fn film_curve(amount: F32) -> F32 { 1 - exp(-amount * 0.8) }

// How much of the beam reaches a place. It looks along the ray for ground that stands above it.
fn Land.exposure(self, at: Vec2, sky: Sky) -> F32 {
  start = @height(at)
  var clearance: F32 = 1
  for step in 1..=shadow_steps {
    distance = (F32(step) / shadow_steps).pow(1.6) * shadow_reach + 1
    gap = start + distance * sky.rise - @height(at + sky.toward * distance)
    clearance = min(clearance, gap / (distance * 0.07 + 0.8))
  }

  smoothstep(-1, 1, clearance)
}

// The ground's color under the sky, with `lamps` as any other light that falls on it.
fn Land.lit(self, at: Vec2, sky: Sky, exposure: F32, lamps: Rgb, seconds: F32) -> Rgb {
  (form, color) = (@form.sample(@uv(at)), @colors.sample(@uv(at)))
  normal = vec3(-form.g, -form.b, 1).normalize_or_zero()
  facing =
    saturate(normal.dot(vec3(sky.toward.x, sky.toward.y, sky.rise + 0.15).normalize_or_zero()))

  // Less of the sky is seen from a cliff or from deep in a canyon, where a blue haze collects.
  depth = saturate(-form.r / 75)
  openness = (0.45 + normal.z * 0.55) * (1 - depth * 0.3)
  light = sky.beam * (facing * exposure) + sky.glow * openness

  // Red rock would turn blue light to mud, so the moon and the lamps see mostly how pale it is, and
  // a lamp crowds out the daylight.
  paleness = (color.r + color.g) * 0.55
  var lit = color.rgb().mix(gray(paleness), sky.night * 0.75) * light + sky.glow * (depth * 0.035)

  lit = lit / (1 + (lamps.r + lamps.g + lamps.b) * 1.3)
    + lamps * (paleness * (0.3 + facing * 1.1 + exposure * 0.5) + 0.04)
  if color.a > 0 {
    ripples = noise(at * 0.45 + vec2(seconds, 0)) * noise(at * 0.33 - vec2(0, seconds * 0.7))
    lit += (
      sky.glow * rgb(0.06, 0.22, 0.2) + rgb(0.005, 0.04, 0.07) * sky.night
        + (sky.beam * exposure + sky.glow) * (ripples.powi(4) * 0.5)
    ) * (color.a * 0.6)
  }

  lit
}

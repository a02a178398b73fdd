// Storm clouds, their rain and their lightning.
import gpu
import graphics { RenderPass }
import shading {
  Quad, Rgba, Vec2, direction, exp, noise, random, rgb, saturate, sin, smoothstep, transparent,
  vec2, white,
}
import ../world/outlines { stick }
import ../world/storms { Storm, Strike, storm_radius }
import ./palette { Scene, coat, ink }

pub const lightning = rgb(0.7, 0.75, 1)

// A cloud is drawn this far up the screen from the ground that it rains on.
const altitude = vec2(0, -75)

const bolt_pieces = 9

data Cloud { at: Vec2, strength: F32, flash: F32 }
data Zigzag { from: Vec2, to: Vec2, flash: F32 }

// How bright a strike is. It flickers as it dies away.
pub fn flash_of(strike: Strike) -> F32 {
  exp(-F32(strike.age) / 16) * (0.8 + sin(F32(strike.age) * 0.5 + 1.5) * 0.2)
}

pub fn draw_clouds(edit pass: RenderPass, storms: [Storm], scene: Scene) {
  clouds = storms.map(storm => Cloud {
    at: storm.at,
    strength: storm.strength(),
    flash: storm.strike.map(flash_of) else 0,
  })

  pass.draw_quads(
    gpu.Buffer.of(clouds),
    :premultiplied,
    cloud => Quad.square(cloud.at + altitude / 2, storm_radius * 1.45),
    (pixel, cloud) => cloud.color_at(pixel.position_2d() - cloud.at, scene),
  )
}

fn Cloud.color_at(self, at: Vec2, scene: Scene) -> Rgba {
  gloom = smoothstep(1.2, 0.5, (at * vec2(1, 1.25)).length() / storm_radius) * @strength
  rain = smoothstep(
    0.72,
    0.95,
    noise(vec2((at.x + at.y * 0.25) * 0.55, at.y * 0.045 - scene.seconds * 9)),
  )
  ground = coat(
    coat(transparent, ink, gloom * 0.7),
    scene.daylight() * 0.3 + lightning * 0.2,
    rain * gloom * 0.55,
  )

  // A billow is lit where the cloud thins toward the light.
  thickness = @thickness(at - altitude, scene.seconds)
  sunward = @thickness(at - altitude + scene.sky.toward * 7, scene.seconds)
  lit = smoothstep(-0.22, 0.4, thickness - sunward)
  color = (scene.sky.glow * 0.2 + 0.008) * (0.6 + thickness)
    + (scene.sky.beam * 0.16 + rgb(0.03, 0.04, 0.08)) * lit
    + lightning * (@flash * saturate(thickness) * (1 - lit) * 0.7)
  coat(ground, color, smoothstep(-0.02, 0.22, thickness) * 0.86)
}

fn Cloud.thickness(self, at: Vec2, seconds: F32) -> F32 {
  churn = at + @at * 0.5
  billows = puff(churn / 62 + vec2(seconds * 0.08, 0)) * 0.55
    + puff(churn.rotate(vec2(0.03, 0.021)) - vec2(0, seconds * 0.15)) * 0.3
    + puff(churn.rotate(vec2(0.04, -0.075)) + seconds * 0.2) * 0.13
  billows - 0.7 + @strength * 1.2 - ((at * vec2(1, 1.75)).length() / storm_radius).powi(2) * 0.7
}

// Folding noise at its middle gives round heaps with creases between them.
fn puff(at: Vec2) -> F32 { (noise(at) * 2 - 1).abs() }

pub fn draw_bolts(edit pass: RenderPass, storms: [Storm], scene: Scene) {
  pass.draw_quads(
    gpu.Buffer.of(storms.flat_map(bolt)),
    :add,
    zigzag => Quad.stroke(zigzag.from, zigzag.to, 14),
    (pixel, zigzag) => {
      distance = stick(pixel.position_2d(), zigzag.from, zigzag.to, 0)
      light = white * (scene.cover(distance - 1.4) * 3) + lightning * (exp(-distance / 2.6) * 0.6)

      // The screen clips a color before it blends it, so fading by alpha would turn the bolt gray.
      (light * zigzag.flash).opaque()
    },
  )
}

fn bolt(storm: Storm) -> List<Zigzag> {
  strike = storm.strike else return []
  if strike.age > 70 { return [] }
  top = (storm.at + altitude).mix(strike.at + altitude * 1.6, 0.6)
  bends = List.filled_by(bolt_pieces + 1, k => {
    jolt = direction(random(storm.age - strike.age + k) * 7) * F32(min(bolt_pieces - k, 2) * 5)
    top.mix(strike.at, F32(k) / bolt_pieces) + jolt
  })

  List.filled_by(bolt_pieces, k => Zigzag {
    from: bends[k],
    to: bends[k + 1],
    flash: flash_of(strike),
  })
}

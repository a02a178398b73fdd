// The ranch houses.
import gpu
import graphics { RenderPass }
import shading { Quad, Rgba, Vec2, exp, random, rgb, transparent, vec2 }
import ../world/world { World }
import ./shapes { Scene, coat, cream, ink, peak, rounded_box }

// `quirk` is a number from 0 to 1 that makes each house a little different.
data House { at: Vec2, quirk: F32 }

pub fn draw(edit pass: RenderPass, world: World, scene: Scene) {
  ranches = world.network.chart.ranches
  pass.draw_quads(
    gpu.Buffer.of(List.filled_by(ranches.size, k => House { at: ranches[k].at, quirk: random(k) })),
    :premultiplied,
    house => Quad.square(house.at, 9),
    (pixel, house) => house.color_at(pixel.position_2d() - house.at, scene),
  )
}

fn House.color_at(self, at: Vec2, scene: Scene) -> Rgba {
  half_width = 2.4 + @quirk * 0.9
  walls = rounded_box(at - vec2(0, 1.4), vec2(half_width, 1.9), 0.2)
  roof = peak(at + vec2(0, 4), half_width + 1.3, 3.7)
  shadow = rounded_box(at + scene.sky.toward * 2.6 - vec2(0, 1), vec2(half_width + 0.8, 2.8), 2)
  window = rounded_box(at - vec2(0, 1.3), vec2(0.9, 0.9), 0.1)

  var color = coat(transparent, ink, scene.cover(min(shadow, min(walls, roof) - 0.6)) * 0.55)
  color = coat(color, rgb(0.5, 0.36, 0.25) * scene.daylight(), scene.cover(walls))
  color = coat(color, cream * scene.daylight() * (0.75 + @quirk * 0.3), scene.cover(roof))
  coat(color, ink.mix(rgb(1.6, 0.9, 0.35), scene.sky.night), scene.cover(window))
}

// The relay towers.
import gpu
import graphics { RenderPass }
import shading { Quad, Rgba, Vec2, transparent, vec2 }
import ../world/world { World }
import ./shapes { Scene, coat, cream, disc, ink, ring, stick }

data Tower { at: Vec2 }

pub fn draw(edit pass: RenderPass, world: World, scene: Scene) {
  pass.draw_quads(
    gpu.Buffer.of(world.network.chart.relays.map(at => Tower { at })),
    :premultiplied,
    tower => Quad.square(tower.at, 22),
    (pixel, tower) => tower.color_at(pixel.position_2d() - tower.at, scene),
  )
}

fn Tower.color_at(self, at: Vec2, scene: Scene) -> Rgba {
  metal = cream * (scene.daylight() * 0.7 + 0.2)
  mast = lattice(vec2(at.x.abs(), at.y))
  var color = coat(transparent, ink, scene.cover(mast - 0.7) * 0.6)
  color = coat(color, metal, scene.cover(mast))
  color = coat(color, ink, scene.cover(at.length() - 5.6))
  coat(color, metal, scene.cover(min(ring(at, 4.3, 0.55), at.length() - 1.3)))
}

// The right half of a mast, with a leg and two braces.
fn lattice(at: Vec2) -> F32 {
  leg = stick(at, vec2(0.6, 3), vec2(4.6, 17), 0.45)
  min(
    leg,
    min(stick(at, vec2(0, 13), vec2(4.6, 17), 0.25), stick(at, vec2(0, 13), vec2(2.4, 9.5), 0.25)),
  )
}

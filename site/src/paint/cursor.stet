// What the tool in the viewer's hand is about to do.
import gpu
import graphics { RenderPass }
import shading { Quad, Rgb, Vec2, transparent }
import ../world/hand { Hand, brush_radius }
import ./shapes { Scene, coat, color_of, ink, ring }

data Circle { at: Vec2, radius: F32, color: Rgb }

pub fn draw(edit pass: RenderPass, hand: Hand, scene: Scene) {
  pass.draw_quads(
    gpu.Buffer.of(circles(hand)),
    :premultiplied,
    circle => Quad.square(circle.at, circle.radius + scene.pixel * 5),
    (pixel, circle) => {
      distance = ring(pixel.position_2d() - circle.at, circle.radius, scene.pixel)
      edged = coat(transparent, ink, scene.cover(distance - scene.pixel) * 0.4)
      coat(edged, circle.color, scene.cover(distance))
    },
  )
}

fn circles(hand: Hand) -> List<Circle> {
  at = hand.at else return []
  match hand.tool {
    :brush(picture) => [Circle { at, radius: brush_radius, color: color_of(picture) }]
  }
}

// What the tool in the viewer's hand is about to do.
import gpu
import graphics { RenderPass }
import shading { Quad, Rgb, Vec2, transparent }
import ../rules/chart { Chart }
import ../world/hand { Hand, brush_radius }
import ../world/linework
import ../world/outlines { ring }
import ../world/span { Span }
import ../world/storms { storm_radius }
import ./palette { Scene, ash, coat, color_of, cream, ember, ink }
import ./wires { Wire }

data Circle { at: Vec2, radius: F32, color: Rgb }

// `building` is the relay whose storehouse is drawn under the hand.
pub fn draw(edit pass: RenderPass, hand: Hand, chart: Chart, building: Size?, scene: Scene) {
  at = hand.at else return
  if hand.line_start() is some(start) {
    wires.draw(edit pass, [Wire { span: Span(start, linework.site(chart, at)) }], scene)
  }

  pass.draw_quads(
    gpu.Buffer.of(circles(hand, chart, at, building)),
    :premultiplied,
    circle => Quad.square(circle.at, circle.radius + scene.pixel * 5),
    (pixel, circle) => {
      distance = ring(pixel.position_2d() - circle.at, circle.radius, scene.pixel)
      edged = coat(transparent, ink, scene.cover(distance - scene.pixel) * 0.4)
      coat(edged, circle.color, scene.cover(distance))
    },
  )
}

fn circles(hand: Hand, chart: Chart, at: Vec2, building: Size?) -> List<Circle> {
  match hand.tool {
    :brush(picture) => [Circle { at, radius: brush_radius, color: color_of(picture) }]
    :line => [at, hand.line_start() else at].map(end => Circle {
      at: linework.site(chart, end),
      radius: 14,
      color: cream,
    })
    :shears => [Circle { at, radius: linework.shears_radius, color: ember }]
    :storm => [Circle { at, radius: storm_radius, color: ash }]
    :storehouse => [
      Circle {
        at: building.map(relay => chart.relays[relay]) else linework.site(chart, at),
        radius: linework.snap_radius,
        color: cream,
      },
    ]
  }
}

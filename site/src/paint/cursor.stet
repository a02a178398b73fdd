// What the tool in the viewer's hand is about to do.
import gpu
import graphics { RenderPass }
import shading { Quad, Rgb, Vec2, transparent }
import ../rules/network { Network }
import ../world/hand { Hand, brush_radius, relay_meant }
import ../world/linework
import ../world/outlines { ring }
import ../world/span { Span }
import ../world/storms { storm_radius }
import ./palette { Scene, ash, coat, color_of, cream, ember, ink }
import ./wires { Wire }

data Circle { at: Vec2, radius: F32, color: Rgb }

pub fn draw(edit pass: RenderPass, hand: Hand, network: Network, css_pixel: F32, scene: Scene) {
  at = hand.at else return
  if hand.line_start() is some(start) {
    wires.draw(edit pass, [Wire { span: Span(start, linework.site(network.chart, at)) }], scene)
  }

  pass.draw_quads(
    gpu.Buffer.of(circles(hand, network, at, css_pixel)),
    :premultiplied,
    circle => Quad.square(circle.at, circle.radius + scene.pixel * 5),
    (pixel, circle) => {
      distance = ring(pixel.position_2d() - circle.at, circle.radius, scene.pixel)
      edged = coat(transparent, ink, scene.cover(distance - scene.pixel) * 0.4)
      coat(edged, circle.color, scene.cover(distance))
    },
  )
}

fn circles(hand: Hand, network: Network, at: Vec2, css_pixel: F32) -> List<Circle> {
  chart = network.chart
  match hand.tool {
    :brush(picture) => [Circle { at, radius: brush_radius, color: color_of(picture) }]
    :line => [at, hand.line_start() else at].map(end => Circle {
      at: linework.site(chart, end),
      radius: 14,
      color: cream,
    })
    :shears => [Circle { at, radius: linework.shears_radius, color: ember }]
    :storm => [Circle { at, radius: storm_radius, color: ash }]
    :storehouse => [
      Circle {
        at: relay_meant(network, at, css_pixel).map(relay => chart.relays[relay]) else at,
        radius: linework.snap_radius,
        color: cream,
      },
    ]
  }
}

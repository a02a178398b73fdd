// The lines between relays, and the spurs to the ranches.
import gpu
import graphics { RenderPass }
import shading { Rgba, Vec2, transparent }
import ../rules/chart { Chart }
import ../world/span { Span }
import ./shapes { Scene, coat, cream, ink }

data Wire { span: Span, is_spur: Bool }

pub fn draw(edit pass: RenderPass, chart: Chart, scene: Scene) {
  pass.draw_quads(
    gpu.Buffer.of(wires(chart)),
    :premultiplied,
    wire => wire.span.quad(2 + scene.pixel),
    (pixel, wire) => wire.color_at(pixel.position_2d(), scene),
  )
}

fn wires(chart: Chart) -> List<Wire> {
  spurs = chart.ranches.filter_map(ranch => Wire {
    span: Span(ranch.at, chart.relays[try ranch.home]),
    is_spur: true,
  })

  spurs + chart.lines.map(line => Wire {
    span: Span(chart.relays[line.a], chart.relays[line.b]),
    is_spur: false,
  })
}

fn Wire.color_at(self, at: Vec2, scene: Scene) -> Rgba {
  (along, aside) = @span.locate(at)
  if along < 0 or along > 1 { return transparent }
  metal = cream * (scene.daylight() * 0.7 + 0.1)
  if @is_spur {
    return coat(transparent, metal, scene.cover(aside - 0.2) * 0.14)
  }

  coat(coat(transparent, ink, scene.cover(aside - 1.5) * 0.55), metal, scene.cover(aside - 0.6))
}

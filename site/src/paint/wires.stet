// The lines between relays, and the spurs to the ranches.
import gpu
import graphics { RenderPass }
import shading { Rgba, Vec2, exp, noise, smoothstep, transparent, vec2 }
import ../rules/chart { Chart, Line, fault_ticks }
import ../world/span { Span }
import ./palette { Scene, coat, cream, ember, ink }

// `gap` is the share of a broken wire that's missing from its middle.
pub data Wire { span: Span, is_spur: Bool = false, gap: F32 = 0 }

pub fn draw(edit pass: RenderPass, wires: [Wire], scene: Scene) {
  pass.draw_quads(
    gpu.Buffer.of(wires),
    :premultiplied,
    wire => wire.span.quad(3 + scene.pixel),
    (pixel, wire) => wire.color_at(pixel.position_2d(), scene),
  )
}

pub fn of(chart: Chart) -> List<Wire> {
  spurs = chart.ranches.filter_map(ranch => Wire {
    span: Span(ranch.at, chart.relays[try ranch.home]),
    is_spur: true,
  })

  spurs + chart.lines.map(line => Wire { span: Span.of(line, chart), gap: gap(line) })
}

// The ends spring apart. At the last, a cut line is reeled in, and a struck one knits together.
fn gap(line: Line) -> F32 {
  fault = line.fault else return 0
  age = F32(fault_ticks - fault.ticks_left)
  sprung = 0.18 - exp(-age / 6) * 0.15
  match fault.damage {
    :cut => sprung + smoothstep(120, 0, F32(fault.ticks_left))
    :struck => sprung * smoothstep(-10, 90, F32(fault.ticks_left))
  }
}

fn Wire.color_at(self, at: Vec2, scene: Scene) -> Rgba {
  (along, aside) = @span.locate(at)
  from_end = ((along - 0.5).abs() - @gap / 2) * @span.length()
  if along < 0 or along > 1 or from_end < 0 { return transparent }
  metal = cream * (scene.daylight() * 0.7 + 0.14)
  if @is_spur {
    return coat(transparent, metal, scene.cover(aside - 0.2) * 0.14)
  }

  // The ends of a broken wire smolder.
  flicker = 0.7 + noise(vec2(scene.seconds * 7, at.x)) * 0.6
  heat = if @gap > 0 { exp(-from_end / 22) } else { 0 }
  edged = coat(transparent, ink, scene.cover(aside - 1.5 - heat) * 0.55)
  coat(edged, metal.mix(ember * flicker, heat.sqrt()), scene.cover(aside - 0.6 - heat))
}

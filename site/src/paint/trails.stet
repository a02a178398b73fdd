// The thin trail that a call leaves for as long as its sender is waiting. It fades as hope does.
import gpu
import graphics { RenderPass }
import shading { Rgb, Rgba, Vec2, fract, mix, smoothstep, transparent }
import ../rules/network { Network }
import ../rules/pictures { Picture }
import ../rules/relay { Stop }
import ../world/calls { Call }
import ../world/span { Span }
import ../world/world { World }
import ./palette { Scene, coat, color_of, ink }

// A trail fades over the last of its sender's patience, which is about when an answer is overdue.
const fading_ticks = 220

// It covers the fraction `extent` of its span. `hope` falls from 1 to 0 at the sender's deadline.
data Trail { span: Span, color: Rgb, half_width: F32, extent: F32, hope: F32 }

// Each picture keeps to its own lane of a line, so that their trails don't hide each other.
pub fn lane(network: Network, picture: Picture, from: Stop, to: Stop) -> Span {
  is_line = from is :relay(_) and to is :relay(_)
  sag: F32 = if is_line { (F32(Int(picture)) - 2) * 3.6 } else { 0 }
  Span(network.chart.place(from), network.chart.place(to), lane: sag)
}

pub fn draw(edit pass: RenderPass, world: World, scene: Scene) {
  pass.draw_quads(
    gpu.Buffer.of(trails(world)),
    :premultiplied,
    trail => trail.span.quad(2.5 + scene.pixel),
    (pixel, trail) => trail.color_at(pixel.position_2d(), scene),
  )
}

fn trails(world: World) -> List<Trail> {
  world.calls.map((_, call) => Trail.of(call, world.network))
}

fn Trail.of(call: Call, network: Network) -> Trail {
  (signal, message) = (call.signal, call.signal.message)
  progress = F32(network.now() - signal.sent) / F32(signal.ticks)
  Trail {
    span: lane(network, message.picture, message.from, message.to),
    color: color_of(message.picture),
    half_width: if message.from is :ranch(_) { 0.34 } else { 1 },
    extent: min(progress, if call.is_lost { 0.5 } else { 1 }),
    hope: min(F32(call.deadline - network.now()) / fading_ticks, 1),
  }
}

fn Trail.color_at(self, at: Vec2, scene: Scene) -> Rgba {
  (along, aside) = @span.locate(at)
  if along < 0 or along > @extent { return transparent }

  // Beads creep toward the source, and the thread between them is the first thing to fade.
  bead =
    smoothstep(0.3, 0.15, (fract(along * @span.length() / 11 - scene.seconds * 1.5) - 0.5).abs())
  strength = mix(smoothstep(0.05, 0.8, @hope) * 0.75, smoothstep(-0.05, 0.3, @hope), bead)
  half_width = @half_width * (0.75 + bead * 0.5)
  edged = coat(transparent, ink, scene.cover(aside - half_width * 2) * 0.4)
  coat(edged, @color, scene.cover(aside - half_width)) * strength
}

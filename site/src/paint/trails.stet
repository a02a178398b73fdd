// The thin trail that a call leaves for as long as its sender is waiting. It fades as hope does.
import gpu
import graphics { RenderPass }
import shading { Rgb, Rgba, Vec2, fract, mix, smoothstep, transparent }
import ../rules/network { Network }
import ../rules/pictures { Picture }
import ../rules/relay { Stop }
import ../world/span { Span }
import ./shapes { Scene, coat, color_of, ink }

// A trail fades over the last of its sender's patience, which is about when an answer is overdue.
const fading_ticks = 220

// It covers the fraction `extent` of its span. `hope` falls from 1 to 0 at the sender's deadline.
data Trail { span: Span, color: Rgb, half_width: F32, extent: F32, hope: F32 }

// Each picture keeps to its own lane of a line, so that their trails don't hide each other.
pub fn lane(network: Network, picture: Picture, from: Stop, to: Stop) -> Span {
  is_line = from is :relay(_) and to is :relay(_)
  sag: F32 = if is_line { (F32(Int(picture)) - 2) * 3.6 } else { 0 }
  Span(network.chart.place(from), network.chart.place(to), lane: sag)
}

pub fn draw(edit pass: RenderPass, network: Network, scene: Scene) {
  pass.draw_quads(
    gpu.Buffer.of(trails(network)),
    :premultiplied,
    trail => trail.span.quad(2.5 + scene.pixel),
    (pixel, trail) => trail.color_at(pixel.position_2d(), scene),
  )
}

fn trails(network: Network) -> List<Trail> {
  var found = List<Trail>()
  for ranch, request in network.ledger.open {
    home = network.chart.ranches[ranch].home else continue
    found.push(
      Trail.of(
        network,
        request.picture,
        :ranch(ranch),
        :relay(home),
        request.since,
        request.deadline,
      )
    )
  }

  for at, relay in network.relays.by_number {
    for picture, wait in relay.waits {
      :line(next) = wait.errand.onward else continue
      found.push(
        Trail.of(
          network,
          picture,
          :relay(at),
          :relay(next),
          wait.errand.since,
          wait.errand.deadline,
        )
      )
    }
  }

  found
}

fn Trail.of(
  network: Network,
  picture: Picture,
  from: Stop,
  to: Stop,
  since: Int,
  deadline: Int,
) -> Trail {
  age = F32(network.now() - since)
  farthest: F32 = if network.chart.carries(from, to) { 1 } else { 0.5 }
  Trail {
    span: lane(network, picture, from, to),
    color: color_of(picture),
    half_width: if from is :ranch(_) { 0.34 } else { 1 },
    extent: min(age / F32(network.chart.travel_ticks(from, to)), farthest),
    hope: min(F32(deadline - network.now()) / fading_ticks, 1),
  }
}

fn Trail.color_at(self, at: Vec2, scene: Scene) -> Rgba {
  (along, aside) = @span.locate(at)
  if along < 0 or along > @extent { return transparent }

  // Beads creep toward the source, and the thread between them is the first thing to fade.
  bead =
    smoothstep(0.3, 0.15, (fract(along * @span.length() / 11 - scene.seconds * 1.5) - 0.5).abs())
  strength = mix(smoothstep(0.05, 0.8, @hope) * 0.75, smoothstep(-0.05, 0.3, @hope), bead)
  half_width = @half_width * (0.75 + bead * 0.5)
  edged = coat(transparent, ink, scene.cover(aside - half_width * 2) * 0.4)
  coat(edged, @color, scene.cover(aside - half_width)) * strength
}

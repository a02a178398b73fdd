// The relay towers, and what each is awaiting.
import gpu
import graphics { RenderPass }
import math { tau }
import shading { Quad, Rgb, Rgba, Vec2, direction, saturate, transparent, vec2 }
import ../rules/chart { Chart }
import ../rules/network { Network }
import ../rules/relays { developing_ticks }
import ../world/country { source_radius }
import ../world/outlines { ring, stick }
import ./palette { Scene, coat, color_of, cream, ink }

const tower_arc_radius: F32 = 9

pub fn draw(edit pass: RenderPass, chart: Chart, scene: Scene) {
  pass.draw_quads(
    gpu.Buffer.of(chart.relays),
    :premultiplied,
    top => Quad.square(top, 20),
    (pixel, top) => tower_color(pixel.position_2d() - top, scene),
  )
}

fn tower_color(at: Vec2, scene: Scene) -> Rgba {
  metal = cream * (scene.daylight() * 0.7 + 0.2)
  mast = lattice(vec2(at.x.abs(), at.y))
  var color = coat(transparent, ink, scene.cover(mast - 0.7) * 0.6)
  color = coat(color, metal, scene.cover(mast))
  color = coat(color, ink, scene.cover(at.length() - 5.6))
  coat(color, metal, scene.cover(min(ring(at, 4.3, 0.55), at.length() - 1.3)))
}

// The right half of a mast, with a leg and two braces.
fn lattice(at: Vec2) -> F32 {
  leg = stick(at, vec2(0.6, 3), vec2(4.6, 17), 0.45)
  min(
    leg,
    min(stick(at, vec2(0, 13), vec2(4.6, 17), 0.25), stick(at, vec2(0, 13), vec2(2.4, 9.5), 0.25)),
  )
}

// One picture that a relay is awaiting, shown as an arc around it. Each picture has a fifth of the
// circle, except at its own source, where the arc closes as the picture develops.
data Arc { at: Vec2, radius: F32, middle: Vec2, half_angle: F32, color: Rgb }

// `centers` has the relays whose waits are to be drawn, and the place to draw each around.
pub fn draw_waits(edit pass: RenderPass, network: Network, centers: [(Size, Vec2)], scene: Scene) {
  pass.draw_quads(
    gpu.Buffer.of(arcs(network, centers)),
    :premultiplied,
    arc => Quad.square(arc.at, arc.radius + 4 + scene.pixel),
    (pixel, arc) => arc.color_at(pixel.position_2d() - arc.at, scene),
  )
}

fn arcs(network: Network, centers: [(Size, Vec2)]) -> List<Arc> {
  var found = List<Arc>()
  for center in centers {
    (number, at) = center
    relay = network.relays.by_number.get(number) else continue
    is_source = network.chart.sources.any((_, source) => source == number)
    for picture, wait in relay.waits {
      age = F32(network.now() - wait.errand.since)
      (radius, turn, share) = if wait.errand.onward == :source {
        (source_radius * 1.42, age / developing_ticks / 2, age / developing_ticks)
      } else if is_source {
        (source_radius * 1.66, F32(Int(picture)) / 5, 0.04 * saturate(age / 10))
      } else {
        (tower_arc_radius, F32(Int(picture)) / 5, 0.15 * saturate(age / 10))
      }

      middle = direction((turn - 0.25) * tau)
      found.push(Arc { at, radius, middle, half_angle: share * tau / 2, color: color_of(picture) })
    }
  }

  found
}

fn Arc.color_at(self, at: Vec2, scene: Scene) -> Rgba {
  angle = at.dot(@middle.perpendicular()).atan2(at.dot(@middle))
  distance =
    (at - @middle.rotate(direction(angle.clamp(-@half_angle, @half_angle))) * @radius).length()
  coat(coat(transparent, ink, scene.cover(distance - 3) * 0.8), @color, scene.cover(distance - 2))
}

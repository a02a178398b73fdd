// Signals in flight: thin calls, broad echoes, and the ashen regrets of relays that have given up.
import gpu
import graphics { RenderPass }
import shading {
  Rgb, Rgba, Vec2, exp, fract, mix, noise, saturate, sin, smoothstep, sqrt, transparent, vec2,
  white,
}
import ../rules/network { Network }
import ../rules/pictures { Picture }
import ../rules/traffic { Kind }
import ../world/flights { Flight, reply_afterglow_ticks }
import ../world/span { Span }
import ./cards { Card }
import ./palette { Scene, ash, coat, color_of, ink }
import ./trails { lane }

const slimmest_echo: F32 = 3

// `progress` reaches 1 when the signal arrives, and goes on growing while the streak fades. It
// gains 1 in so many `ticks`. `end` is the fraction of the span at which the signal stops.
pub data Streak {
  kind: Kind,
  picture: Picture,
  span: Span,
  color: Rgb,
  half_width: F32,
  progress: F32,
  ticks: F32,
  end: F32,
}

pub fn Streak.of(flight: Flight, network: Network) -> Streak {
  (signal, message) = (flight.signal, flight.signal.message)
  is_spur = message.from is :ranch(_) or message.to is :ranch(_)
  Streak {
    kind: message.kind,
    picture: message.picture,
    span: lane(network, message.picture, message.from, message.to),
    color: if message.kind == :regret { ash } else { color_of(message.picture) },
    half_width: match message.kind {
      :echo(_) => if is_spur { 1.7 } else { slimmest_echo + sqrt(F32(flight.crowd)) * 0.62 }
      else => if is_spur { 0.7 } else { 1.7 }
    },
    progress: F32(network.now() - signal.sent) / F32(signal.ticks),
    ticks: F32(signal.ticks),
    end: if flight.is_lost { 0.5 } else { 1 },
  }
}

pub fn Streak.head(self) -> Vec2 { @span.point(min(@progress, @end)) }

// How many ticks ago the signal stopped. It's negative while it's still going.
pub fn Streak.ticks_over(self) -> F32 { (@progress - @end) * @ticks }

// An echo on a line carries its picture at its head.
pub fn Streak.cargo(self) -> Card? {
  if @kind is not :echo(_) or @half_width < slimmest_echo or @progress >= @end { return none }
  Card { picture: @picture, at: @head(), radius: @half_width + 5 }
}

pub fn draw(edit pass: RenderPass, streaks: [Streak], scene: Scene) {
  pass.draw_quads(
    gpu.Buffer.of(streaks),
    :premultiplied,
    streak => streak.span.quad(streak.half_width * 1.3 + 2 + scene.pixel),
    (pixel, streak) => streak.color_at(pixel.position_2d(), scene),
  )
}

// How far a place is from the nearest point that the signal has passed, and how many ticks ago it
// passed there.
pub fn Streak.passage(self, at: Vec2) -> (F32, F32) {
  (along, _) = @span.locate(at)
  passed = along.clamp(0, min(@progress, @end))
  ((at - @span.point(passed)).length(), (@progress - passed) * @ticks)
}

fn Streak.color_at(self, at: Vec2, scene: Scene) -> Rgba {
  (distance, age) = @passage(at)
  match @kind {
    :call => @dart(distance, age, scene)
    :echo(_) => @ribbon(distance, age, (at - @span.from).length(), scene)
    :regret => @cinders(distance, age, at, scene)
  }
}

fn Streak.dart(self, distance: F32, age: F32, scene: Scene) -> Rgba {
  freshness = saturate(1 - age / 16)
  color = @color.mix(white, freshness.powi(4) * 0.85)
  color.opaque() * (scene.cover(distance - @half_width * freshness) * freshness)
}

fn Streak.ribbon(self, distance: F32, age: F32, run: F32, scene: Scene) -> Rgba {
  half_width = @half_width * (0.55 + 0.45 * exp(-age / 90))
  across = distance / half_width

  // Chevrons run along it, the way that the echo went.
  ripple = sin(run * 0.22 + across * across * 2.2 - scene.seconds * 14) * 0.5 + 0.5
  core = saturate(1 - across * across) * (exp(-age / 22) * 0.45 + ripple.powi(3) * 0.36)
  color = (@color * saturate(1 - across.powi(3) * 0.4)).mix(white, core * core + core * 0.12)
  edged = coat(transparent, @color * 0.12, scene.cover(distance - half_width * 1.15 - 0.3) * 0.5)
  strength = smoothstep(reply_afterglow_ticks, 70, age)
  coat(edged, color, scene.cover(distance - half_width)) * strength
}

// The trail burns like a fuse, and its ash crumbles away.
fn Streak.cinders(self, distance: F32, age: F32, at: Vec2, scene: Scene) -> Rgba {
  crumbs = smoothstep(0, 0.15, noise(at * 0.3) + 0.15 - age / 130)
  color = @color.mix(white, exp(-age / 8))
  edged = coat(transparent, ink, scene.cover(distance - @half_width - 0.8) * 0.6)
  coat(edged, color, scene.cover(distance - @half_width)) * crumbs
}

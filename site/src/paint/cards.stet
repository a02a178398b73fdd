// The pictures themselves, as cards of any size.
import gpu
import graphics { RenderPass }
import shading { Quad, Rgb, Rgba, Vec2, cos, saturate, sin, smoothstep, transparent, vec2 }
import ../rules/pictures { Picture }
import ../world/outlines { disc, peak, rounded_box }
import ./palette { Scene, coat, color_of, cream, ink }

pub data Card { picture: Picture, at: Vec2, radius: F32, brightness: F32 = 1 }

pub fn draw(edit pass: RenderPass, cards: [Card], scene: Scene) {
  pass.draw_quads(
    gpu.Buffer.of(cards),
    :premultiplied,
    card => Quad.square(card.at, card.radius * 1.35),
    (pixel, card) => card.color_at((pixel.position_2d() - card.at) / card.radius, scene),
  )
}

// Here and below, `at` runs from -1 to 1 across the card.
fn Card.color_at(self, at: Vec2, scene: Scene) -> Rgba {
  close_up = Scene { ..scene, pixel: scene.pixel / @radius }
  edge = rounded_box(at, vec2(1, 1), 0.3)
  tint = color_of(@picture)
  backdrop = (tint * tint * 0.22).mix(tint * 0.85, smoothstep(-1, 1.1, at.y))
  art = backdrop
    .mix(cream.mix(tint, 0.12), close_up.cover(subject(@picture, at, scene.seconds)))
    .mix(tint * tint * 0.1, close_up.cover(skyline(@picture, at.x, scene.seconds) - at.y))

  var color = coat(transparent, ink, smoothstep(0.3, -0.05, edge) * 0.55)
  color = coat(color, tint.mix(cream, 0.2) * @brightness, close_up.cover(edge))
  coat(color, art * @brightness, close_up.cover(edge + 0.07))
}

fn subject(picture: Picture, at: Vec2, seconds: F32) -> F32 {
  match picture {
    :sun => sun(at + vec2(0, 0.1), seconds)
    :pine => pine(at + vec2(sin(seconds) * (0.6 - at.y) * 0.03, 0))
    :fish => fish(at + vec2(0, 0.08 + sin(at.x * 3 + seconds * 3) * 0.035))
    :moon => moon(at + vec2(0, 0.12), seconds)
    :flower => flower(at + vec2(0, 0.1), seconds)
  }
}

// The top of the dark ground along the bottom of each picture.
fn skyline(picture: Picture, x: F32, seconds: F32) -> F32 {
  match picture {
    :sun | :moon => 0.74 - smoothstep(0.3, 0.42, (x + 0.08).abs()) * 0.2
    :fish => 0.68 + sin(x * 7 + seconds) * 0.05
    else => 0.64 + x * x * 0.14
  }
}

fn sun(at: Vec2, seconds: F32) -> F32 {
  rays = max((at.length() - 0.55).abs() - 0.11, (0.3 - cos(at.y.atan2(at.x) * 12 + seconds)) * 0.05)
  min(at.length() - 0.35, rays)
}

fn pine(at: Vec2) -> F32 {
  boughs = min(
    peak(at + vec2(0, 0.76), 0.32, 0.5),
    min(peak(at + vec2(0, 0.52), 0.44, 0.62), peak(at + vec2(0, 0.25), 0.56, 0.7)),
  )
  min(boughs, rounded_box(at - vec2(0, 0.55), vec2(0.07, 0.2), 0))
}

fn fish(at: Vec2) -> F32 {
  body = disc(vec2(at.x, at.y.abs()), vec2(0.16, -0.3), 0.64)
  tail = peak(vec2(at.y, -at.x - 0.25), 0.32, 0.45)
  max(min(body, tail), -disc(at, vec2(0.42, -0.06), 0.06))
}

fn moon(at: Vec2, seconds: F32) -> F32 {
  crescent = max(disc(at, vec2(-0.05, 0), 0.52), -disc(at, vec2(0.2, -0.12), 0.44))
  from_star = (at - vec2(0.42, -0.2)).abs()
  min(crescent, (from_star.x.sqrt() + from_star.y.sqrt() - 0.42 - sin(seconds * 2) * 0.04) * 0.4)
}

fn flower(at: Vec2, seconds: F32) -> F32 {
  petals = at.length() - 0.3 - cos(at.y.atan2(at.x) * 3 + seconds * 0.4).abs().sqrt() * 0.3
  stem = rounded_box(at - vec2(0, 0.65), vec2(0.035, 0.25), 0)
  max(min(petals * 0.7, stem), 0.03 - (at.length() - 0.17).abs())
}

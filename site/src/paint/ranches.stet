// The ranch houses. A ring shows that one is waiting, and its roof takes the color of what it gets.
// A gray cross rises from one whose request has expired.
import gpu
import graphics { RenderPass }
import shading {
  Quad, Rgb, Rgba, Vec2, black, exp, random, rgb, saturate, sin, smoothstep, transparent, vec2,
}
import ../world/households { admiring_ticks }
import ../world/outlines { peak, ring, rounded_box, stick }
import ../world/world { World }
import ./cards { Card }
import ./palette { Scene, ash, coat, color_of, cream, ink }

// How long a roof keeps its color, and how long a cross is seen.
const delight_ticks = 900
const grief_ticks = 130

// `quirk` makes each house a little different. It runs from 0 to 1, as `delight` and `grief` do.
// `wanted` is clear unless the ranch is waiting.
pub data House {
  at: Vec2,
  quirk: F32,
  wanted: Rgba = transparent,
  received: Rgb = black,
  delight: F32 = 0,
  grief: F32 = 0,
}

pub fn houses(world: World) -> List<House> {
  List.filled_by(world.households.size, ranch => House.of(world, ranch))
}

fn House.of(world: World, ranch: Size) -> House {
  var house = House { at: world.network.chart.ranches[ranch].at, quirk: random(ranch) }
  if world.network.ledger.open.get(ranch) is some(request) {
    house.wanted = color_of(request.picture).opaque()
  }

  last = world.households[ranch].memory else return house
  age = F32(world.now() - last.at)
  house.received = color_of(last.picture)
  match last.outcome {
    :answered => house.delight = saturate(1 - age / delight_ticks)
    :expired => house.grief = saturate(1 - age / grief_ticks)
  }

  house
}

// A picture springs up over each ranch that has just received it.
pub fn admired_cards(world: World) -> List<Card> {
  var admired = List<Card>()
  for ranch, household in world.households {
    last = household.memory else continue
    age = F32(world.now() - last.at)
    if last.outcome == :expired or age >= admiring_ticks { continue }
    spring = 1 - exp(-age / 7) * sin(age * 0.3 + 1.5)
    size = spring * smoothstep(admiring_ticks, admiring_ticks - 40, age)
    at = world.network.chart.ranches[ranch].at - vec2(0, 4 * size)
    admired.push(Card { picture: last.picture, at, radius: 0.1 + 7.5 * size })
  }

  admired
}

pub fn draw(edit pass: RenderPass, houses: [House], scene: Scene) {
  pass.draw_quads(
    gpu.Buffer.of(houses),
    :premultiplied,
    house => Quad.square(house.at, 9),
    (pixel, house) => {
      at = pixel.position_2d() - house.at
      house.with_ring(house.color_at(at, scene), at, scene)
    },
  )
}

fn House.color_at(self, at: Vec2, scene: Scene) -> Rgba {
  half_width = 2.4 + @quirk * 0.9
  walls = rounded_box(at - vec2(0, 1.4), vec2(half_width, 1.9), 0.2)
  roof = peak(at + vec2(0, 4), half_width + 1.3, 3.7)
  shadow = rounded_box(at + scene.sky.toward * 2.6 - vec2(0, 1), vec2(half_width + 0.8, 2.8), 2)
  window = rounded_box(at - vec2(0, 1.3), vec2(0.9, 0.9), 0.1)
  (light, tint) = (scene.daylight(), smoothstep(0, 0.6, @delight))

  var color = coat(transparent, ink, scene.cover(min(shadow, min(walls, roof) - 0.6)) * 0.55)
  color = coat(color, (rgb(0.5, 0.36, 0.25) * light).mix(@received * 0.4, tint), scene.cover(walls))
  color =
    coat(color, (cream * light * (0.75 + @quirk * 0.3)).mix(@received, tint), scene.cover(roof))
  coat(color, ink.mix(rgb(1.6, 0.9, 0.35), max(scene.sky.night, tint)), scene.cover(window))
}

fn House.with_ring(self, house: Rgba, at: Vec2, scene: Scene) -> Rgba {
  breath = sin(scene.seconds * 4 + @quirk * 6)
  coat(house, @wanted.rgb(), scene.cover(ring(at, 6.2 + breath * 0.5, 0.34)) * @wanted.a)
}

pub fn draw_crosses(edit pass: RenderPass, houses: [House], scene: Scene) {
  pass.draw_quads(
    gpu.Buffer.of(houses.filter(house => house.grief > 0)),
    :premultiplied,
    house => Quad.square(house.at, 20 + scene.pixel),
    (pixel, house) => house.cross_at(pixel.position_2d() - house.at, scene),
  )
}

fn House.cross_at(self, at: Vec2, scene: Scene) -> Rgba {
  cross = stick((at + vec2(0, 14 - @grief * 10)).abs(), Vec2.zero(), vec2(3, 3), 0.9)
  strength = smoothstep(0, 0.4, @grief)

  // A solid dark edge sets it off from a cloud that's as pale as it is.
  edged = coat(transparent, ink, scene.cover(cross - 0.9 - scene.pixel / 2) * strength)
  coat(edged, ash * 1.5, scene.cover(cross) * strength)
}

// The storehouses: whitewashed adobe under a tiled roof, with a lantern on top and a bay for each
// copy.
import gpu
import graphics { RenderPass }
import shading {
  Quad, Rgb, Rgba, Vec2, black, mix, rgb, saturate, sin, smoothstep, transparent, vec2, white,
}
import ../rules/pictures { Picture }
import ../rules/storehouse { keeping_ticks }
import ../world/facade { Facade, edge_width, lantern, scale_at }
import ../world/outlines { disc, ring, rounded_box }
import ../world/world { World }
import ./cards { Card }
import ./palette { Scene, coat, color_of, cream, ink }

const flash_ticks = 45

// These are measured from the relay, on a building whose `scale` is 1.
const middle_bay = vec2(0, 8.5)
const bay_spacing: F32 = 18
const bay_radius: F32 = 8

pub const lamplight = rgb(1.6, 1, 0.42)

// `flash` falls from 1 to 0 after it has answered, and `answer` is that picture's color.
pub data Building { relay: Size, at: Vec2, scale: F32, flash: F32 = 0, answer: Rgb = black }

pub fn buildings(world: World, css_pixel: F32) -> List<Building> {
  world.network.relays.storehouses.keys()
    .map(relay => Building.of(world, relay, scale_at(css_pixel)))
}

fn Building.of(world: World, relay: Size, scale: F32) -> Building {
  building = Building { relay, at: world.network.chart.relays[relay], scale }
  latest = world.flights.last_where(flight => {
    message = flight.signal.message
    message.kind is :echo(origin) and origin.storehouse == relay and message.from == :relay(relay)
  })

  signal = latest?.signal else return building
  flash = saturate(1 - F32(world.now() - signal.sent) / flash_ticks)
  Building { ..building, flash, answer: color_of(signal.message.picture) }
}

pub fn Building.lantern(self) -> Vec2 { @at + lantern * @scale }

// The copies stand in the bays in the toolbar's order, and dim as they age.
pub fn Building.cards(self, world: World) -> List<Card> {
  var shown = List<Card>()
  for picture in Picture.all {
    made = world.network.relays.copy_at(@relay, picture, world.now()) else continue
    shown.push(Card {
      picture,
      at: @at + (middle_bay + vec2(F32(shown.size - 1) * bay_spacing, 0)) * @scale,
      radius: bay_radius * @scale,
      brightness: mix(1, 0.5, F32(world.now() - made) / keeping_ticks).powi(2),
    })
  }

  shown
}

pub fn draw(edit pass: RenderPass, buildings: [Building], scene: Scene) {
  pass.draw_quads(
    gpu.Buffer.of(buildings),
    :premultiplied,
    building => Quad.square(building.at, 76 * building.scale),
    (pixel, building) => building.color_at(
      (pixel.position_2d() - building.at) / building.scale,
      Scene { ..scene, pixel: scene.pixel / building.scale },
    ),
  )
}

fn Building.color_at(self, at: Vec2, scene: Scene) -> Rgba {
  shape = Facade.of(at)
  Facade { walls, step, roof, tower, cap } = shape
  outline = shape.outline()
  bays = rounded_box(
    vec2(min(at.x.abs(), (at.x.abs() - bay_spacing).abs()), at.y) - middle_bay,
    vec2(bay_radius, bay_radius) - 0.8,
    2.4,
  )

  // Its own lamps keep it bright at night.
  light = scene.daylight().mix(white * 0.95, 0.8).mix(@answer.mix(white, 0.6) * 2.5, @flash.powi(2))
  adobe = cream * light * (0.7 + 0.45 * smoothstep(-4, 3, at.y))
  ribs = sin(at.x / (at.y + 42) * 40) * smoothstep(3, 1, scene.pixel)
  tiles = rgb(0.03, 0.55, 0.5) * light * (1.15 + ribs * 0.22 - at.x * 0.008)

  var color = @aura(at, outline, scene)
  color = coat(color, ink, scene.cover(outline - edge_width) * 0.9)
  color = coat(color, adobe, scene.cover(min(walls, tower)))
  color = coat(color, rgb(0.5, 0.3, 0.18) * light, scene.cover(min(step, bays - 1)))
  color = coat(color, rgb(0.05, 0.025, 0.02), scene.cover(bays))
  color = coat(color, tiles, scene.cover(min(roof, cap)))
  color = coat(color, ink, scene.cover(disc(at, lantern, 4.2)))
  coat(color, lamplight, scene.cover(disc(at, lantern, 3)))
}

// A shadow sets it off from the land, and a ring spreads from it when it answers.
fn Building.aura(self, at: Vec2, outline: F32, scene: Scene) -> Rgba {
  shadow = coat(transparent, ink, smoothstep(16, 0, outline) * 0.85)
  wave = ring(at, 70 - 36 * @flash.powi(2), 3 * @flash)
  coat(shadow, @answer.mix(white, 0.3), scene.cover(wave) * @flash)
}

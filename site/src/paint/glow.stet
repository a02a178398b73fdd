// The light that the network throws on the land: from crazes, echoes, sources, storehouses, storms
// and windows. It's soft, so it's drawn on a small texture, which the land's shader reads.
import gpu
import graphics { RenderPass }
import shading { Quad, Rgb, Rgba, Vec2, exp, noise, rgb, saturate, smoothstep, vec2 }
import ../world/crazes { Craze, fading_ticks }
import ../world/flights { reply_afterglow_ticks }
import ../world/world { World }
import ./palette { Scene, color_of }
import ./ranches { House }
import ./storehouses { Building, lamplight }
import ./streaks { Streak }
import ./weather { flash_of, lightning }

const candlelight = rgb(1, 0.5, 0.16)

data Lamp { at: Vec2, radius: F32, color: Rgb }

// `front` is how far a craze has spread, and `surge` is how bright its edge still is.
data Stain { at: Vec2, front: F32, surge: F32, color: Rgb }

pub fn draw(
  edit pass: RenderPass,
  world: World,
  houses: [House],
  buildings: [Building],
  streaks: [Streak],
  scene: Scene,
) {
  // Overlapping dabs of the brush would add up to a glare, so stains keep only the brightest.
  pass.draw_quads(
    gpu.Buffer.of(world.crazes.map(Stain.of)),
    :max,
    stain => Quad.square(stain.at, stain.front + 24),
    (pixel, stain) => stain.light_at(pixel.position_2d(), scene),
  )
  pass.draw_quads(
    gpu.Buffer.of(
      houses.map(house => window_lamp(house, scene))
        + buildings.map(storehouse_lamp)
        + source_lamps(world)
        + storm_lamps(world)
    ),
    :add,
    lamp => Quad.square(lamp.at, lamp.radius),
    (pixel, lamp) => lamp.color.with_alpha(
      falloff((pixel.position_2d() - lamp.at).length() / lamp.radius)
    ),
  )
  pass.draw_quads(
    gpu.Buffer.of(streaks.filter(streak => streak.kind != :regret)),
    :add,
    streak => streak.span.quad(glow_radius(streak)),
    (pixel, streak) => streak_light(streak, pixel.position_2d()),
  )
}

fn falloff(distance: F32) -> F32 { saturate(1 - distance).powi(3) }

fn Stain.of(craze: Craze) -> Stain {
  strength = smoothstep(fading_ticks, -30, F32(craze.age - craze.spreading_ticks))
  surge = smoothstep(1.2, 0.6, F32(craze.age) / F32(craze.spreading_ticks))
  Stain { at: craze.at, front: craze.front(), surge, color: color_of(craze.picture) * strength }
}

fn Stain.light_at(self, at: Vec2, scene: Scene) -> Rgba {
  mottle = noise(at / 26 + vec2(scene.seconds * 0.6, 0))
  inside = @front - (at - @at).length() + (mottle - 0.5) * 16
  body = (0.3 + mottle * 0.3) * exp(-max(inside, 0) / 110)
  (
    @color * (smoothstep(-12, 6, inside) * (body + @surge * exp(-max(inside, 0) / 22) * 0.55))
  ).opaque()
}

fn window_lamp(house: House, scene: Scene) -> Lamp {
  color = candlelight * (scene.sky.night * (0.15 + house.quirk * 0.45) * (1 - house.delight))
    + house.received * (house.delight.powi(2) * 0.4 + house.delight.powi(24))
  Lamp { at: house.at, radius: 18 + house.delight * 16, color }
}

fn storehouse_lamp(building: Building) -> Lamp {
  color = lamplight * 0.9 + building.answer * (building.flash * 4)
  Lamp { at: building.at, radius: 120 * building.scale, color }
}

fn source_lamps(world: World) -> List<Lamp> {
  chart = world.network.chart
  chart.sources.map((picture, source) => {
    developing =
      F32(world.now() - (world.network.relays.errand(source, picture)?.since else world.now()))
    color = color_of(picture) * (0.7 + developing / 60)
    Lamp { at: chart.relays[source], radius: 105 + developing / 3, color }
  })
}

fn storm_lamps(world: World) -> List<Lamp> {
  world.storms.filter_map(storm => {
    strike = try storm.strike
    Lamp { at: strike.at, radius: 420, color: lightning * (flash_of(strike) * 5) }
  })
}

fn glow_radius(streak: Streak) -> F32 { 8 + streak.half_width * 9 }

fn streak_light(streak: Streak, at: Vec2) -> Rgba {
  (distance, age) = streak.passage(at)
  strength = if streak.kind == :call {
    smoothstep(24, 0, age) * 0.8
  } else {
    smoothstep(reply_afterglow_ticks, 0, age) * (0.5 + exp(-age / 25))
      * min(streak.half_width / 7, 1.2)
  }

  streak.color.with_alpha(falloff(distance / glow_radius(streak)) * strength)
}

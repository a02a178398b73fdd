// Draws a frame of the world, from the ground up.
import browser
import gpu
import graphics { Frame, RenderPass }
import shading { Camera2d, Rgb, black, exp, gray, transparent, vec2 }
import ../world/world { World }
import ../world/country { source_radius }
import ./cards { Card }
import ./land { Land, extents }
import ./ranches
import ./relays
import ./shapes { Scene }
import ./streaks { Streak }
import ./trails
import ./wires
import ./sky { Sky }

// It keeps the painted land, and the view and width in pixels that it was painted for.
pub type Painter { land: Land, view: Camera2d, width: Int }

pub fn Painter.new(world: World, view: Camera2d, canvas: HTMLCanvasElement) -> Painter {
  land = Land.paint(world.country.canyons, view, view.size.x / F32(max(canvas.width, 1)))
  Painter { land, view, width: canvas.width }
}

pub fn Painter.suits(self, view: Camera2d, canvas: HTMLCanvasElement) -> Bool {
  @view == view and @width == canvas.width
}

pub fn Painter.draw(self, world: World, canvas: HTMLCanvasElement) {
  var frame = Frame.new(canvas)
  (land, sky) = (@land, Sky.at(world.seconds()))

  // An F32 can't count the seconds of a long visit finely enough, so ripples start over hourly.
  seconds = F32(world.seconds() % 3600.0)
  (width, height) = extents(vec2(F32(frame.width), F32(frame.height)) / 2)
  exposure = frame.render_to_texture(
    width,
    height,
    transparent,
    format: :r16_float,
    (edit pass) => {
      pass.camera = @view
      pass.fill(pixel => gray(land.exposure(pixel.position_2d(), sky)))
    },
  )

  frame.render_to_screen(black, (edit pass) => {
    pass.camera = @view
    pass.fill(pixel => {
      lit = land.lit(pixel.position_2d(), sky, pixel.sample(exposure, pixel.uv).r, black, seconds)
      vignette = 1.1 - (pixel.uv - 0.5).length_squared() * 0.9
      (lit * vignette).map(film_curve)
    })

    draw_network(edit pass, world, Scene { sky, pixel: @view.size.x / F32(@width), seconds })
  })
}

fn draw_network(edit pass: RenderPass, world: World, scene: Scene) {
  (network, chart) = (world.network, world.network.chart)
  flying = world.flights.map(flight => Streak.of(flight, network))
  wires.draw(edit pass, chart, scene)
  trails.draw(edit pass, network, scene)
  ranches.draw(edit pass, gpu.Buffer.of(ranches.houses(world)), scene)
  streaks.draw(edit pass, flying, scene)
  relays.draw(edit pass, chart, scene)
  relays.draw_waits(edit pass, network, scene)
  sources = chart.sources.map((picture, relay) => Card {
    picture,
    at: chart.relays[relay],
    radius: source_radius,
  })

  cards.draw(
    edit pass,
    ranches.admired_cards(world) + sources + flying.filter_map(Streak.cargo),
    scene,
  )
}

// Lets bright light fade gently to white.
fn film_curve(amount: F32) -> F32 { 1 - exp(-amount * 0.8) }

// Draws a frame of the world, from the ground up.
import browser
import graphics { Frame, RenderPass, Texture }
import shading { Camera2d, black, exp, gray, transparent, vec2 }
import ../world/country { source_radius }
import ../world/hand { Hand }
import ../world/world { World }
import ./cards { Card }
import ./cursor
import ./glow
import ./land { Land, extents }
import ./palette { Scene }
import ./ranches
import ./relays
import ./sky { Sky }
import ./sparks
import ./storehouses { Building }
import ./streaks { Streak }
import ./trails
import ./weather
import ./wires

// Painting the land is slow, so while the view is moving, an old painting does for so many frames.
const settling_frames = 8

// `width` is the canvas's, in pixels, and `still_frames` counts from when it or the view changed.
pub type Painter { land: Land, view: Camera2d, width: Int, still_frames: Int }

pub fn Painter.new(world: World, view: Camera2d, canvas: HTMLCanvasElement) -> Painter {
  land = Land.paint(world.country.canyons, view, view.size.x / F32(max(canvas.width, 1)))
  Painter { land, view, width: canvas.width, still_frames: settling_frames }
}

// Call this before each frame.
pub fn Painter.aim(edit self, world: World, view: Camera2d, canvas: HTMLCanvasElement) {
  @still_frames = if @view == view and @width == canvas.width { @still_frames + 1 } else { 0 }
  (@view, @width) = (view, canvas.width)
  if @still_frames == settling_frames or not @land.covers(view) {
    self = Painter(world, view, canvas)
  }
}

pub fn Painter.draw(self, world: World, hand: Hand, canvas: HTMLCanvasElement) {
  var frame = Frame.new(canvas)
  scene = Scene {
    sky: Sky.at(world.seconds()),
    pixel: @view.size.x / F32(frame.width),
    // An F32 can't count the seconds of a long visit finely enough, so ripples start over hourly.
    seconds: F32(world.seconds() % 3600.0),
  }

  houses = ranches.houses(world)
  css_pixel = @view.size.x / F32(max(canvas.client_width, 1))
  buildings = storehouses.buildings(world, css_pixel)
  flying = world.flights.map(flight => Streak.of(flight, world.network))
  shadows = @draw_soft(edit frame, 2, (edit pass) => @land.draw_exposure(edit pass, scene.sky))
  lamps = @draw_soft(
    edit frame,
    4,
    (edit pass) => glow.draw(edit pass, world, houses, buildings, flying, scene),
  )
  frame.render_to_screen(black, (edit pass) => {
    pass.camera = @view
    @land.draw(edit pass, shadows, lamps, scene)
    ranches.draw(edit pass, houses, scene)
    weather.draw_clouds(edit pass, world.storms, scene)
    draw_network(edit pass, world, flying, scene)
    draw_landmarks(edit pass, world, buildings, scene)
    weather.draw_bolts(edit pass, world.storms, scene)
    cursor.draw(edit pass, hand, world.network, css_pixel, scene)

    // A request has to be seen to expire, so nothing is drawn after these.
    ranches.draw_crosses(edit pass, houses, scene)
  })
}

// Draws something that has no sharp edges, on a texture that's so many times smaller than the
// frame.
fn Painter.draw_soft(self, edit frame: Frame, shrink: F32, draw: fn(edit RenderPass)) -> Texture {
  (width, height) = extents(vec2(F32(frame.width), F32(frame.height)) / shrink)
  frame.render_to_texture(width, height, transparent, (edit pass) => {
    pass.camera = @view
    draw(edit pass)
  })
}

fn draw_network(edit pass: RenderPass, world: World, flying: [Streak], scene: Scene) {
  (network, chart) = (world.network, world.network.chart)
  wires.draw(edit pass, wires.of(chart), scene)
  trails.draw(edit pass, world, scene)
  streaks.draw(edit pass, flying, scene)
  sparks.draw(edit pass, flying, scene)
  relays.draw(edit pass, chart, scene)
  relays.draw_waits(
    edit pass,
    network,
    network.relays.by_number.map((at, _) => (at, chart.relays[at])),
    scene,
  )
  cards.draw(edit pass, ranches.admired_cards(world) + flying.filter_map(Streak.cargo), scene)
}

// The storehouses and the sources stand above all the traffic, so that they can always be found.
fn draw_landmarks(edit pass: RenderPass, world: World, buildings: [Building], scene: Scene) {
  (network, chart) = (world.network, world.network.chart)
  storehouses.draw(edit pass, buildings, scene)
  relays.draw_waits(edit pass, network, buildings.map(it => (it.relay, it.lantern())), scene)
  sources = chart.sources.map((picture, relay) => Card {
    picture,
    at: chart.relays[relay],
    radius: source_radius,
  })

  cards.draw(edit pass, buildings.flat_map(building => building.cards(world)) + sources, scene)
}

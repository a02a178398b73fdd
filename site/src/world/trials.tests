// What the tests of the world share, with each other and with the page's.
import random { Rng }
import shading { Vec2, vec2 }
import ../page/lens { Lens, room_in }
import ../rules/chart { Chart, Line }
import ../rules/network { Network }
import ./canyons { between }
import ./hand { Hand, Tool }
import ./linework
import ./world { World, ticks_per_second }

// These windows are in CSS pixels. A country is shaped to its window, so each has its own.
pub const desktop = vec2(1440, 860)
pub const laptop = vec2(1200, 720)
pub const phone = vec2(390, 780)
pub const small_phone = vec2(375, 667)

// For a test that has no need of a window, this one leaves a room of 1400 by 700.
const plain_window = vec2(1424, 850)
pub const room = room_in(plain_window)

// A test that has no view takes a CSS pixel to be one of the world's units.
pub const css_pixel: F32 = 1

// A world in which nothing happens by itself.
pub fn quiet_world(seed: Int = 1, window: Vec2 = plain_window) -> World {
  var quiet = World(seed, room_in(window))
  quiet.hold_back(1_000_000)
  quiet
}

// Anywhere in a rectangle of this size, around the middle of the country.
pub fn any_place(edit rng: Rng, size: Vec2) -> Vec2 {
  vec2(between(edit rng, -0.5, 0.5), between(edit rng, -0.5, 0.5)) * size
}

pub fn nearest_relay(world: World, at: Vec2) -> Vec2 {
  world.network.chart.relays.min_by(place => (place - at).length()) else panic("no relays")
}

pub fn broken_lines(world: World) -> List<Line> {
  world.network.chart.lines.filter(line => line.fault is not none)
}

// Presses at the first place, moves to each of the others, and lets go.
pub fn drag_along(edit world: World, tool: Tool, path: [Vec2]) {
  var hand = Hand(tool)
  hand.press(edit world, path[0], css_pixel)
  for at in path[1..] { hand.move(edit world, at) }
  hand.lift(edit world)
}

pub fn stroke(edit world: World, tool: Tool, from: Vec2, to: Vec2) {
  drag_along(edit world, tool, [from, to])
}

// The place in the country that a desktop shows at these CSS pixels.
pub fn on_desktop(world: World, on_screen: Vec2) -> Vec2 {
  Lens { window: desktop, country: world.country.size }.to_world(on_screen)
}

// The places are in a desktop's CSS pixels. Like a mouse, it gets there in several moves.
pub fn stroke_on_desktop(edit world: World, tool: Tool, from: Vec2, to: Vec2) {
  path = List.filled_by(11, k => on_desktop(world, from.mix(to, F32(k) / 10)))
  drag_along(edit world, tool, path)
}

// The steps of a straight drag, which are as long as a hand's, and then where it's let go.
pub fn steps_between(from: Vec2, to: Vec2) -> List<Vec2> {
  count = ((to - from).length() / 8).ceil().to_int_clamped(1, 1000)
  List.filled_by(count + 1, step => from.mix(to, F32(step) / F32(count))) + [to]
}

// A model of a drag with Draw lines that traces no line.
pub fn string_plainly(edit chart: Chart, steps: [Vec2]) {
  var anchor = linework.site(chart, steps[0])
  for at in steps {
    if linework.relay_near(chart, at) is not none or (at - anchor).length() >= 135 {
      anchor = linework.string(edit chart, anchor, at)
    }
  }

  linework.string(edit chart, anchor, steps[steps.size - 1])
}

pub fn run_for(edit running: World, seconds: Int) {
  for _ in 0..seconds * ticks_per_second { running.tick() }
}

// How many requests have been asked, have expired and have been answered.
pub fn totals(network: Network) -> (Int, Int, Int) {
  (network.ledger.asked, network.ledger.expired, network.ledger.answered)
}

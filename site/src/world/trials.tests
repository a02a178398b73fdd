// What the world's tests share.
import shading { Vec2, vec2 }
import ../rules/network { Network }
import ./hand { Hand, Tool }
import ./world { World, ticks_per_second }

pub const room = vec2(1400, 700)

// A world in which nothing happens by itself.
pub fn quiet_world() -> World {
  var quiet = World(1, room)
  quiet.hold_back(1_000_000)
  quiet
}

// Presses at the first place, moves to each of the others, and lets go.
pub fn drag_along(edit world: World, tool: Tool, path: [Vec2]) {
  var hand = Hand(tool)
  hand.press(edit world, path[0])
  for at in path[1..] { hand.move(edit world, at) }
  hand.lift(edit world)
}

pub fn stroke(edit world: World, tool: Tool, from: Vec2, to: Vec2) {
  drag_along(edit world, tool, [from, to])
}

pub fn run_for(edit running: World, seconds: Int) {
  for _ in 0..seconds * ticks_per_second { running.tick() }
}

// How many requests have been asked, have expired and have been answered.
pub fn totals(network: Network) -> (Int, Int, Int) {
  (network.ledger.asked, network.ledger.expired, network.ledger.answered)
}

// What the world's tests share.
import shading { vec2 }
import ../rules/network { Network }
import ./world { World, ticks_per_second }

pub const room = vec2(1400, 700)

// A world in which nothing happens by itself.
pub fn quiet_world() -> World {
  var quiet = World(1, room)
  quiet.hold_back(1_000_000)
  quiet
}

pub fn run_for(edit running: World, seconds: Int) {
  for _ in 0..seconds * ticks_per_second { running.tick() }
}

// How many requests have been asked, have expired and have been answered.
pub fn totals(network: Network) -> (Int, Int, Int) {
  (network.ledger.asked, network.ledger.expired, network.ledger.answered)
}

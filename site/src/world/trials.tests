// What the world's tests share.
import shading { Vec2, vec2 }
import ../rules/chart { Chart }
import ../rules/network { Network }
import ./hand { Hand, Tool }
import ./linework
import ./world { World, ticks_per_second }

pub const room = vec2(1400, 700)

// A world in which nothing happens by itself.
pub fn quiet_world() -> World {
  var quiet = World(1, room)
  quiet.hold_back(1_000_000)
  quiet
}

// Presses at the first place, moves to each of the others, and lets go.
pub fn drag_along(edit world: World, tool: Tool, path: [Vec2]) {
  var hand = Hand(tool)
  hand.press(edit world, path[0])
  for at in path[1..] { hand.move(edit world, at) }
  hand.lift(edit world)
}

pub fn stroke(edit world: World, tool: Tool, from: Vec2, to: Vec2) {
  drag_along(edit world, tool, [from, to])
}

// The steps of a straight drag, which are as long as a hand's, and then where it's let go.
pub fn steps_between(from: Vec2, to: Vec2) -> List<Vec2> {
  count = ((to - from).length() / 8).ceil().to_int_clamped(1, 1000)
  List.filled_by(count + 1, step => from.mix(to, F32(step) / F32(count))) + [to]
}

// A model of a drag with Draw lines that traces no line.
pub fn string_plainly(edit chart: Chart, steps: [Vec2]) {
  var anchor = linework.site(chart, steps[0])
  for at in steps {
    if linework.relay_near(chart, at) is not none or (at - anchor).length() >= 135 {
      anchor = linework.string(edit chart, anchor, at)
    }
  }

  linework.string(edit chart, anchor, steps[steps.size - 1])
}

pub fn run_for(edit running: World, seconds: Int) {
  for _ in 0..seconds * ticks_per_second { running.tick() }
}

// How many requests have been asked, have expired and have been answered.
pub fn totals(network: Network) -> (Int, Int, Int) {
  (network.ledger.asked, network.ledger.expired, network.ledger.answered)
}

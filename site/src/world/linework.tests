// Tracing a line that's already there.
import shading { vec2 }
import ../page/lens { Lens, room_in }
import ./hand { Tool }
import ./trials { drag_along, run_for, totals }
import ./world { World }

const desktop = vec2(1440, 860)

fn quiet_country(seed: Int, window: Vec2) -> World {
  var world = World(seed, room_in(window))
  world.hold_back(1_000_000)
  world
}

// The places are in a desktop's CSS pixels. Like a mouse, it gets there in several moves.
fn stroke_on_desktop(edit world: World, tool: Tool, from: Vec2, to: Vec2) {
  lens = Lens { window: desktop, country: world.country.size }
  drag_along(edit world, tool, List.filled_by(11, k => lens.to_world(from.mix(to, F32(k) / 10))))
}

test "once a long line is cut and redrawn, the calls go as if it had never been cut" {
  var world = quiet_country(1, desktop)
  if each(false, true) {
    stroke_on_desktop(edit world, :shears, vec2(804, 655), vec2(804, 705))
    expect world.network.chart.lines.count(line => line.fault is not none) == 1
    stroke_on_desktop(edit world, :line, vec2(894, 671), vec2(714, 678))
  }

  chart = copy world.network.chart
  world.network.reset_totals()
  world.call_everyone(:moon)
  run_for(edit world, 60)
  expect totals(world.network) == (1060, 90, 970) and world.network.relays.heard == 1
  expect (chart.relays.size, chart.lines.size) == (51, 79)
  expect chart.lines.all(line => line.fault is none)
}

test "a drag where there's no line puts up one relay on the way, and one at its end" {
  var world = quiet_country(1, desktop)
  stroke_on_desktop(edit world, :line, vec2(1314, 331), vec2(1345, 135))
  expect (world.network.chart.relays.size, world.network.chart.lines.size) == (53, 81)
}

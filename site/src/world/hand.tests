import random
import shading { vec2 }
import ./span { Span }
import ./trials {
  any_place, broken_lines, css_pixel, desktop, nearest_relay, on_desktop, quiet_world, run_for,
  stroke, totals,
}

test "one quick stroke of the brush catches every ranch along it, and none far from it" {
  var world = quiet_world()
  stroke(edit world, :brush(:moon), vec2(-900, 100), vec2(900, 100))
  run_for(edit world, 1)
  for k, ranch in world.network.chart.ranches {
    (aside, has_asked) =
      ((ranch.at.y - 100).abs(), world.network.ledger.open.get(k)?.picture == :moon)
    expect if aside < brush_radius - 3 { has_asked } else { aside < brush_radius or not has_asked }
  }
}

test "a hand that isn't pressed does nothing" {
  var world = quiet_world(), hand = Hand(:brush(:moon))
  hand.move(edit world, vec2(0, 0))
  hand.move(edit world, vec2(300, 0))
  expect world.crazes.is_empty()
}

test "a line that's drawn to the frontier brings its ranches their pictures" {
  var world = quiet_world()
  frontier = world.country.frontier
  stroke(edit world, :line, nearest_relay(world, frontier) + vec2(9, 9), frontier)
  stroke(edit world, :brush(:fish), frontier, frontier)
  run_for(edit world, 30)
  expect world.network.ledger.answered >= 30 and world.network.ledger.expired == 0
}

test "a ranch that a new line reaches during its third try gets a fourth" {
  var world = quiet_world()
  at = world.network.chart.ranches[999].at
  world.dab(at, 1, :fish)
  while world.network.ledger.asked < 3 { world.tick() }
  stroke(edit world, :line, nearest_relay(world, at), at)
  run_for(edit world, 60)
  expect totals(world.network) == (4, 3, 1)
}

test "after a slash across five lines, every wired ranch still gets its picture" {
  var world = quiet_world(window: desktop)
  stroke(edit world, :shears, vec2(300, -400), vec2(300, 150))
  expect broken_lines(world).size == 5

  world.call_everyone(:fish)
  var tries = List.filled(1000, 0)
  for _ in 0..120 * 60 {
    world.tick()
    for ending in world.network.ledger.news { tries[ending.ranch] += 1 }
  }

  expect (world.network.ledger.answered, world.network.ledger.open.size) == (970, 0)
  expect world.households[..970].all(household => household.memory?.outcome == :answered)
  expect tries[970..].all(count => count == 3)
}

test "a tap builds nothing, and nor does tracing a short line that's there" {
  var world = quiet_world()
  before = copy world.network.chart
  stroke(edit world, :line, world.country.frontier, world.country.frontier + vec2(5, 5))
  line = before.lines.min_by(it => (before.relays[it.a] - before.relays[it.b]).length()) else return
  stroke(edit world, :line, before.relays[line.a], before.relays[line.b])
  expect world.network.chart == before
}

test "the shears cut the line that they cross, and no other" {
  var world = quiet_world()
  chart = copy world.network.chart
  middle = Span.of(chart.lines[7], chart).point(0.5)
  stroke(edit world, :shears, middle - vec2(20, 20), middle + vec2(20, 20))
  expect world.network.chart.lines.find_where(line => line.fault is not none) == 7
  expect broken_lines(world).size == 1
}

test "no scribble crowds two relays together, or leaves a new one without a line" {
  var world = quiet_world(), hand = Hand(:line), rng = random.new(each(1..=4))
  hand.press(edit world, Vec2.zero(), css_pixel)
  for _ in 0..30 {
    hand.move(edit world, any_place(edit rng, world.country.size))
    if rng.chance(0.3) {
      hand.lift(edit world)
      hand.press(edit world, any_place(edit rng, world.country.size), css_pixel)
    }
  }

  chart = world.network.chart
  for a, place in chart.relays {
    expect chart.relays[..a].all(other => (other - place).length() > 36)
    expect chart.lines.any(line => line.a == a or line.b == a)
  }
}

test "a fifth storm takes the place of the oldest" {
  var world = quiet_world(window: desktop)
  places = [200, 450, 700, 950, 1200].map(x => on_desktop(world, vec2(F32(x), 400)))
  for at in places { stroke(edit world, :storm, at, at) }
  expect world.storms.map(storm => storm.at) == places[1..]
}

fn storehouses(world: World) -> List<Size> { world.network.relays.storehouses.keys() }

test "a press builds a storehouse as near as a line would snap, and dragging does nothing more" {
  var world = quiet_world(), hand = Hand(:storehouse)
  chart = copy world.network.chart
  hand.press(edit world, chart.relays[9] + vec2(37, 0), css_pixel)
  hand.move(edit world, chart.relays[9])
  hand.lift(edit world)
  expect storehouses(world).is_empty() and hand.refusal == :no_relay

  hand.press(edit world, chart.relays[9] + vec2(35, 0), css_pixel)
  for relay in [10, 9, 11] { hand.move(edit world, chart.relays[relay]) }
  hand.lift(edit world)
  expect storehouses(world) == [9] and hand.refusal is none

  stroke(edit world, :storehouse, chart.relays[9] - vec2(0, 35), chart.relays[10])
  expect storehouses(world).is_empty() and world.network.chart == chart
}

test "a refusal is forgotten when a tool is taken up" {
  var world = quiet_world(), hand = Hand(:storehouse)
  hand.press(edit world, world.network.chart.relays[0], css_pixel)
  expect hand.refusal == :at_source
  hand.take_up(:storehouse)
  expect hand.refusal is none
}

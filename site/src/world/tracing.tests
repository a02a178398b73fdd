// Tracing a line that's already there.
import random
import shading { direction, vec2 }
import ../rules/chart { Damage, Line }
import ./canyons { between }
import ./hand { Hand, Tool }
import ./linework { relay_near }
import ./trials {
  any_place, broken_lines, css_pixel, desktop, drag_along, on_desktop, phone, quiet_world, run_for,
  steps_between, string_plainly, stroke_on_desktop, totals,
}
import ./world { World }

test "once a long line is cut and redrawn, the calls go as if it had never been cut" {
  var world = quiet_world(window: desktop)
  if each(false, true) {
    stroke_on_desktop(edit world, :shears, vec2(804, 655), vec2(804, 705))
    expect broken_lines(world).size == 1
    stroke_on_desktop(edit world, :line, vec2(894, 671), vec2(714, 678))
  }

  chart = copy world.network.chart
  world.network.reset_totals()
  world.call_everyone(:moon)
  run_for(edit world, 60)
  expect totals(world.network) == (1060, 90, 970) and world.network.relays.heard == 1
  expect (chart.relays.size, chart.lines.size) == (51, 79)
  expect chart.lines.all(line => line.fault is none)
}

test "a drag where there's no line puts up one relay on the way, and one at its end" {
  var world = quiet_world(window: desktop)
  stroke_on_desktop(edit world, :line, vec2(1314, 331), vec2(1345, 135))
  expect (world.network.chart.relays.size, world.network.chart.lines.size) == (53, 81)
}

// The four ways to follow a line: from either end, and straight or along its curve.
fn tracings(chart: Chart, line: Line) -> List<List<Vec2>> {
  wire = Span.of(line, chart)
  curve = List.filled_by(21, k => wire.point(F32(k) / 20))
  [[wire.from, wire.to], [wire.to, wire.from], curve, curve.reversed()]
}

test "tracing any line of the first three countries leaves it sound, and changes nothing else" {
  set_time_limit(5m)
  var world = quiet_world(seed: each(1..=3), window: each(desktop, phone))
  damage: Damage? = each(some(Damage.cut), some(Damage.struck), none)
  sound = copy world.network.chart
  for line in sound.lines {
    for path in tracings(sound, line) {
      if damage is some(kind) { world.network.chart.damage(line.a, line.b, kind) }
      drag_along(edit world, :line, path)
      expect world.network.chart.lines == sound.lines
      expect world.network.chart.relays == sound.relays
    }
  }
}

// Random drags keep to this part of the country, so that they meet each other and its lines.
const heartland = vec2(800, 600)

test "an unsteady hand mends the line that it traces, whatever has been drawn around it" {
  set_time_limit(5m)
  var world = quiet_world(window: desktop), rng = random.new(each(1..=4))
  drag_along(edit world, :line, List.filled_by(12, _ => any_place(edit rng, heartland)))
  sound = copy world.network.chart
  for line in sound.lines {
    var path = copy tracings(sound, line)[rng.below(4)]
    for edit at in path[1..path.size - 1] {
      at += direction(between(edit rng, 0, 7)) * between(edit rng, 0, 30)
    }

    world.network.chart.damage(line.a, line.b, :cut)
    drag_along(edit world, :line, path)
    expect world.network.chart.lines == sound.lines
    expect world.network.chart.relays == sound.relays
  }
}

// A drag that doesn't come to both ends of any line can't have traced one.
fn meets_both_ends(chart: Chart, steps: [Vec2]) -> Bool {
  met = steps.filter_map(at => relay_near(chart, at))
  chart.lines.any(line => met.has(line.a) and met.has(line.b))
}

test "a drag that sets out along a line, and then stops or turns off, strings what any drag does" {
  set_time_limit(5m)
  var world = quiet_world(window: desktop), rng = random.new(each(1..=4)), compared = 0
  start = copy world.network.chart
  for line in start.lines {
    (from, to) = (start.relays[line.a], start.relays[line.b])
    var path: List<Vec2> = [from]
    for heading in [(to - from).normalize_or_zero(), direction(between(edit rng, 0, 7))] {
      for _ in 0..rng.below(35) { path.push(path[path.size - 1] + heading * 7) }
    }

    if meets_both_ends(start, path) { continue }
    var expected = copy start
    string_plainly(edit expected, path)
    world.network.chart = start
    drag_along(edit world, :line, path)
    expect world.network.chart == expected
    compared += 1
  }

  expect compared >= 20
}

test "a straight drag from anywhere to anywhere strings what it always has, unless it traces" {
  set_time_limit(5m)
  var world = quiet_world(seed: each(1..=3), window: desktop), rng = random.new(1), compared = 0
  start = copy world.network.chart
  for _ in 0..150 {
    (from, to) = (any_place(edit rng, heartland), any_place(edit rng, heartland))
    if meets_both_ends(start, steps_between(from, to)) { continue }
    var expected = copy start
    string_plainly(edit expected, steps_between(from, to))
    world.network.chart = start
    drag_along(edit world, :line, [from, to])
    expect world.network.chart == expected
    compared += 1
  }

  expect compared >= 75
}

// Cuts the same line as the first test does. It's over 200 long, so a drag along it is due a relay.
fn cut_long_line(edit world: World) -> ignorable Span {
  stroke_on_desktop(edit world, :shears, vec2(804, 655), vec2(804, 705))
  Span.of(broken_lines(world)[0], world.network.chart)
}

fn is_whole(world: World) -> Bool { broken_lines(world).is_empty() }

test "a drag may stray 36 above the straight way or below the wire, and no farther" {
  (aside, is_traced) = each((35, true), (37, false))
  var world = quiet_world(window: desktop)
  wire = cut_long_line(edit world)
  middle =
    each(wire.from.mix(wire.to, 0.5) - vec2(0, F32(aside)), wire.point(0.5) + vec2(0, F32(aside)))
  drag_along(edit world, :line, [wire.from, middle, wire.to])
  expect is_whole(world) == is_traced and (world.network.chart.lines.size == 79) == is_traced
}

test "one drag can string a line to a relay, trace on from there, and string another" {
  var world = quiet_world(window: desktop)
  wire = cut_long_line(edit world)
  (start, end) = (wire.from + vec2(0, 60), wire.to + vec2(0, 60))
  drag_along(edit world, :line, [start, wire.from, wire.to, end])
  chart = world.network.chart
  expect is_whole(world) and chart.relays[51..] == [start, end]
  expect chart.lines[79..].map(line => (chart.relays[line.a], chart.relays[line.b]))
    == [(wire.from, start), (wire.to, end)]
}

test "a line that's cleared away while it's being traced is put back" {
  var world = quiet_world(window: desktop), hand = Hand(:line)
  wire = cut_long_line(edit world)
  hand.press(edit world, wire.from, css_pixel)
  hand.move(edit world, wire.point(0.75))
  run_for(edit world, 31)
  expect world.network.chart.lines.size == 78
  hand.move(edit world, wire.to)
  expect (world.network.chart.relays.size, world.network.chart.lines.size) == (51, 79)
}

// How many relays there are, how many lines, and how many of those are broken.
fn census(world: World) -> (Int, Int, Int) {
  (world.network.chart.relays.size, world.network.chart.lines.size, broken_lines(world).size)
}

test "a tracing that's let go short strings a line, and one that another tool ends never does" {
  (is_interrupted, relays, lines) = each((true, 51, 79), (false, 52, 80))
  var world = quiet_world(window: desktop), hand = Hand(:line)
  cut_long_line(edit world)
  cut = broken_lines(world)
  hand.press(edit world, on_desktop(world, vec2(894, 671)), css_pixel)
  hand.move(edit world, on_desktop(world, vec2(760, 677)))
  if is_interrupted { hand.take_up(:storm) }
  hand.lift(edit world)

  // The next drag has none of that one's steps to string.
  hand.take_up(:line)
  hand.press(edit world, on_desktop(world, vec2(1345, 135)), css_pixel)
  hand.lift(edit world)
  expect census(world) == (relays, lines, 1) and broken_lines(world) == cut
}

test "one drag mends two lines" {
  var world = quiet_world(window: desktop)
  cut_long_line(edit world)
  stroke_on_desktop(edit world, :shears, vec2(715, 620), vec2(765, 620))
  expect census(world) == (51, 79, 2)
  path = [vec2(894, 671), vec2(714, 678), vec2(760, 566)].map(at => on_desktop(world, at))
  drag_along(edit world, :line, path)
  expect census(world) == (51, 79, 0)
}

test "a cut line can be traced for 1,799 ticks, and then the same drag strings a new one" {
  (ticks, relays, lines) = each((1799, 51, 79), (1800, 52, 80))
  var world = quiet_world(window: desktop)
  cut_long_line(edit world)
  for _ in 0..ticks { world.tick() }
  stroke_on_desktop(edit world, :line, vec2(894, 671), vec2(714, 678))
  expect census(world) == (relays, lines, 0)
}

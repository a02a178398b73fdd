// The land and all that stands on it, by day and by night.
import shading { Vec2, direction, random, vec2 }
import test_tabs
import ../paint/sky { Sky }
import ../world/canyons
import ../world/span { Span }
import ../world/world { World }
import ./looking { Visit, brightness, has_hue, mid_river }

with test_tabs

test "a new country has the land, the river, the sources, the lines, the relays and the ranches" {
  set_time_limit(15m)
  visit = Visit()
  (country, chart) = (visit.twin.country, visit.twin.network.chart)

  ground = visit.color_at(country.frontier + vec2(0, 75))
  expect ground.r > 50 and ground.r > ground.b
  river = visit.color_at(mid_river(visit.twin))
  expect river.b > river.r

  for picture, source in chart.sources {
    expect has_hue(visit.color_at(chart.relays[source] + vec2(-20, 10)), picture)
  }

  for line in chart.lines[..4] {
    middle = Span.of(line, chart).point(0.5)
    expect visit.colors_near(middle).any(color => color.b > 130)
  }

  for relay in chart.relays[5..9] {
    expect visit.colors_near(relay).any(color => color.b > 150)
    expect visit.colors_near(relay + vec2(0, -2.6)).any(color => brightness(color) < 70)
  }

  for ranch in chart.ranches[996..] {
    expect visit.colors_near(ranch.at + vec2(0, -1.5)).any(color => color.b > 130)
  }
}

fn height_at(world: World, at: Vec2) -> F32 {
  canyons.height(at, canyons.inset(world.country.canyons, at))
}

test "level ground is darker where a cliff stands between it and the sun" {
  set_time_limit(15m)
  visit = Visit()
  (world, sky) = (visit.twin, Sky.at(0.0))
  level = List
    .filled_by(3000, k => vec2(random(k) - 0.5, random(k + 9000) - 0.5) * world.country.size * 0.8)
    .filter(at => canyons.inset(world.country.canyons, at) < 100)
    .filter(at => (height_at(world, at + sky.toward * 3) - height_at(world, at)).abs() < 0.3)
  shaded = level.filter(at => height_at(world, at + sky.toward * 20) > height_at(world, at) + 14)
  sunlit = level.filter(
    at => [10, 25, 50, 90].all(
      far => height_at(world, at + sky.toward * F32(far)) < height_at(world, at) + 2
    )
  )
  expect shaded[..5].sum(at => Int(visit.color_at(at).r))
    < sunlit[..5].sum(at => Int(visit.color_at(at).r)) * 3 / 4
}

test "a craze stains the ground as far as it has spread" {
  set_time_limit(15m)
  var visit = Visit()
  visit.wait_for(20)
  craze = copy visit.twin.crazes[0]
  spots = [vec2(0, 0.75), vec2(0, -0.75), vec2(0.75, 0), vec2(-0.75, 0)]
    .map(spot => craze.at + spot * craze.radius)
    .filter(spot => (spot / visit.twin.country.size).max_abs_component() < 0.5)
  before = spots.sum(spot => Int(visit.color_at(spot).b))
  visit.wait_until(world => world.crazes[0].front() > craze.radius * 0.82)
  expect craze.picture == :fish
  expect spots.sum(spot => Int(visit.color_at(spot).b)) > before + 25 * spots.size > before
}

test "night turns the land blue, and a source at work lights the ground around it" {
  set_time_limit(15m)
  var visit = Visit()
  visit.wait_until(world => {
    world.seconds() > 50 and world.network.relays.errand(0, :sun)?.deadline == world.now() + 20
  })

  corner = visit.color_at(visit.lens.to_world(vec2(30, 690)))
  expect corner.b > corner.r + 10
  chart = visit.twin.network.chart
  sun = chart.relays[chart.sources[:sun]]
  expect has_hue(visit.color_at(sun + direction(0.6) * 38), :sun)
  beside_sun = visit.color_at(sun + vec2(-44, -16))
  expect beside_sun.r > beside_sun.b + 10
}

// Settles a country: it puts up relays, strings the first lines, and builds the ranches.
import math { tau }
import random { Rng }
import shading { Vec2, direction, vec2 }
import ../rules/chart { Chart }
import ../rules/pictures { Picture }
import ./canyons { Reach, between }

pub const ranch_count = 1000

// The last few ranches are out on the frontier, where no line reaches until the viewer draws one.
pub const frontier_ranch_count = 30
const frontier_radius: F32 = 62

const relay_spacing: F32 = 122
const ranch_spacing: F32 = 12.5

// A source's picture is this far from its middle to its edge.
pub const source_radius: F32 = 27

// The country is centered on the origin.
pub data Country { size: Vec2, canyons: List<Reach>, frontier: Vec2 }

pub fn Country.new(edit rng: Rng, size: Vec2) -> Country {
  carved = canyons.carve(edit rng, size)
  corners = [vec2(1, 1), vec2(-1, 1), vec2(1, -1), vec2(-1, -1)].map(
    corner => (size / 2 - frontier_radius - 20) * corner
  )
  frontier = corners.min_by(corner => canyons.inset(carved, corner)) else panic("no corners")
  Country { size, canyons: carved, frontier }
}

pub fn Country.settle(self, edit rng: Rng) -> Chart {
  sites = @relay_sites(edit rng)
  var chart = Chart()
  sources = @source_sites(sites)
  for k, picture in Picture.all { chart.add_source(sources[k], picture) }
  for site in sites.filter(site => not sources.has(site)) { chart.add_relay(site) }
  string_lines(edit chart, edit rng)
  @build_ranches(edit chart, edit rng)
  chart
}

fn Country.relay_sites(self, edit rng: Rng) -> List<Vec2> {
  var sites = List<Vec2>()
  for _ in 0..2500 {
    at = vec2(between(edit rng, -0.5, 0.5), between(edit rng, -0.5, 0.5)) * (@size - 70)
    if (at - @frontier).length() > frontier_radius + chart.reach
        and sites.all(site => (site - at).length() > relay_spacing)
        and @steepness(at) < 0.4 {
      sites.push(at)
    }
  }

  sites
}

// The sources stand in a wide ring, so that calls for different pictures go different ways.
fn Country.source_sites(self, sites: [Vec2]) -> List<Vec2> {
  var chosen = List<Vec2>()
  for picture in Picture.all {
    ideal = direction((F32(Int(picture)) / F32(Picture.all.size) + 0.55) * tau) * @size * 0.36
    nearest = sites.filter(site => not chosen.has(site)).min_by(site => (site - ideal).length())
    chosen.push(nearest else panic("there's no room for a source"))
  }

  chosen
}

// Two relays are joined if no third is nearer to both. That connects them all. The sources,
// and some others, are also joined to those that just miss, which gives more ways around a break.
fn string_lines(edit chart: Chart, edit rng: Rng) {
  sites = copy chart.relays
  for a in 0..sites.size {
    for b in 0..a {
      leniency: F32 = if b < chart.sources.size or rng.chance(0.4) { 0.84 } else { 0.999 }
      limit = (sites[a] - sites[b]).length() * leniency
      if not sites.any(
        site => max((site - sites[a]).length(), (site - sites[b]).length()) < limit
      ) {
        chart.join(a, b)
      }
    }
  }
}

// Ranches cluster around the relays. Those who can't find level ground settle for less and less.
fn Country.build_ranches(self, edit chart: Chart, edit rng: Rng) {
  var refusals: F32 = 0
  while chart.ranches.size < ranch_count {
    heading = direction(between(edit rng, 0, tau))
    at = if chart.ranches.size < ranch_count - frontier_ranch_count {
      chart.relays[rng.below(chart.relays.size)] + heading * between(edit rng, 20, 72)
    } else {
      @frontier + heading * (between(edit rng, 0, 1).sqrt() * frontier_radius)
    }

    if @has_room(chart, at) and @steepness(at) < 0.3 + refusals / 200 {
      chart.add_ranch(at)
      refusals = 0
    } else {
      refusals += 1
    }
  }
}

fn Country.has_room(self, chart: Chart, at: Vec2) -> Bool {
  (at / @size).max_abs_component() < 0.5
    and chart.sources.all((_, source) => (chart.relays[source] - at).length() > source_radius * 1.7)
    and chart.ranches.all(ranch => (ranch.at - at).length_squared() > ranch_spacing * ranch_spacing)
}

// The slope of the ground. The river counts as a cliff, since nobody builds there either.
fn Country.steepness(self, at: Vec2) -> F32 {
  inset = canyons.inset(@canyons, at)
  if inset > canyons.river_radius - 14 { return 10 }
  height = canyons.height(at, inset)
  vec2(@height(at + vec2(4, 0)) - height, @height(at + vec2(0, 4)) - height).length() / 4
}

fn Country.height(self, at: Vec2) -> F32 { canyons.height(at, canyons.inset(@canyons, at)) }

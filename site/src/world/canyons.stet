// The shape of the land: a river, the side canyons that branch from it, and the mesas between them.
// The CPU reads it to find level ground, and the GPU reads it to paint the land.
import random { Rng }
import shading { Vec2, direction, mix, noise, saturate, sin, smoothstep, vec2 }

// How far the river is from its canyon's rim.
pub const river_radius: F32 = 118

// Nothing is known about a canyon from farther outside it than this.
pub const farthest_outside: F32 = 70

// A straight piece of canyon. Each radius is the distance from its bed to its rim.
pub data Reach { from: Vec2, to: Vec2, from_radius: F32, to_radius: F32 }

// Carves a country of this size, centered on the origin. The river runs the long way, and goes on
// well past the edges.
pub fn carve(edit rng: Rng, size: Vec2) -> List<Reach> {
  downstream = direction(between(edit rng, -0.35, 0.35) + (if size.x > size.y { 0 } else { 1.57 }))
  phase = between(edit rng, 0, 100)
  var reaches = List<Reach>()
  for k in -90..90 {
    from = river_at(F32(k) * 16, downstream, phase)
    to = river_at(F32(k + 1) * 16, downstream, phase)
    reaches.push(Reach { from, to, from_radius: river_radius, to_radius: river_radius })
    if k % 9 != 0 { continue }

    bank: F32 = if k % 18 == 0 { 1 } else { -1 }
    heading = (downstream.perpendicular() * bank).rotate(direction(between(edit rng, -0.5, 0.5)))
    branch(edit reaches, edit rng, from, heading, between(edit rng, 60, 100))
  }

  reaches
}

fn river_at(along: F32, downstream: Vec2, phase: F32) -> Vec2 {
  bend = along / 80 + phase + sin(along / 210 + phase * 2) * 0.9
  swing = sin(bend) * 78 + sin(along / 330 + phase * 3) * 95

  // Doubling back a little at each bend makes goosenecks out of waves.
  vec2(along - sin(bend * 2) * 34, swing).rotate(downstream)
}

// A side canyon wanders and narrows until it ends, and now and then forks.
fn branch(edit reaches: List<Reach>, edit rng: Rng, from: Vec2, heading: Vec2, radius: F32) {
  if radius < 3 { return }
  to = from + heading * 38
  to_radius = radius - between(edit rng, 3.5, 9)
  reaches.push(Reach { from, to, from_radius: radius, to_radius })
  branch(
    edit reaches,
    edit rng,
    to,
    heading.rotate(direction(between(edit rng, -0.42, 0.42))),
    to_radius,
  )
  if rng.chance(0.36) {
    fork = heading.rotate(direction(if rng.chance(0.5) { 1.05 } else { -1.05 }))
    branch(edit reaches, edit rng, to, fork, to_radius * 0.68)
  }
}

pub fn between(edit rng: Rng, low: F32, high: F32) -> F32 { mix(low, high, F32(rng.float())) }

// How far inside this reach's rim a place is. It's negative outside.
pub fn Reach.inset(self, at: Vec2) -> F32 {
  along = saturate((at - @from).dot(@to - @from) / (@to - @from).length_squared())
  mix(@from_radius, @to_radius, along) - (at - @from.mix(@to, along)).length()
}

// The same for all the canyons together.
pub fn inset(reaches: [Reach], at: Vec2) -> F32 {
  var deepest = -farthest_outside
  for reach in reaches { deepest = max(deepest, reach.inset(at)) }
  deepest
}

// The height of the ground at a place, given its inset. The plateau is at about 0.
pub fn height(at: Vec2, inset: F32) -> F32 {
  crags = ruggedness(at)

  // Weather has eaten into the walls, but has left the river's bed smooth.
  worn = inset + crags * smoothstep(river_radius - 8, river_radius - 45, inset)
  cliffs = cliff(worn, 0) * 13
    + cliff(worn, 19) * 6
    + cliff(worn, 40) * 14
    + cliff(worn, 64) * 7
    + cliff(worn, 88) * 11
  scree = saturate(worn / (river_radius - 14)) * 24

  butte = (noise(at / 190 + 40) - 0.68) * 210 + crags * 0.8 - max(inset + farthest_outside, 0) * 0.7
  mesas = smoothstep(-26, 4, butte) * 7 + cliff(butte, 2) * 13 + cliff(butte, 24) * 7
  swells = (noise(at / 70) * 4 - crags * 0.1 - 1) * smoothstep(60, 0, inset)
  mesas + swells - cliffs - scree
}

fn cliff(distance: F32, edge: F32) -> F32 { smoothstep(edge - 1.5, edge + 3.5, distance) }

// Noise at four scales, each turned so that their grids don't line up.
fn ruggedness(at: Vec2) -> F32 {
  (noise(at / 64) - 0.5) * 30
    + (noise(at.rotate(vec2(0.03, 0.024))) - 0.5) * 17
    + (noise(at.rotate(vec2(0.04, -0.08))) - 0.5) * 7
    + (noise(at.rotate(vec2(0.21, 0.11))) - 0.5) * 2.6
}

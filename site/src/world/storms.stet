// Thunderstorms, which drift over the country and bring down the lines beneath them.
import math { tau }
import random { Rng }
import shading { Vec2, direction, smoothstep }
import ../rules/chart { Chart }
import ./canyons { between }
import ./span { Span }

pub const storm_radius: F32 = 150
const lifetime_ticks = 18 * 60
const gathering_ticks = 90
const ticks_between_strikes = 400

// `age` is in ticks, here and in a Storm.
pub data Strike { at: Vec2, age: Int = 0 }

// `drift` is how far it moves in a tick, and `strike` is its latest.
pub data Storm { at: Vec2, drift: Vec2, age: Int = 0, strike: Strike? = none }

// It heads roughly for the middle of the country.
pub fn Storm.new(edit rng: Rng, at: Vec2) -> Storm {
  inward = (at * -1).normalize() else direction(between(edit rng, 0, tau))
  Storm { at, drift: inward.rotate(direction(between(edit rng, -0.7, 0.7))) * 0.4 }
}

// It rises from 0 to 1 as the storm gathers, and falls again as it clears.
pub fn Storm.strength(self) -> F32 {
  smoothstep(0, gathering_ticks, F32(min(@age, lifetime_ticks - @age)))
}

pub fn Storm.is_over(self) -> Bool { @age >= lifetime_ticks }

pub fn Storm.tick(edit self, edit chart: Chart, edit rng: Rng) {
  @at += @drift
  @age += 1
  if edit @strike is some(strike) { strike.age += 1 }
  if @age % ticks_between_strikes == gathering_ticks {
    @strike = Strike { at: @hurl(edit chart, edit rng) }
  }
}

// Breaks the nearest sound line under the cloud, or else hits the ground. Returns where it hit.
fn Storm.hurl(self, edit chart: Chart, edit rng: Rng) -> Vec2 {
  target = chart.lines
    .filter(line => line.fault is none)
    .map(line => (line, Span.of(line, chart).point(0.5)))
    .min_by(((_, middle)) => (middle - @at).length())
  if target is some((line, middle)) and (middle - @at).length() < storm_radius {
    chart.damage(line.a, line.b, :struck)
    return middle
  }

  @at + direction(between(edit rng, 0, tau)) * (storm_radius / 2)
}

// A craze for a picture, which spreads out from one place and catches each ranch that it passes.
import random { Rng }
import shading { Vec2, saturate }
import ../rules/chart { Chart }
import ../rules/pictures { Picture }
import ./canyons { between }
import ./households { Household }

// How long a craze stains the ground after it has stopped spreading.
pub const fading_ticks = 150

pub data Craze { picture: Picture, at: Vec2, radius: F32, spreading_ticks: Int, age: Int = 0 }

// A craze that starts by itself. Most are local, and a few sweep the country. Each starts well away
// from its source, so that the calls have room to merge.
pub fn Craze.spontaneous(edit rng: Rng, chart: Chart, picture: Picture) -> Craze {
  source = chart.relays[chart.sources[picture]]
  start = rng.sample(chart.ranches, 2).max_by(ranch => (ranch.at - source).length())
  radius = if rng.chance(0.2) { between(edit rng, 600, 1100) } else { between(edit rng, 190, 400) }
  Craze {
    picture,
    at: start?.at else source,
    radius,
    spreading_ticks: (60 + radius / 5).to_int_clamped(),
  }
}

// How far it has spread. It starts quickly and slows.
pub fn Craze.front(self) -> F32 {
  @radius * (1 - saturate(1 - F32(@age) / F32(@spreading_ticks)).powi(2))
}

pub fn Craze.is_over(self) -> Bool { @age >= @spreading_ticks + fading_ticks }

pub fn Craze.spread(
  edit self,
  edit households: [Household],
  chart: Chart,
  now: Int,
  edit rng: Rng,
) {
  before = @front()
  @age += 1
  if @age > @spreading_ticks { return }
  after = @front()
  for k, ranch in chart.ranches {
    if before <= (ranch.at - @at).length() < after {
      households[k].fancy(@picture, now + rng.below(20))
    }
  }
}

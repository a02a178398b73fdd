// The whole world, apart from how it's drawn. It has nothing on the GPU, so it outlives one.
import random { Rng }
import shading { Vec2, clamp, sqrt, vec2 }
import ../rules/network { Network }
import ../rules/pictures { Picture }
import ../rules/relay { Stop }
import ./calls { Call }
import ./country { Country }
import ./crazes { Craze }
import ./flights { Flight }
import ./households { Household }
import ./storms { Storm }

pub const ticks_per_second = 60

// Every country has the same area, whatever its shape.
const area: F32 = 1_300_000

const most_storms = 4

// There's a household for each of the chart's ranches. The pictures come into fashion in turn.
pub type World {
  pub readonly country: Country,
  pub network: Network,
  pub readonly households: List<Household>,
  pub readonly crazes: List<Craze> = [],
  pub readonly calls: Map<(Stop, Picture), Call> = Map(),
  pub readonly flights: List<Flight> = [],
  pub readonly storms: List<Storm> = [],
  rng: Rng,
  fashion: Int,
  next_fashion: Int = 0,
  next_storm: Int = 40 * ticks_per_second,
}

// The country is shaped to suit `room`, which is the space that it will be shown in.
pub fn World.new(seed: Int, room: Vec2) -> World {
  var rng = random.new(seed)
  stretch = sqrt(clamp(room.x / room.y, 0.5, 2.4))
  country = Country(edit rng, vec2(stretch, 1 / stretch) * sqrt(area))
  chart = country.settle(edit rng)
  households = List.filled(chart.ranches.size, Household {})
  World { country, network: Network(chart), households, rng, fashion: seed }
}

pub fn World.now(self) -> Int { @network.now() }

pub fn World.seconds(self) -> F64 { F64(@now()) / ticks_per_second }

pub spec fn World.differs_only_in_network(self, other: World) -> Bool {
  identical(self, World { ..other, network: @network })
}

pub fn World.tick(edit self) {
  @network.tick()
  now = @now()
  if now >= @next_storm { @brew_storm() }
  for edit storm in @storms { storm.tick(edit @network.chart, edit @rng) }
  @storms.retain(storm => not storm.is_over())

  if now >= @next_fashion { @start_fashion() }
  for edit craze in @crazes {
    craze.spread(edit @households, @network.chart, now, edit @rng)
  }

  @crazes.retain(craze => not craze.is_over())
  households.tick(edit @households, edit @network, edit @rng)
  calls.follow(edit @calls, @network)
  flights.follow(edit @flights, @network)
}

fn World.start_fashion(edit self) {
  picture = Picture.all[@fashion.floor_mod(Picture.all.size)]
  @crazes.push(Craze.spontaneous(edit @rng, @network.chart, picture))
  @fashion += 2  // Stepping by two keeps neighboring colors from following each other.
  @next_fashion = @now() + @rng.between(4 * ticks_per_second, 6 * ticks_per_second)
}

fn World.brew_storm(edit self) {
  if @rng.choice(@network.chart.relays) is some(at) { @summon_storm(at) }
  @next_storm = @now() + @rng.between(65 * ticks_per_second, 100 * ticks_per_second)
}

// ## What the viewer can do

// Starts nothing by itself for so many seconds, so that the viewer can see what they've done.
pub fn World.hold_back(edit self, seconds: Int) {
  until = @now() + seconds * ticks_per_second
  (@next_fashion, @next_storm) = (max(@next_fashion, until), max(@next_storm, until))
}

pub fn World.dab(edit self, at: Vec2, radius: F32, picture: Picture) {
  @crazes.push(Craze { picture, at, radius, spreading_ticks: 12 })
  @hold_back(12)
}

pub fn World.call_everyone(edit self, picture: Picture) {
  radius = @country.size.length() * 0.6
  @crazes.push(Craze { picture, at: Vec2.zero(), radius, spreading_ticks: 36 })
  @hold_back(10)
}

// If the sky is full, the oldest storm makes way.
pub fn World.summon_storm(edit self, at: Vec2) {
  if @storms.size == most_storms { _ = @storms.remove(0) }
  @storms.push(Storm(edit @rng, at))
}

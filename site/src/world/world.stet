// The whole world, apart from how it's drawn. It has nothing on the GPU, so it outlives one.
import random
import shading { Vec2, clamp, sqrt, vec2 }
import ../rules/network { Network }
import ./country { Country }

pub const ticks_per_second = 60

// Every country has the same area, whatever its shape.
const area: F32 = 1_300_000

pub type World { pub readonly country: Country, pub readonly network: Network }

// The country is shaped to suit `room`, which is the space that it will be shown in.
pub fn World.new(seed: Int, room: Vec2) -> World {
  var rng = random.new(seed)
  stretch = sqrt(clamp(room.x / room.y, 0.5, 2.4))
  country = Country(edit rng, vec2(stretch, 1 / stretch) * sqrt(area))
  World { network: Network(country.settle(edit rng)), country }
}

pub fn World.tick(edit self) { @network.tick() }

pub fn World.seconds(self) -> F64 { F64(@network.now()) / ticks_per_second }

// The whole world, apart from how it's drawn. It has nothing on the GPU, so it outlives one.
import random
import shading { Vec2, clamp, sqrt, vec2 }
import ./canyons { Reach }

pub const ticks_per_second = 60

// Every country has the same area, whatever its shape.
const area: F32 = 1_300_000

pub type World { pub readonly size: Vec2, pub readonly canyons: List<Reach>, now: Int = 0 }

// `aspect` is the width that the country should have, over its height.
pub fn World.new(seed: Int, aspect: F32) -> World {
  var rng = random.new(seed)
  stretch = sqrt(clamp(aspect, 0.5, 2.4))
  size = vec2(stretch, 1 / stretch) * sqrt(area)
  World { size, canyons: canyons.carve(edit rng, size) }
}

pub fn World.tick(edit self) { @now += 1 }

pub fn World.seconds(self) -> F64 { F64(@now) / ticks_per_second }

test "the river lies far below the plateau, in any country" (seed: u8) {
  var rng = random.new(seed)
  reaches = carve(edit rng, vec2(1500, 850))
  river = reaches.first_where(reach => reach.from_radius == river_radius) else panic("no river")
  expect inset(reaches, river.from) == river_radius
  expect height(river.from, river_radius) < -70
  expect height(river.from, -farthest_outside) > -5
}

test "every ranch but those on the frontier has a way to every source" {
  set_time_limit(2m)
  size = each(vec2(1600, 810), vec2(1140, 1140), vec2(806, 1612))
  var rng = random.new(each(1..=3))
  country = Country(edit rng, size)
  settled = country.settle(edit rng)
  expect settled.ranches.size == 1000
  for k, ranch in settled.ranches {
    expect (ranch.home is none) == (k >= ranch_count - frontier_ranch_count)
    expect (ranch.at / size).max_abs_component() < 0.5
    if ranch.home is some(home) {
      expect Picture.all.all(picture => settled.route(home, picture) is not none)
    }
  }
}

// What a storehouse holds once these have arrived, each with the tick when its source sent it.
fn held_after(arrivals: [(Picture, Int)], now: Int) -> List<Picture> {
  var storehouse = Storehouse()
  for arrival in arrivals { storehouse.keep(arrival.0, arrival.1, now) }
  Picture.all.filter(picture => storehouse.copy_of(picture, now) is not none)
}

test "a copy fades 60 seconds after the source sent it, however late it arrived" {
  var storehouse = Storehouse()
  storehouse.keep(:moon, 341, each(341, 2000, 3940))
  expect storehouse.copy_of(:moon, 3940) == 341
  expect storehouse.copy_of(:moon, 3941) is none
  expect storehouse.copy_of(:sun, 3940) is none
}

test "one that arrives faded isn't kept" {
  var storehouse = Storehouse()
  storehouse.keep(:moon, 341, 3941)
  expect storehouse == Storehouse()
}

test "of four, the one that would fade first goes, even if it's the one that has just come" {
  expect held_after([(:sun, 20), (:pine, 10), (:fish, 30), (:moon, 40)], 50) == [:sun, :fish, :moon]
  expect held_after([(:sun, 20), (:pine, 10), (:fish, 30), (:moon, 5)], 50) == [:sun, :pine, :fish]
}

test "in a tie, the one that's first on the toolbar goes" {
  expect held_after([(:moon, 9), (:pine, 9), (:fish, 9), (:sun, 20)], 50) == [:sun, :fish, :moon]
  expect held_after([(:moon, 9), (:pine, 9), (:fish, 9), (:sun, 9)], 50) == [:pine, :fish, :moon]
}

test "a copy that has faded takes up no room" {
  var storehouse = Storehouse()
  for arrival in [(Picture.flower, 0), (:pine, 2000), (:fish, 3000)] {
    storehouse.keep(arrival.0, arrival.1, 3000)
  }

  storehouse.keep(:sun, 1000, 3600)
  expect Picture.all.map(it => storehouse.copy_of(it, 3600)) == [1000, 2000, 3000, none, none]
}

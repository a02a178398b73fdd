import ../rules/row { Row, a, c }
import ../world/trials { quiet_world }

// A storehouse stands at each end of a row. The first gets the Moon that was sent at 241, and
// answers the other's call at 1920, which passes that echo on at 2020.
fn world_at(tick: Int) -> World {
  var row = Row([a, c]), world = quiet_world()
  row.ask(a, 1)
  row.ask(c, 1800)
  world.network = row.network
  while world.now() < tick { world.tick() }
  world
}

test "a storehouse flashes when it answers, and not when it passes on another's echo" {
  (tick, is_flashing) =
    each((1919, false), (1920, true), (1950, true), (1965, false), (2021, false))
  expect buildings(world_at(tick), 1).map(building => building.flash > 0) == [is_flashing, false]
}

test "a copy dims by the picture's age, wherever it's kept, and is gone when it fades" {
  shown = [2041, 3840, 3841].map(tick => {
    world = world_at(tick)
    buildings(world, 1).flat_map(building => building.cards(world)).map(card => card.brightness)
  })

  expect shown[0] == [0.5625, 0.5625] and shown[2].is_empty()
  expect shown[1].size == 2 and shown[1].all(brightness => 0.25 < brightness < 0.26)
}

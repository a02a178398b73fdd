import ../world/linework
import ./lens { room_in }

test "a source says how many ranches its one call is for, and then that it has answered them" {
  window = vec2(1200, 720)
  var world = World(2, room_in(window)), said = List<Text>()
  lens = Lens { window, country: world.country.size }
  for _ in 0..60 { world.tick() }
  while world.network.relays.errand(2, :fish) is none { world.tick() }
  wired = world.network.ledger.open.count((ranch, request) => {
    request.picture == :fish and world.network.chart.ranches[ranch].home is not none
  })

  for _ in 0..400 {
    world.tick()
    text = captions(world, lens).first_where(caption => caption.picture == :fish)?.text else ""
    if said.last() != text { said.push(text) }
  }

  expect said[said.size - 3..] == ["1 call for {wired} ranches", "1 answer for {wired} ranches", ""]
}

const phone = vec2(375, 667)

test "pointing at a relay shows its own note, however close its neighbor is on the screen" {
  var world = World(1, room_in(phone))
  lens = Lens { window: phone, country: world.country.size }
  for at in copy world.network.chart.relays {
    linework.string(edit world.network.chart, at, at + vec2(40, 0))
  }

  for at in world.network.chart.relays { expect memo(world, lens, at)?.at == lens.to_screen(at) }
}

test "in any country and window, the captions are clear of the bars" {
  set_time_limit(2m)
  window = each(phone, vec2(667, 375), vec2(820, 1100), vec2(1200, 720))
  var world = World(each(1..=6), room_in(window))
  lens = Lens { window, country: world.country.size }
  for picture, source in copy world.network.chart.sources {
    world.dab(world.network.chart.relays[source], 90, picture)
  }

  for _ in 0..100 { world.tick() }
  shown = captions(world, lens)
  expect shown.size == Picture.all.size + 1
  for caption in shown {
    for edge in [caption.at.y, caption.at.y + 20] {
      expect (edge - window.y / 2).abs() < room_in(window).y / 2
    }
  }
}

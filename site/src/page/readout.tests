import ../rules/row { Row, a, b, c }
import ../world/linework
import ../world/trials { laptop, quiet_world, small_phone }
import ./lens { room_in }

test "a source says how many ranches its one call is for, and then that it has answered them" {
  var world = World(2, room_in(laptop)), said = List<Text>()
  lens = Lens { window: laptop, country: world.country.size }
  for _ in 0..60 { world.tick() }
  while world.network.relays.errand(2, :fish) is none { world.tick() }
  wired = world.network.ledger.open.count((ranch, request) => {
    request.picture == :fish and world.network.chart.ranches[ranch].home is not none
  })

  for _ in 0..400 {
    world.tick()
    text = captions(world, lens).first_where(caption => caption.picture == :fish)?.text else ""
    if said.last() != text { said.push(text) }
  }

  expect said[said.size - 3..] == ["1 call for {wired} ranches", "1 answer for {wired} ranches", ""]
}

test "pointing at a relay shows its own note, however close its neighbor is on the screen" {
  var world = World(1, room_in(small_phone))
  lens = Lens { window: small_phone, country: world.country.size }
  for at in copy world.network.chart.relays {
    linework.string(edit world.network.chart, at, at + vec2(40, 0))
  }

  for at in world.network.chart.relays { expect note(world, lens, at)?.at == lens.to_screen(at) }
}

test "in any country and window, the captions are clear of the bars" {
  set_time_limit(2m)
  window = each(small_phone, vec2(667, 375), vec2(820, 1100), laptop)
  var world = World(each(1..=6), room_in(window))
  lens = Lens { window, country: world.country.size }
  for picture, source in copy world.network.chart.sources {
    world.dab(world.network.chart.relays[source], 90, picture)
  }

  for _ in 0..100 { world.tick() }
  shown = captions(world, lens)
  expect shown.size == Picture.all.size + 1
  for caption in shown {
    for edge in [caption.at.y, caption.at.y + 20] {
      expect (edge - window.y / 2).abs() < room_in(window).y / 2
    }
  }
}

// The real world, but with a row's network in it.
fn world_of(row: Row) -> World {
  var world = quiet_world()
  world.network = row.network
  world
}

fn note_text(row: Row, relay: Size) -> List<Text> {
  world = world_of(row)
  lens = Lens { window: small_phone, country: world.country.size }
  shown = note(world, lens, row.network.chart.relays[relay]) else panic("no note")
  [shown.heading] + shown.rows.map(it => it.text)
}

test "a storehouse's note says how long it keeps each copy, with the seconds rounded up" {
  var row = Row([b])
  row.ask(c, 1)
  row.run_to(200)
  expect note_text(row, b) == ["This relay awaits", "Moon, for 1 line"]
  for step in [(1420, 43), (1421, 42), (3940, 1)] {
    row.run_to(step.0)
    expect note_text(row, b) == ["This relay awaits nothing", "Keeps the Moon for {step.1} s"]
    expect note_text(row, a) == ["This relay awaits nothing"]
  }

  row.run_to(3941)
  expect note_text(row, b) == ["This relay awaits nothing"]
}

test "the totals show what a storehouse has gained" {
  (has_one, heard, from_copies, mean) = each((true, 1, 1, "5.4 s"), (false, 2, 0, "8.5 s"))
  var row = Row(if has_one { [b] } else { [] })
  row.ask(c, 1)
  expect Tally.of(world_of(row)).mean_wait_text() == "–"
  row.ask(c, 800)
  row.run_to(1310)
  tally = Tally.of(world_of(row))
  expect (tally.asked, tally.answered, tally.heard, tally.from_copies) == (2, 2, heard, from_copies)
  expect tally.mean_wait_text() == mean
}

test "a storehouse's note shows from anywhere on the building, and stands clear of its roof" {
  var world = quiet_world()
  lens = Lens { window: laptop, country: world.country.size, zoom: 5 }
  relay = world.network.chart.relays[9]
  expect note(world, lens, relay + vec2(22, 14)) is none
  world.network.toggle_storehouse(9)
  shown = note(world, lens, relay + vec2(22, 14)) else panic("no note")
  expect shown.at.y < lens.to_screen(relay).y - 60
}

test "after a reset the totals start from nothing, and a storehouse still has its copy" {
  (has_one, answered, heard, from_copies, mean) =
    each((false, 1310, 1, 0, "8.5 s"), (true, 940, 0, 1, "2.3 s"))
  var row = Row(if has_one { [b] } else { [] })
  row.ask(c, 1)
  row.reset_totals(700)
  expect Tally.of(world_of(row)) == Tally {}
  expect note_text(row, b).has("Keeps the Moon for 55 s") == has_one

  row.ask(c, 800)
  expect row.answers() == [511, answered]
  tally = Tally.of(world_of(row))
  expect tally == Tally { asked: 1, answered: 1, heard, from_copies, mean_wait: tally.mean_wait }
  expect tally.mean_wait_text() == mean

  for _ in 0..2 {
    row.reset_totals(max(answered, 1000))
    expect Tally.of(world_of(row)) == Tally {}
  }
}

// The source hears the call at 171.
test "a request that's waiting at a reset is still counted, but not a call that was already heard" {
  (reset, heard) = each((1, 1), (170, 1), (171, 0), (510, 0))
  var row = Row([])
  row.ask(c, 1)
  row.reset_totals(reset)
  expect Tally.of(world_of(row)) == Tally { asked: 1, waiting: 1 }
  expect row.answers() == [511]
  expect Tally.of(world_of(row)) == Tally { asked: 1, answered: 1, heard, mean_wait: 510.0 }
}

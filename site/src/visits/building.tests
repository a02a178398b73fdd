// Building storehouses and taking them down, and how they look.
import shading { Vec2, vec2 }
import test_tabs { css, wait }
import ../page/readout
import ../paint/storehouses
import ../world/trials { phone }
import ./looking { Visit, brightness, has_hue }

with test_tabs

test "the hint counts the storehouses or says why none was built, and New country then asks" {
  set_time_limit(15m)
  var visit = Visit(is_drawn: false)
  visit.tab.press("h")
  expect visit.tab.attribute("Storehouse", "aria-pressed") == "true" and visit.says_left(5)
  visit.click_at(visit.twin.country.frontier)
  expect visit.hint() == "There's no relay there. A storehouse has to stand at one."
  visit.click_at(visit.twin.network.chart.relays[0])
  expect visit.hint() == "A storehouse can't stand at a source. Choose another relay."
  visit.tab.press("n")
  visit.expect_country(3)

  relays = visit.twin.network.chart.relays[5..11]
  for built, at in relays[..5] {
    expect visit.says_left(5 - built)
    visit.click_at(at)
  }

  expect visit.hint() == "No storehouses are left. Tap one to take it down."
  visit.click_at(relays[5])
  expect visit.hint() == "All five are built. Take one down to build another."
  visit.click_at(relays[2])
  expect visit.says_left(1)
  visit.click_at(relays[5])
  expect visit.hint() == "No storehouses are left. Tap one to take it down."

  visit.tab.press("n")
  wait(50ms)
  visit.tab.click(css("dialog button", text: "New country"))
  visit.expect_country(4)
  expect visit.says_left(5) and visit.totals().from_copies == 0 and visit.totals().mean_wait == "–"
}

test "a finger builds a storehouse, and a key that's held takes it down once" {
  set_time_limit(15m)
  visit = Visit(is_drawn: false)
  relay = visit.twin.network.chart.relays[9]
  on_screen = visit.lens.to_screen(relay)
  visit.tab.click("Storehouse")
  visit.tab.finger_down(css("canvas"), F64(on_screen.x), F64(on_screen.y))
  visit.tab.finger_up()
  wait(50ms)
  expect visit.says_left(4)

  visit.steer_by_keys(Vec2.zero(), relay)
  visit.tab.key_down("x")
  visit.tab.key_repeat("x")
  visit.tab.key_up("x")
  wait(50ms)
  expect visit.says_left(5)
}

test "on a phone, a tap on a storehouse's corner takes it down, as does one nearer another relay" {
  set_time_limit(15m)
  visit = Visit.opening(size: phone)
  visit.tab.click("Storehouse")
  visit.tap_at(239.0, 588.0)
  expect visit.says_left(4)
  if each(false, true) {
    visit.tab.click("Draw lines")
    visit.tab.finger_down(css("canvas"), 239.0, 588.0)
    visit.tab.finger_move(css("canvas"), 256.0, 588.0)
    visit.tab.finger_up()
    visit.tab.click("Storehouse")
    visit.tap_at(249.0, 591.0)
  } else {
    visit.tap_at(251.0, 596.0)
  }

  expect visit.hint() == "Tap a relay to build or take down a storehouse. 5 left."
}

// Whether a storehouse's turquoise roof is over a relay.
fn has_roof(visit: Visit, relay: Vec2) -> Bool {
  color = visit.color_at(relay + vec2(-12, -8))
  color.g > 150 and color.b > 150 and color.r < 120
}

test "five storehouses stand where they were built, and one that's taken down is gone" {
  set_time_limit(15m)
  var visit = Visit(is_drawn: false)
  relays = copy visit.twin.network.chart.relays[5..11]
  visit.tab.press("h")
  for at in relays { visit.drag(:storehouse, at, at) }
  visit.wait_for(2)
  expect relays.map(at => has_roof(visit, at)) == [true, true, true, true, true, false]

  for at in [relays[2], relays[5]] { visit.drag(:storehouse, at, at) }
  visit.wait_for(2)
  expect relays.map(at => has_roof(visit, at)) == [true, true, false, true, true, true]
}

test "by night, a storehouse shows its copy, flashes as it answers, and is counted" {
  set_time_limit(15m)
  var visit = Visit(is_drawn: false)
  relay = visit.twin.network.chart.relays[9]
  visit.tab.press("h")
  visit.drag(:storehouse, relay, relay)
  visit.wait_until(world => {
    world.seconds() > 45 and 0.5 < storehouses.buildings(world, 1)[0].flash < 0.6
  })

  building = storehouses.buildings(visit.twin, visit.lens.pixel())[0]
  cards = building.cards(visit.twin)
  freshest = cards.max_by(card => card.brightness) else panic("no copies")
  around = visit.colors_near(freshest.at + vec2(-0.65, 0.3) * freshest.radius)
  expect has_roof(visit, relay) and around.any(color => has_hue(color, freshest.picture))
  ring = relay + vec2(0, 70 - 36 * building.flash.powi(2)) * building.scale
  expect visit.colors_near(ring).any(color => brightness(color) > 150)

  rows = visit.tab.texts(css(".note p")).filter(text => text.starts_with("Keeps the "))
  expect rows.size == cards.size
  visit.wait_for(300)
  expect visit.colors_near(ring).all(color => brightness(color) < 150)
  expect visit.totals().from_copies == visit.twin.network.ledger.from_copies > 0
  expect visit.totals().mean_wait == readout.Tally.of(visit.twin).mean_wait_text()
}

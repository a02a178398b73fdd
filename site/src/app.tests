import shading { Vec2, vec2 }
import test_tabs { css, open_tab, wait }
import ./page/readout
import ./paint/storehouses
import ./world/trials { phone }
import ./visits/looking { Figures, Visit, brightness, has_hue, open_page, question }

with test_tabs

test "without a GPU, the page says what it needs" {
  tab = open_tab("/")
  expect tab.is_visible("This page needs WebGPU.")
}

test "the world outlives its GPU" {
  set_time_limit(15m)
  var visit = Visit()
  visit.wait_for(120)
  asked = visit.totals().asked
  visit.tab.set_gpu_drawing(false)
  visit.tab.lose_gpu(missing_for: 1s)
  wait(1990ms)
  visit.tab.set_gpu_drawing(true)
  wait(70ms)
  expect visit.totals().asked >= asked > 0
  ground = visit.color_at(visit.twin.country.frontier + vec2(0, 75))
  expect ground.r > 50 and ground.r > ground.b
}

test "however a drag and the GPU's absence overlap, only a button that's down uses the tool" {
  set_time_limit(15m)
  steps = each(
    ["press", "lose", "lift", "regain"],
    ["press", "lift", "lose", "regain"],
    ["press", "lose", "regain", "lift"],
    ["lose", "press", "regain", "lift"],
  )

  visit = Visit(is_drawn: false)
  visit.tab.click("Draw lines")
  visit.point_at(Vec2.zero())
  for step in steps {
    match step {
      "press" => visit.tab.pointer_down()
      "lift" => visit.tab.pointer_up()
      "lose" => visit.tab.lose_gpu(missing_for: 1s)
      else => wait(2100ms)
    }

    wait(50ms)
  }

  visit.point_at(visit.twin.country.frontier)
  wait(50ms)
  expect visit.tab.is_visible("No line reaches here")

  visit.tab.pointer_down()
  visit.point_at(visit.twin.country.frontier * 0.8)
  visit.tab.pointer_up()
  wait(50ms)
  expect not visit.tab.is_visible("No line reaches here")
}

test "the page opens on one answer for nearly a thousand ranches, and can be paused there" {
  set_time_limit(15m)
  tab = open_page()
  tab.set_gpu_drawing(false)
  wait(50ms)
  expect tab.is_visible("1 answer for 970 ranches")
  tab.click("Pause")
  totals = tab.texts(css(".totals dd"))
  wait(500ms)
  expect tab.texts(css(".totals dd")) == totals
  tab.click("Play")
  wait(500ms)
  expect tab.texts(css(".totals dd")) != totals
}

test "New country asks first just if the viewer has drawn or cut a line" {
  set_time_limit(15m)
  var visit = Visit(is_drawn: false)
  visit.drag(:brush(:sun), Vec2.zero(), vec2(100, 0))
  visit.tab.click("Storm")
  visit.drag(:storm, Vec2.zero(), Vec2.zero())
  visit.wait_until(world => world.network.chart.lines.any(line => line.fault is not none))
  visit.tab.set_gpu_drawing(false)
  visit.tab.press("n")
  visit.expect_country(3)

  visit.wire_frontier()
  for _ in 0..2 {
    visit.tab.press("n")
    wait(50ms)
    expect visit.tab.is_visible(question)
  }

  expect visit.tab.is_visible("Everything that you drew, built or cut will be lost.")
  expect visit.tab.is_focused("Stay")
  visit.tab.press("escape")
  wait(50ms)
  expect not visit.tab.is_visible(question) and not visit.tab.is_visible("No line reaches here")

  visit.tab.click("New country")
  wait(50ms)
  visit.tab.click(css("dialog button", text: "New country"))
  visit.expect_country(4)
  visit.tab.press("n")
  visit.expect_country(5)

  visit.tab.click("Cut lines")
  visit.cut(copy visit.twin.network.chart.lines[7])
  visit.tab.press("n")
  wait(50ms)
  visit.tab.click("Stay")
  visit.expect_country(5)
}

test "while the question shows, no key does anything, wherever the focus is" {
  set_time_limit(15m)
  var visit = Visit(is_drawn: false)
  visit.wire_frontier()
  visit.tab.click("Pause")
  for _ in 0..2 { visit.tab.press("n") }
  wait(50ms)

  // A click outside the question doesn't answer it.
  if each(false, true) {
    visit.tab.point_at(css("dialog"), -100.0, -100.0)
    visit.tab.pointer_down()
    visit.tab.pointer_up()
  }

  for key in ["1", "x", "e", "c", "s", "p", "r", "?", "n"] {
    visit.tab.press(key)
    wait(50ms)
  }

  expect visit.tab.is_visible(question) and visit.tab.count(css("dialog")) == 1
  visit.tab.press("escape")
  wait(50ms)
  expect visit.tab.attribute("Draw lines", "aria-pressed") == "true"
  visit.tab.click("Play")
  wait(1s)
  expect visit.totals().asked < 970
  expect not visit.tab.is_visible("No line reaches here")
}

test "a drag that's let go behind the question ends there, and the next one works" {
  set_time_limit(15m)
  var visit = Visit(is_drawn: false)
  is_finger = each(false, true)
  visit.tab.click("Draw lines")
  if is_finger {
    visit.tab.finger_down(css("canvas"), 600.0, 200.0)
    visit.tab.finger_move(css("canvas"), 900.0, 200.0)
  } else {
    visit.point_at(vec2(0, -200))
    visit.tab.pointer_down()
    visit.point_at(vec2(400, -200))
  }

  visit.tab.press("n")
  wait(50ms)
  if is_finger { visit.tab.finger_up() } else { visit.tab.pointer_up() }
  visit.tab.click("Stay")
  visit.point_at(visit.twin.country.frontier)
  wait(50ms)
  expect visit.tab.is_visible("No line reaches here")

  visit.wire_frontier()
  wait(50ms)
  expect not visit.tab.is_visible("No line reaches here")
}

test "an answer that's given while the GPU is away holds when it's back" {
  set_time_limit(15m)
  var visit = Visit(is_drawn: false)
  visit.wire_frontier()
  visit.tab.press("n")
  wait(50ms)
  visit.tab.lose_gpu(missing_for: 1s)
  wait(50ms)
  answer = each("Stay", "New country")
  visit.tab.click(css("dialog button", text: answer))
  wait(2200ms)
  expect not visit.tab.is_visible(question)
  expect visit.tab.is_visible("No line reaches here") == (answer == "New country")
}

test "the hint counts the storehouses or says why none was built, and New country then asks" {
  set_time_limit(15m)
  var visit = Visit(is_drawn: false)
  visit.tab.press("h")
  expect visit.tab.attribute("Storehouse", "aria-pressed") == "true" and visit.says_left(5)
  visit.click_at(visit.twin.country.frontier)
  expect visit.hint() == "There's no relay there. A storehouse has to stand at one."
  visit.click_at(visit.twin.network.chart.relays[0])
  expect visit.hint() == "A storehouse can't stand at a source. Choose another relay."
  visit.tab.press("n")
  visit.expect_country(3)

  relays = visit.twin.network.chart.relays[5..11]
  for built, at in relays[..5] {
    expect visit.says_left(5 - built)
    visit.click_at(at)
  }

  expect visit.hint() == "No storehouses are left. Tap one to take it down."
  visit.click_at(relays[5])
  expect visit.hint() == "All five are built. Take one down to build another."
  visit.click_at(relays[2])
  expect visit.says_left(1)
  visit.click_at(relays[5])
  expect visit.hint() == "No storehouses are left. Tap one to take it down."

  visit.tab.press("n")
  wait(50ms)
  visit.tab.click(css("dialog button", text: "New country"))
  visit.expect_country(4)
  expect visit.says_left(5) and visit.totals().from_copies == 0 and visit.totals().mean_wait == "–"
}

test "a finger builds a storehouse, and a key that's held takes it down once" {
  set_time_limit(15m)
  visit = Visit(is_drawn: false)
  relay = visit.twin.network.chart.relays[9]
  on_screen = visit.lens.to_screen(relay)
  visit.tab.click("Storehouse")
  visit.tab.finger_down(css("canvas"), F64(on_screen.x), F64(on_screen.y))
  visit.tab.finger_up()
  wait(50ms)
  expect visit.says_left(4)

  visit.steer_by_keys(Vec2.zero(), relay)
  visit.tab.key_down("x")
  visit.tab.key_repeat("x")
  visit.tab.key_up("x")
  wait(50ms)
  expect visit.says_left(5)
}

// Whether a storehouse's turquoise roof is over a relay.
fn has_roof(visit: Visit, relay: Vec2) -> Bool {
  color = visit.color_at(relay + vec2(-12, -8))
  color.g > 150 and color.b > 150 and color.r < 120
}

test "five storehouses stand where they were built, and one that's taken down is gone" {
  set_time_limit(15m)
  var visit = Visit(is_drawn: false)
  relays = copy visit.twin.network.chart.relays[5..11]
  visit.tab.press("h")
  for at in relays { visit.drag(:storehouse, at, at) }
  visit.wait_for(2)
  expect relays.map(at => has_roof(visit, at)) == [true, true, true, true, true, false]

  for at in [relays[2], relays[5]] { visit.drag(:storehouse, at, at) }
  visit.wait_for(2)
  expect relays.map(at => has_roof(visit, at)) == [true, true, false, true, true, true]
}

test "by night, a storehouse shows its copy, flashes as it answers, and is counted" {
  set_time_limit(15m)
  var visit = Visit(is_drawn: false)
  relay = visit.twin.network.chart.relays[9]
  visit.tab.press("h")
  visit.drag(:storehouse, relay, relay)
  visit.wait_until(world => {
    world.seconds() > 45 and 0.5 < storehouses.buildings(world, 1)[0].flash < 0.6
  })

  building = storehouses.buildings(visit.twin, visit.lens.pixel())[0]
  cards = building.cards(visit.twin)
  freshest = cards.max_by(card => card.brightness) else panic("no copies")
  around = visit.colors_near(freshest.at + vec2(-0.65, 0.3) * freshest.radius)
  expect has_roof(visit, relay) and around.any(color => has_hue(color, freshest.picture))
  ring = relay + vec2(0, 70 - 36 * building.flash.powi(2)) * building.scale
  expect visit.colors_near(ring).any(color => brightness(color) > 150)

  rows = visit.tab.texts(css(".memo p")).filter(text => text.starts_with("Keeps the "))
  expect rows.size == cards.size
  visit.wait_for(300)
  expect visit.colors_near(ring).all(color => brightness(color) < 150)
  expect visit.totals().from_copies == visit.twin.network.ledger.from_copies > 0
  expect visit.totals().mean_wait == readout.Tally.of(visit.twin).mean_wait_text()
}

// Lets every request end. Brushing holds back the crazes, even in a corner where nobody lives.
fn fall_quiet(visit: Visit) {
  visit.tab.press("1")
  visit.tab.set_frame_rate(12)
  for _ in 0..4 {
    visit.click_at(visit.lens.to_world(vec2(2, 2)))
    wait(7s)
  }

  visit.tab.set_frame_rate(60)
  wait(100ms)
  expect visit.totals().waiting == 0 and visit.totals().answered >= 970
}

test "R clears a quiet country's totals, even while paused, but not while New country asks" {
  set_time_limit(15m)
  var visit = Visit.opening()
  fall_quiet(visit)
  for key in ["c", "p", "r"] { visit.tab.press(key) }
  wait(34ms)
  expect visit.totals() == Figures {}
  expect visit.tab.is_visible("Play") and visit.tab.attribute("Cut lines", "aria-pressed") == "true"
  visit.tab.press("n")
  visit.expect_country(2)

  for key in ["e", "p"] { visit.tab.press(key) }
  fall_quiet(visit)
  visit.tab.press("h")
  visit.click_at(visit.twin.network.chart.relays[9])
  before = visit.totals()
  for key in ["n", "r"] {
    visit.tab.press(key)
    wait(50ms)
    expect visit.tab.is_visible(question)
  }

  visit.tab.click("Stay")
  wait(50ms)
  expect visit.totals() == before
}

test "in a busy country, Reset totals leaves only those who are waiting, and they're counted" {
  set_time_limit(15m)
  var visit = Visit(is_drawn: false)
  visit.wait_until(world => world.network.ledger.answered > 20)
  visit.tab.click("Pause")
  before = visit.totals()
  waiting = before.waiting
  expect waiting > 0 and before.answered > 0

  // That's the browser's key, for reloading.
  visit.tab.key_down("control")
  visit.tab.press("r")
  visit.tab.key_up("control")
  wait(34ms)
  expect visit.totals() == before

  visit.tab.click("Reset totals")
  wait(34ms)
  expect visit.totals() == Figures { asked: waiting, waiting }

  visit.tab.click("Play")
  visit.wait_for(120)
  after = visit.totals()
  expect after.answered > 0 and after.mean_wait != "–"
  expect after.asked == after.answered + after.expired + after.waiting
}

test "on a phone, a tap on a storehouse's corner takes it down, as does one nearer another relay" {
  set_time_limit(15m)
  visit = Visit.opening(size: phone)
  visit.tab.click("Storehouse")
  visit.tap_at(239.0, 588.0)
  expect visit.says_left(4)
  if each(false, true) {
    visit.tab.click("Draw lines")
    visit.tab.finger_down(css("canvas"), 239.0, 588.0)
    visit.tab.finger_move(css("canvas"), 256.0, 588.0)
    visit.tab.finger_up()
    visit.tab.click("Storehouse")
    visit.tap_at(249.0, 591.0)
  } else {
    visit.tap_at(251.0, 596.0)
  }

  expect visit.hint() == "Tap a relay to build or take down a storehouse. 5 left."
}

import shading { Vec2, direction, vec2 }
import test_tabs { css, open_tab, wait }
import ./page/lens { room_in }
import ./page/readout
import ./paint/storehouses
import ./world/span { Span }
import ./world/trials { nearest_relay, phone, small_phone }
import ./visits/looking { Figures, Visit, brightness, has_hue, mid_river, open_page, question }

with test_tabs

test "without a GPU, the page says what it needs" {
  tab = open_tab("/")
  expect tab.is_visible("This page needs WebGPU.")
}

test "the world outlives its GPU" {
  set_time_limit(15m)
  var visit = Visit()
  visit.wait_for(120)
  asked = visit.totals().asked
  visit.tab.set_gpu_drawing(false)
  visit.tab.lose_gpu(missing_for: 1s)
  wait(1990ms)
  visit.tab.set_gpu_drawing(true)
  wait(70ms)
  expect visit.totals().asked >= asked > 0
  ground = visit.color_at(visit.twin.country.frontier + vec2(0, 75))
  expect ground.r > 50 and ground.r > ground.b
}

test "however a drag and the GPU's absence overlap, only a button that's down uses the tool" {
  set_time_limit(15m)
  steps = each(
    ["press", "lose", "lift", "regain"],
    ["press", "lift", "lose", "regain"],
    ["press", "lose", "regain", "lift"],
    ["lose", "press", "regain", "lift"],
  )

  visit = Visit(is_drawn: false)
  visit.tab.click("Draw lines")
  visit.point_at(Vec2.zero())
  for step in steps {
    match step {
      "press" => visit.tab.pointer_down()
      "lift" => visit.tab.pointer_up()
      "lose" => visit.tab.lose_gpu(missing_for: 1s)
      else => wait(2100ms)
    }

    wait(50ms)
  }

  visit.point_at(visit.twin.country.frontier)
  wait(50ms)
  expect visit.tab.is_visible("No line reaches here")

  visit.tab.pointer_down()
  visit.point_at(visit.twin.country.frontier * 0.8)
  visit.tab.pointer_up()
  wait(50ms)
  expect not visit.tab.is_visible("No line reaches here")
}

test "the brush shows its reach, and sets the ranches under it asking for the chosen picture" {
  set_time_limit(15m)
  var visit = Visit()
  frontier = visit.twin.country.frontier
  visit.tab.click("Pine")
  expect visit.tab.is_visible("Brush over ranches to start a craze for the Pine.")
  visit.drag(:brush(:pine), frontier, frontier + vec2(1, 0))
  visit.wait_for(50)
  expect visit.colors_near(frontier + vec2(1, 72)).any(color => has_hue(color, :pine))
  ranch = visit.twin.network.chart.ranches[999]
  expect visit.colors_near(ranch.at + vec2(0, 6.2)).any(color => color.g > color.r + 10)
  expect visit.totals().asked == visit.twin.network.ledger.asked
}

test "a key has everyone ask for the picture on the brush" {
  set_time_limit(15m)
  var visit = Visit()
  visit.tab.press("4")
  expect visit.tab.attribute("Moon", "aria-pressed") == "true"
  visit.tab.press("e")
  visit.wait_for(160)
  expect visit.totals().asked >= 1000 and visit.totals().heard == 1
  expect visit.tab.texts(css(".caption")).any(text => text.starts_with("1 call for "))
  moon = visit.twin.network.chart.relays[3]
  expect has_hue(visit.color_at(moon + direction(-1) * 38), :moon)
}

test "a line that's drawn to the frontier appears, with a relay at its end" {
  set_time_limit(15m)
  var visit = Visit()
  visit.wire_frontier()
  visit.wait_for(4)
  chart = visit.twin.network.chart
  line = chart.lines.last() else panic("no lines")
  middle = Span.of(line, chart).point(0.5)
  expect visit.colors_near(middle).any(color => color.b > 130)
  expect visit.colors_near(chart.relays[line.b]).any(color => color.b > 150)
  expect not visit.tab.is_visible("No line reaches here")
}

test "a storm darkens the ground, and its lightning hits a line" {
  set_time_limit(15m)
  var visit = Visit()
  at = visit.twin.network.chart.relays[9] + vec2(30, 30)
  spots = List.filled_by(6, k => at + direction(F32(k)) * 40)
  before = spots.sum(spot => Int(visit.color_at(spot).r))
  visit.tab.click("Storm")
  visit.drag(:storm, at, at)
  visit.wait_for(80)
  expect spots.sum(spot => Int(visit.color_at(spot).r)) < before * 4 / 5

  visit.wait_until(world => world.storms[0].strike?.age == 5)
  strike = visit.twin.storms[0].strike else panic("no strike")
  expect brightness(visit.color_at(strike.at)) > 235
}

test "the wheel zooms in, and the land is painted afresh" {
  set_time_limit(15m)
  var visit = Visit()
  on_card = visit.twin.network.chart.relays[2] + vec2(-20, 10)
  visit.tab.scroll_by(css("canvas"), 0.0, -500.0)
  wait(170ms)

  // The wheel is turned over the middle of the window, and one turn zooms by about a third.
  expect has_hue(visit.color_at(on_card * 1.35), :fish)
  expect not has_hue(visit.color_at(on_card), :fish)
  river = mid_river(visit.twin)
  expect visit.color_at(river * 1.35).b > visit.color_at(river * 1.35).r
}

test "two fingers zoom in on the place between them, and only one uses the tool" {
  set_time_limit(15m)
  var visit = Visit()
  fish = visit.twin.network.chart.relays[2]
  (x, y) = (F64(visit.lens.to_screen(fish).x), F64(visit.lens.to_screen(fish).y))
  expect not has_hue(visit.color_at(fish + vec2(-44, 22)), :fish)
  visit.tab.set_gpu_drawing(false)
  visit.tab.finger_down(css("canvas"), x - 40.0, y)
  visit.tab.finger_down(css("canvas"), x + 40.0, y, finger: 2)
  visit.tab.finger_move(css("canvas"), x - 100.0, y)
  visit.tab.finger_move(css("canvas"), x + 100.0, y, finger: 2)
  visit.tab.finger_up()
  visit.tab.finger_up(finger: 2)
  visit.wait_for(4)
  expect has_hue(visit.color_at(fish + vec2(-44, 22)), :fish)

  visit.wait_for(40)
  expect visit.totals().asked == visit.twin.network.ledger.asked
  visit.tab.finger_down(css("canvas"), x, y)
  visit.tab.finger_up()
  visit.wait_for(40)
  expect visit.totals().asked > visit.twin.network.ledger.asked + 5
}

test "the right button doesn't use the tool, where the main button does" {
  set_time_limit(15m)
  var visit = Visit()
  frontier = visit.twin.country.frontier
  visit.tab.click("Pine")
  visit.point_at(frontier)
  visit.tab.right_click(css("canvas"))
  visit.wait_for(50)
  around = visit.twin.network.chart.ranches[999].at + vec2(0, 6.2)
  expect not visit.colors_near(around).any(color => color.g > color.r + 10)

  visit.drag(:brush(:pine), frontier, frontier)
  visit.wait_for(50)
  expect visit.colors_near(around).any(color => color.g > color.r + 10)
}

test "the page opens on one answer for nearly a thousand ranches, and can be paused there" {
  set_time_limit(15m)
  tab = open_page()
  tab.set_gpu_drawing(false)
  wait(50ms)
  expect tab.is_visible("1 answer for 970 ranches")
  tab.click("Pause")
  totals = tab.texts(css(".totals dd"))
  wait(500ms)
  expect tab.texts(css(".totals dd")) == totals
  tab.click("Play")
  wait(500ms)
  expect tab.texts(css(".totals dd")) != totals
}

test "help explains the picture, and lists the keys" {
  tab = open_tab("/")
  tab.press("?")
  expect tab.has_text(css("dialog"), "Echoes are broad.")
    and tab.has_text(css("dialog"), "Cut lines")
  expect tab.has_text(css("dialog"), "three times, and more while its relay knows of a way")
  expect tab.has_text(css("dialog"), "Storehouses keep what passes.")
  expect tab.has_text(css("dialog"), "Reset totals to measure a change.")
  tab.resize(1440, 860)
  keys = tab.texts(css("dialog dt, dialog dd"))
  expect keys[(keys.find("Reset totals") else panic("not listed")) + 1] == "R"
  tab.click("Close")
  expect tab.count(css("dialog")) == 0
}

test "in the help, nothing runs off the side, and Close stands clear of the words" {
  set_time_limit(15m)
  tab = open_tab("/")
  for size in [(320, 568), (360, 640), (390, 780), (600, 800), (667, 375), (1440, 860)] {
    tab.resize(size.0, size.1)
    tab.press("?")
    for scroll in [0.0, 150.0, 5000.0] {
      tab.scroll_by(css(".words"), 0.0, scroll)
      expect not tab.overflows_horizontally(css("dialog, .words, .words dl, .words dl > *"))
      (words, close) = (tab.bounding_box(css(".words")), tab.bounding_box("Close"))
      expect words.x >= 0 and words.x + words.width <= F64(size.0) and words.y >= 0
      expect words.y + words.height < close.y and close.y + close.height <= F64(size.1)
    }

    // The last of the keys can be scrolled to, and none spills out toward Close.
    (words, keys) = (tab.bounding_box(css(".words")), tab.bounding_box(css(".words dl")))
    expect keys.y + keys.height <= words.y + words.height
    tab.click("Close")
  }
}

test "on a phone, the frontier's caption is clear of the hint" {
  set_time_limit(15m)
  tab = open_page(size: small_phone)
  tab.set_gpu_drawing(false)
  wait(50ms)
  caption = tab.bounding_box(css(".caption", text: "No line reaches here"))
  expect not caption.overlaps(tab.bounding_box(css(".hint")))
}

test "holding the key down pauses once" {
  tab = open_tab("/")
  tab.key_down("p")
  tab.key_repeat("p")
  tab.key_up("p")
  expect tab.is_visible("Play")
}

test "with only a keyboard, a viewer can zoom, read a relay's note and draw a line" {
  set_time_limit(15m)
  visit = Visit(is_drawn: false)
  for _ in 0..3 { visit.tab.press("i") }
  wait(50ms)
  expect not visit.tab.is_visible("No line reaches here")
  for _ in 0..3 { visit.tab.press("o") }
  wait(50ms)
  expect visit.tab.is_visible("No line reaches here")

  frontier = visit.twin.country.frontier
  start = nearest_relay(visit.twin, frontier)
  visit.steer_by_keys(Vec2.zero(), start)
  expect visit.tab.count(css(".memo")) == 1

  visit.tab.press("d")
  visit.tab.key_down("x")
  visit.steer_by_keys(start, frontier)
  expect not visit.tab.is_visible("No line reaches here")

  // Letting go of the key ends the line in a relay, if that isn't too near the last.
  visit.steer_by_keys(frontier, frontier + vec2(56, 0))
  expect visit.tab.count(css(".memo")) == 0
  visit.tab.key_up("x")
  wait(50ms)
  expect visit.tab.count(css(".memo")) == 1
}

test "New country asks first just if the viewer has drawn or cut a line" {
  set_time_limit(15m)
  var visit = Visit(is_drawn: false)
  visit.drag(:brush(:sun), Vec2.zero(), vec2(100, 0))
  visit.tab.click("Storm")
  visit.drag(:storm, Vec2.zero(), Vec2.zero())
  visit.wait_until(world => world.network.chart.lines.any(line => line.fault is not none))
  visit.tab.set_gpu_drawing(false)
  visit.tab.press("n")
  visit.expect_country(3)

  visit.wire_frontier()
  for _ in 0..2 {
    visit.tab.press("n")
    wait(50ms)
    expect visit.tab.is_visible(question)
  }

  expect visit.tab.is_visible("Everything that you drew, built or cut will be lost.")
  expect visit.tab.is_focused("Stay")
  visit.tab.press("escape")
  wait(50ms)
  expect not visit.tab.is_visible(question) and not visit.tab.is_visible("No line reaches here")

  visit.tab.click("New country")
  wait(50ms)
  visit.tab.click(css("dialog button", text: "New country"))
  visit.expect_country(4)
  visit.tab.press("n")
  visit.expect_country(5)

  visit.tab.click("Cut lines")
  visit.cut(copy visit.twin.network.chart.lines[7])
  visit.tab.press("n")
  wait(50ms)
  visit.tab.click("Stay")
  visit.expect_country(5)
}

test "while the question shows, no key does anything, wherever the focus is" {
  set_time_limit(15m)
  var visit = Visit(is_drawn: false)
  visit.wire_frontier()
  visit.tab.click("Pause")
  for _ in 0..2 { visit.tab.press("n") }
  wait(50ms)

  // A click outside the question doesn't answer it.
  if each(false, true) {
    visit.tab.point_at(css("dialog"), -100.0, -100.0)
    visit.tab.pointer_down()
    visit.tab.pointer_up()
  }

  for key in ["1", "x", "e", "c", "s", "p", "r", "?", "n"] {
    visit.tab.press(key)
    wait(50ms)
  }

  expect visit.tab.is_visible(question) and visit.tab.count(css("dialog")) == 1
  visit.tab.press("escape")
  wait(50ms)
  expect visit.tab.attribute("Draw lines", "aria-pressed") == "true"
  visit.tab.click("Play")
  wait(1s)
  expect visit.totals().asked < 970
  expect not visit.tab.is_visible("No line reaches here")
}

test "a drag that's let go behind the question ends there, and the next one works" {
  set_time_limit(15m)
  var visit = Visit(is_drawn: false)
  is_finger = each(false, true)
  visit.tab.click("Draw lines")
  if is_finger {
    visit.tab.finger_down(css("canvas"), 600.0, 200.0)
    visit.tab.finger_move(css("canvas"), 900.0, 200.0)
  } else {
    visit.point_at(vec2(0, -200))
    visit.tab.pointer_down()
    visit.point_at(vec2(400, -200))
  }

  visit.tab.press("n")
  wait(50ms)
  if is_finger { visit.tab.finger_up() } else { visit.tab.pointer_up() }
  visit.tab.click("Stay")
  visit.point_at(visit.twin.country.frontier)
  wait(50ms)
  expect visit.tab.is_visible("No line reaches here")

  visit.wire_frontier()
  wait(50ms)
  expect not visit.tab.is_visible("No line reaches here")
}

test "an answer that's given while the GPU is away holds when it's back" {
  set_time_limit(15m)
  var visit = Visit(is_drawn: false)
  visit.wire_frontier()
  visit.tab.press("n")
  wait(50ms)
  visit.tab.lose_gpu(missing_for: 1s)
  wait(50ms)
  answer = each("Stay", "New country")
  visit.tab.click(css("dialog button", text: answer))
  wait(2200ms)
  expect not visit.tab.is_visible(question)
  expect visit.tab.is_visible("No line reaches here") == (answer == "New country")
}

test "the hint counts the storehouses or says why none was built, and New country then asks" {
  set_time_limit(15m)
  var visit = Visit(is_drawn: false)
  visit.tab.press("h")
  expect visit.tab.attribute("Storehouse", "aria-pressed") == "true" and visit.says_left(5)
  visit.click_at(visit.twin.country.frontier)
  expect visit.hint() == "There's no relay there. A storehouse has to stand at one."
  visit.click_at(visit.twin.network.chart.relays[0])
  expect visit.hint() == "A storehouse can't stand at a source. Choose another relay."
  visit.tab.press("n")
  visit.expect_country(3)

  relays = visit.twin.network.chart.relays[5..11]
  for built, at in relays[..5] {
    expect visit.says_left(5 - built)
    visit.click_at(at)
  }

  expect visit.hint() == "No storehouses are left. Tap one to take it down."
  visit.click_at(relays[5])
  expect visit.hint() == "All five are built. Take one down to build another."
  visit.click_at(relays[2])
  expect visit.says_left(1)
  visit.click_at(relays[5])
  expect visit.hint() == "No storehouses are left. Tap one to take it down."

  visit.tab.press("n")
  wait(50ms)
  visit.tab.click(css("dialog button", text: "New country"))
  visit.expect_country(4)
  expect visit.says_left(5) and visit.totals().from_copies == 0 and visit.totals().mean_wait == "–"
}

test "a finger builds a storehouse, and a key that's held takes it down once" {
  set_time_limit(15m)
  visit = Visit(is_drawn: false)
  relay = visit.twin.network.chart.relays[9]
  on_screen = visit.lens.to_screen(relay)
  visit.tab.click("Storehouse")
  visit.tab.finger_down(css("canvas"), F64(on_screen.x), F64(on_screen.y))
  visit.tab.finger_up()
  wait(50ms)
  expect visit.says_left(4)

  visit.steer_by_keys(Vec2.zero(), relay)
  visit.tab.key_down("x")
  visit.tab.key_repeat("x")
  visit.tab.key_up("x")
  wait(50ms)
  expect visit.says_left(5)
}

test "in any window, the figures and the tools fit, and leave the country clear" {
  set_time_limit(15m)
  tab = open_page()
  tab.set_gpu_drawing(false)
  tab.press("h")
  wait(3s)
  for window in [
    vec2(320, 568),
    small_phone,
    vec2(545, 800),
    vec2(600, 800),
    vec2(667, 375),
    vec2(821, 700),
    vec2(1101, 700),
  ] {
    tab.resize(window.x.to_int_clamped(), window.y.to_int_clamped())
    bar = F64(window.y - room_in(window).y) / 2
    for group in [css(".requests"), css(".savings")] {
      box = tab.bounding_box(group)
      expect box.x >= 0 and box.x + box.width <= F64(window.x) and box.y + box.height <= bar
    }

    expect tab.bounding_box(css(".tools")).y >= F64(window.y) - bar
  }
}

test "every button is wholly in view, in two rows on a phone and in one elsewhere" {
  set_time_limit(15m)
  tab = open_tab("/")
  for size in [
    (320, 568), (360, 640), (390, 780), (599, 800), (600, 800), (820, 700), (821, 700), (1101, 700),
    (1440, 860),
  ] {
    (width, height) = size
    tab.resize(width, height)
    boxes = tab.bounding_boxes(css(".tools button"))
    expect boxes.size == 14
    for box in boxes {
      expect box.x >= 0 and box.x + box.width <= F64(width) and box.width >= 32
      expect box.y >= 0 and box.y + box.height <= F64(height)
    }

    rows = Set.of(boxes.map(box => box.y.round().to_int_clamped()))
    expect rows.size == if width < 600 { 2 } else { 1 }
    (pause, reset) = (tab.bounding_box("Pause"), tab.bounding_box("Reset totals"))
    expect reset.y == pause.y and (reset.x - pause.x - pause.width).abs() < 4
  }
}

// Whether a storehouse's turquoise roof is over a relay.
fn has_roof(visit: Visit, relay: Vec2) -> Bool {
  color = visit.color_at(relay + vec2(-12, -8))
  color.g > 150 and color.b > 150 and color.r < 120
}

test "five storehouses stand where they were built, and one that's taken down is gone" {
  set_time_limit(15m)
  var visit = Visit(is_drawn: false)
  relays = copy visit.twin.network.chart.relays[5..11]
  visit.tab.press("h")
  for at in relays { visit.drag(:storehouse, at, at) }
  visit.wait_for(2)
  expect relays.map(at => has_roof(visit, at)) == [true, true, true, true, true, false]

  for at in [relays[2], relays[5]] { visit.drag(:storehouse, at, at) }
  visit.wait_for(2)
  expect relays.map(at => has_roof(visit, at)) == [true, true, false, true, true, true]
}

test "by night, a storehouse shows its copy, flashes as it answers, and is counted" {
  set_time_limit(15m)
  var visit = Visit(is_drawn: false)
  relay = visit.twin.network.chart.relays[9]
  visit.tab.press("h")
  visit.drag(:storehouse, relay, relay)
  visit.wait_until(world => {
    world.seconds() > 45 and 0.5 < storehouses.buildings(world, 1)[0].flash < 0.6
  })

  building = storehouses.buildings(visit.twin, visit.lens.pixel())[0]
  cards = building.cards(visit.twin)
  freshest = cards.max_by(card => card.brightness) else panic("no copies")
  around = visit.colors_near(freshest.at + vec2(-0.65, 0.3) * freshest.radius)
  expect has_roof(visit, relay) and around.any(color => has_hue(color, freshest.picture))
  ring = relay + vec2(0, 70 - 36 * building.flash.powi(2)) * building.scale
  expect visit.colors_near(ring).any(color => brightness(color) > 150)

  rows = visit.tab.texts(css(".memo p")).filter(text => text.starts_with("Keeps the "))
  expect rows.size == cards.size
  visit.wait_for(300)
  expect visit.colors_near(ring).all(color => brightness(color) < 150)
  expect visit.totals().from_copies == visit.twin.network.ledger.from_copies > 0
  expect visit.totals().mean_wait == readout.Tally.of(visit.twin).mean_wait_text()
}

// Lets every request end. Brushing holds back the crazes, even in a corner where nobody lives.
fn fall_quiet(visit: Visit) {
  visit.tab.press("1")
  visit.tab.set_frame_rate(12)
  for _ in 0..4 {
    visit.click_at(visit.lens.to_world(vec2(2, 2)))
    wait(7s)
  }

  visit.tab.set_frame_rate(60)
  wait(100ms)
  expect visit.totals().waiting == 0 and visit.totals().answered >= 970
}

test "R clears a quiet country's totals, even while paused, but not while New country asks" {
  set_time_limit(15m)
  var visit = Visit.opening()
  fall_quiet(visit)
  for key in ["c", "p", "r"] { visit.tab.press(key) }
  wait(34ms)
  expect visit.totals() == Figures {}
  expect visit.tab.is_visible("Play") and visit.tab.attribute("Cut lines", "aria-pressed") == "true"
  visit.tab.press("n")
  visit.expect_country(2)

  for key in ["e", "p"] { visit.tab.press(key) }
  fall_quiet(visit)
  visit.tab.press("h")
  visit.click_at(visit.twin.network.chart.relays[9])
  before = visit.totals()
  for key in ["n", "r"] {
    visit.tab.press(key)
    wait(50ms)
    expect visit.tab.is_visible(question)
  }

  visit.tab.click("Stay")
  wait(50ms)
  expect visit.totals() == before
}

test "in a busy country, Reset totals leaves only those who are waiting, and they're counted" {
  set_time_limit(15m)
  var visit = Visit(is_drawn: false)
  visit.wait_until(world => world.network.ledger.answered > 20)
  visit.tab.click("Pause")
  before = visit.totals()
  waiting = before.waiting
  expect waiting > 0 and before.answered > 0

  // That's the browser's key, for reloading.
  visit.tab.key_down("control")
  visit.tab.press("r")
  visit.tab.key_up("control")
  wait(34ms)
  expect visit.totals() == before

  visit.tab.click("Reset totals")
  wait(34ms)
  expect visit.totals() == Figures { asked: waiting, waiting }

  visit.tab.click("Play")
  visit.wait_for(120)
  after = visit.totals()
  expect after.answered > 0 and after.mean_wait != "–"
  expect after.asked == after.answered + after.expired + after.waiting
}

test "on a phone, a tap on a storehouse's corner takes it down, as does one nearer another relay" {
  set_time_limit(15m)
  visit = Visit.opening(size: phone)
  visit.tab.click("Storehouse")
  visit.tap_at(239.0, 588.0)
  expect visit.says_left(4)
  if each(false, true) {
    visit.tab.click("Draw lines")
    visit.tab.finger_down(css("canvas"), 239.0, 588.0)
    visit.tab.finger_move(css("canvas"), 256.0, 588.0)
    visit.tab.finger_up()
    visit.tab.click("Storehouse")
    visit.tap_at(249.0, 591.0)
  } else {
    visit.tap_at(251.0, 596.0)
  }

  expect visit.hint() == "Tap a relay to build or take down a storehouse. 5 left."
}

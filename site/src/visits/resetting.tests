// Reset totals, in a quiet country and in a busy one.
import shading { vec2 }
import test_tabs { wait }
import ./looking { Figures, Visit, question }

with test_tabs

// Lets every request end. Brushing holds back the crazes, even in a corner where nobody lives.
fn fall_quiet(visit: Visit) {
  visit.tab.press("1")
  visit.tab.set_frame_rate(12)
  for _ in 0..4 {
    visit.click_at(visit.lens.to_world(vec2(2, 2)))
    wait(7s)
  }

  visit.tab.set_frame_rate(60)
  wait(100ms)
  expect visit.totals().waiting == 0 and visit.totals().answered >= 970
}

test "R clears a quiet country's totals, even while paused, but not while New country asks" {
  set_time_limit(15m)
  var visit = Visit.opening()
  fall_quiet(visit)
  for key in ["c", "p", "r"] { visit.tab.press(key) }
  wait(34ms)
  expect visit.totals() == Figures {}
  expect visit.tab.is_visible("Play") and visit.tab.attribute("Cut lines", "aria-pressed") == "true"
  visit.tab.press("n")
  visit.expect_country(2)

  for key in ["e", "p"] { visit.tab.press(key) }
  fall_quiet(visit)
  visit.tab.press("h")
  visit.click_at(visit.twin.network.chart.relays[9])
  before = visit.totals()
  for key in ["n", "r"] {
    visit.tab.press(key)
    wait(50ms)
    expect visit.tab.is_visible(question)
  }

  visit.tab.click("Stay")
  wait(50ms)
  expect visit.totals() == before
}

test "in a busy country, Reset totals leaves only those who are waiting, and they're counted" {
  set_time_limit(15m)
  var visit = Visit(is_drawn: false)
  visit.wait_until(world => world.network.ledger.answered > 20)
  visit.tab.click("Pause")
  before = visit.totals()
  waiting = before.waiting
  expect waiting > 0 and before.answered > 0

  // That's the browser's key, for reloading.
  visit.tab.key_down("control")
  visit.tab.press("r")
  visit.tab.key_up("control")
  wait(34ms)
  expect visit.totals() == before

  visit.tab.click("Reset totals")
  wait(34ms)
  expect visit.totals() == Figures { asked: waiting, waiting }

  visit.tab.click("Play")
  visit.wait_for(120)
  after = visit.totals()
  expect after.answered > 0 and after.mean_wait != "–"
  expect after.asked == after.answered + after.expired + after.waiting
}

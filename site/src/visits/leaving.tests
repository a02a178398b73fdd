// New country, and the question that it asks before the viewer's work is lost.
import shading { Vec2, vec2 }
import test_tabs { css, wait }
import ./looking { Visit, question }

with test_tabs

test "New country asks first just if the viewer has drawn or cut a line" {
  set_time_limit(15m)
  var visit = Visit(is_drawn: false)
  visit.drag(:brush(:sun), Vec2.zero(), vec2(100, 0))
  visit.tab.click("Storm")
  visit.drag(:storm, Vec2.zero(), Vec2.zero())
  visit.wait_until(world => world.network.chart.lines.any(line => line.fault is not none))
  visit.tab.set_gpu_drawing(false)
  visit.tab.press("n")
  visit.expect_country(3)

  visit.wire_frontier()
  for _ in 0..2 {
    visit.tab.press("n")
    wait(50ms)
    expect visit.tab.is_visible(question)
  }

  expect visit.tab.is_visible("Everything that you drew, built or cut will be lost.")
  expect visit.tab.is_focused("Stay")
  visit.tab.press("escape")
  wait(50ms)
  expect not visit.tab.is_visible(question) and not visit.tab.is_visible("No line reaches here")

  visit.tab.click("New country")
  wait(50ms)
  visit.tab.click(css("dialog button", text: "New country"))
  visit.expect_country(4)
  visit.tab.press("n")
  visit.expect_country(5)

  visit.tab.click("Cut lines")
  visit.cut(copy visit.twin.network.chart.lines[7])
  visit.tab.press("n")
  wait(50ms)
  visit.tab.click("Stay")
  visit.expect_country(5)
}

test "while the question shows, no key does anything, wherever the focus is" {
  set_time_limit(15m)
  var visit = Visit(is_drawn: false)
  visit.wire_frontier()
  visit.tab.click("Pause")
  for _ in 0..2 { visit.tab.press("n") }
  wait(50ms)

  // A click outside the question doesn't answer it.
  if each(false, true) {
    visit.tab.point_at(css("dialog"), -100.0, -100.0)
    visit.tab.pointer_down()
    visit.tab.pointer_up()
  }

  for key in ["1", "x", "e", "c", "s", "p", "r", "?", "n"] {
    visit.tab.press(key)
    wait(50ms)
  }

  expect visit.tab.is_visible(question) and visit.tab.count(css("dialog")) == 1
  visit.tab.press("escape")
  wait(50ms)
  expect visit.tab.attribute("Draw lines", "aria-pressed") == "true"
  visit.tab.click("Play")
  wait(1s)
  expect visit.totals().asked < 970
  expect not visit.tab.is_visible("No line reaches here")
}

test "a drag that's let go behind the question ends there, and the next one works" {
  set_time_limit(15m)
  var visit = Visit(is_drawn: false)
  is_finger = each(false, true)
  visit.tab.click("Draw lines")
  if is_finger {
    visit.tab.finger_down(css("canvas"), 600.0, 200.0)
    visit.tab.finger_move(css("canvas"), 900.0, 200.0)
  } else {
    visit.point_at(vec2(0, -200))
    visit.tab.pointer_down()
    visit.point_at(vec2(400, -200))
  }

  visit.tab.press("n")
  wait(50ms)
  if is_finger { visit.tab.finger_up() } else { visit.tab.pointer_up() }
  visit.tab.click("Stay")
  visit.point_at(visit.twin.country.frontier)
  wait(50ms)
  expect visit.tab.is_visible("No line reaches here")

  visit.wire_frontier()
  wait(50ms)
  expect not visit.tab.is_visible("No line reaches here")
}

test "an answer that's given while the GPU is away holds when it's back" {
  set_time_limit(15m)
  var visit = Visit(is_drawn: false)
  visit.wire_frontier()
  visit.tab.press("n")
  wait(50ms)
  visit.tab.lose_gpu(missing_for: 1s)
  wait(50ms)
  answer = each("Stay", "New country")
  visit.tab.click(css("dialog button", text: answer))
  wait(2200ms)
  expect not visit.tab.is_visible(question)
  expect visit.tab.is_visible("No line reaches here") == (answer == "New country")
}

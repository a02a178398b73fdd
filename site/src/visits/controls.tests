// The wheel, the buttons of a mouse, fingers and keys.
import shading { Vec2, vec2 }
import test_tabs { css, open_tab, wait }
import ../world/trials { desktop, nearest_relay }
import ./looking { Visit, has_hue, mid_river, question }

with test_tabs

test "the wheel zooms in, and the land is painted afresh" {
  set_time_limit(15m)
  var visit = Visit()
  on_card = visit.twin.network.chart.relays[2] + vec2(-20, 10)
  visit.tab.scroll_by(css("canvas"), 0.0, -500.0)
  wait(170ms)

  // The wheel is turned over the middle of the window, and one turn zooms by about a third.
  expect has_hue(visit.color_at(on_card * 1.35), :fish)
  expect not has_hue(visit.color_at(on_card), :fish)
  river = mid_river(visit.twin)
  expect visit.color_at(river * 1.35).b > visit.color_at(river * 1.35).r
}

test "two fingers zoom in on the place between them, and only one uses the tool" {
  set_time_limit(15m)
  var visit = Visit()
  fish = visit.twin.network.chart.relays[2]
  (x, y) = (F64(visit.lens.to_screen(fish).x), F64(visit.lens.to_screen(fish).y))
  expect not has_hue(visit.color_at(fish + vec2(-44, 22)), :fish)
  visit.tab.set_gpu_drawing(false)
  visit.tab.finger_down(css("canvas"), x - 40.0, y)
  visit.tab.finger_down(css("canvas"), x + 40.0, y, finger: 2)
  visit.tab.finger_move(css("canvas"), x - 100.0, y)
  visit.tab.finger_move(css("canvas"), x + 100.0, y, finger: 2)
  visit.tab.finger_up()
  visit.tab.finger_up(finger: 2)
  visit.wait_for(4)
  expect has_hue(visit.color_at(fish + vec2(-44, 22)), :fish)

  visit.wait_for(40)
  expect visit.totals().asked == visit.twin.network.ledger.asked
  visit.tab.finger_down(css("canvas"), x, y)
  visit.tab.finger_up()
  visit.wait_for(40)
  expect visit.totals().asked > visit.twin.network.ledger.asked + 5
}

test "the right button doesn't use the tool, where the main button does" {
  set_time_limit(15m)
  var visit = Visit()
  frontier = visit.twin.country.frontier
  visit.tab.click("Pine")
  visit.point_at(frontier)
  visit.tab.right_click(css("canvas"))
  visit.wait_for(50)
  around = visit.twin.network.chart.ranches[999].at + vec2(0, 6.2)
  expect not visit.colors_near(around).any(color => color.g > color.r + 10)

  visit.drag(:brush(:pine), frontier, frontier)
  visit.wait_for(50)
  expect visit.colors_near(around).any(color => color.g > color.r + 10)
}

test "holding the key down pauses once" {
  tab = open_tab("/")
  tab.key_down("p")
  tab.key_repeat("p")
  tab.key_up("p")
  expect tab.is_visible("Play")
}

test "with only a keyboard, a viewer can zoom, read a relay's note and draw a line" {
  set_time_limit(15m)
  visit = Visit(is_drawn: false)
  for _ in 0..3 { visit.tab.press("i") }
  wait(50ms)
  expect not visit.tab.is_visible("No line reaches here")
  for _ in 0..3 { visit.tab.press("o") }
  wait(50ms)
  expect visit.tab.is_visible("No line reaches here")

  frontier = visit.twin.country.frontier
  start = nearest_relay(visit.twin, frontier)
  visit.steer_by_keys(Vec2.zero(), start)
  expect visit.tab.count(css(".note")) == 1

  visit.tab.press("d")
  visit.tab.key_down("x")
  visit.steer_by_keys(start, frontier)
  expect not visit.tab.is_visible("No line reaches here")

  // Letting go of the key ends the line in a relay, if that isn't too near the last.
  visit.steer_by_keys(frontier, frontier + vec2(56, 0))
  expect visit.tab.count(css(".note")) == 0
  visit.tab.key_up("x")
  wait(50ms)
  expect visit.tab.count(css(".note")) == 1
}

test "hiding the tab lets go of X, though no release is reported" {
  set_time_limit(15m)
  is_hidden = each(true, false)
  visit = Visit.opening(size: desktop)
  visit.tab.click("Cut lines")
  visit.tab.point_at(css("canvas"), 690.0, 460.0)
  visit.tab.key_down("x")
  wait(50ms)
  if is_hidden {
    visit.tab.hide()
    wait(50ms)
    visit.tab.show()
  }

  // New country asks just if a line has been cut.
  visit.tab.point_at(css("canvas"), 700.0, 300.0)
  visit.tab.press("n")
  wait(50ms)
  expect visit.tab.is_visible(question) == not is_hidden
}

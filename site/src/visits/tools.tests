// What the brush, Everyone asks, Draw lines and Storm do on the page.
import shading { direction, vec2 }
import test_tabs { css, wait }
import ../world/span { Span }
import ../world/trials { desktop }
import ./looking { Visit, brightness, has_hue }

with test_tabs

test "the brush shows its reach, and sets the ranches under it asking for the chosen picture" {
  set_time_limit(15m)
  var visit = Visit()
  frontier = visit.twin.country.frontier
  visit.tab.click("Pine")
  expect visit.tab.is_visible("Brush over ranches to start a craze for the Pine.")
  visit.drag(:brush(:pine), frontier, frontier + vec2(1, 0))
  visit.wait_for(50)
  expect visit.colors_near(frontier + vec2(1, 72)).any(color => has_hue(color, :pine))
  ranch = visit.twin.network.chart.ranches[999]
  expect visit.colors_near(ranch.at + vec2(0, 6.2)).any(color => color.g > color.r + 10)
  expect visit.totals().asked == visit.twin.network.ledger.asked
}

test "a key has everyone ask for the picture on the brush" {
  set_time_limit(15m)
  var visit = Visit()
  visit.tab.press("4")
  expect visit.tab.attribute("Moon", "aria-pressed") == "true"
  visit.tab.press("e")
  visit.wait_for(160)
  expect visit.totals().asked >= 1000 and visit.totals().heard == 1
  expect visit.tab.texts(css(".caption")).any(text => text.starts_with("1 call for "))
  moon = visit.twin.network.chart.relays[3]
  expect has_hue(visit.color_at(moon + direction(-1) * 38), :moon)
}

test "everyone asks for the picture that was last on the brush, and the tool stays as it is" {
  set_time_limit(15m)
  visit = Visit.opening(size: desktop)
  chart = visit.twin.network.chart
  visit.point_at(chart.relays[chart.sources[:moon]])
  wait(50ms)
  expect not visit.tab.has_text(css(".note"), "Moon")

  // That's long enough for a call to reach the source, and too soon for a craze to start by itself.
  for key in ["4", "c", "e"] { visit.tab.press(key) }
  wait(3s)
  expect visit.tab.has_text(css(".note"), "Moon, for ")
  expect visit.tab.attribute("Cut lines", "aria-pressed") == "true"
}

test "a line that's drawn to the frontier appears, with a relay at its end" {
  set_time_limit(15m)
  var visit = Visit()
  visit.wire_frontier()
  visit.wait_for(4)
  chart = visit.twin.network.chart
  line = chart.lines.last() else panic("no lines")
  middle = Span.of(line, chart).point(0.5)
  expect visit.colors_near(middle).any(color => color.b > 130)
  expect visit.colors_near(chart.relays[line.b]).any(color => color.b > 150)
  expect not visit.tab.is_visible("No line reaches here")
}

test "a storm darkens the ground, and its lightning hits a line" {
  set_time_limit(15m)
  var visit = Visit()
  at = visit.twin.network.chart.relays[9] + vec2(30, 30)
  spots = List.filled_by(6, k => at + direction(F32(k)) * 40)
  before = spots.sum(spot => Int(visit.color_at(spot).r))
  visit.tab.click("Storm")
  visit.drag(:storm, at, at)
  visit.wait_for(80)
  expect spots.sum(spot => Int(visit.color_at(spot).r)) < before * 4 / 5

  visit.wait_until(world => world.storms[0].strike?.age == 5)
  strike = visit.twin.storms[0].strike else panic("no strike")
  expect brightness(visit.color_at(strike.at)) > 235
}

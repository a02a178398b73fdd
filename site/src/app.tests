// The page as a whole: how it opens, and how it fares without a GPU. visits/ has its other tests.
import shading { Vec2, vec2 }
import test_tabs { css, open_tab, wait }
import ./visits/looking { Visit, open_page }

with test_tabs

test "without a GPU, the page says what it needs" {
  tab = open_tab("/")
  expect tab.is_visible("This page needs WebGPU.")
}

test "the world outlives its GPU" {
  set_time_limit(15m)
  var visit = Visit()
  visit.wait_for(120)
  asked = visit.totals().asked
  visit.tab.set_gpu_drawing(false)
  visit.tab.lose_gpu(missing_for: 1s)
  wait(1990ms)
  visit.tab.set_gpu_drawing(true)
  wait(70ms)
  expect visit.totals().asked >= asked > 0
  ground = visit.color_at(visit.twin.country.frontier + vec2(0, 75))
  expect ground.r > 50 and ground.r > ground.b
}

test "however a drag and the GPU's absence overlap, only a button that's down uses the tool" {
  set_time_limit(15m)
  steps = each(
    ["press", "lose", "lift", "regain"],
    ["press", "lift", "lose", "regain"],
    ["press", "lose", "regain", "lift"],
    ["lose", "press", "regain", "lift"],
  )

  visit = Visit(is_drawn: false)
  visit.tab.click("Draw lines")
  visit.point_at(Vec2.zero())
  for step in steps {
    match step {
      "press" => visit.tab.pointer_down()
      "lift" => visit.tab.pointer_up()
      "lose" => visit.tab.lose_gpu(missing_for: 1s)
      else => wait(2100ms)
    }

    wait(50ms)
  }

  visit.point_at(visit.twin.country.frontier)
  wait(50ms)
  expect visit.tab.is_visible("No line reaches here")

  visit.tab.pointer_down()
  visit.point_at(visit.twin.country.frontier * 0.8)
  visit.tab.pointer_up()
  wait(50ms)
  expect not visit.tab.is_visible("No line reaches here")
}

test "the page opens on one answer for nearly a thousand ranches, and can be paused there" {
  set_time_limit(15m)
  tab = open_page()
  tab.set_gpu_drawing(false)
  wait(50ms)
  expect tab.is_visible("1 answer for 970 ranches")
  tab.click("Pause")
  totals = tab.texts(css(".totals dd"))
  wait(500ms)
  expect tab.texts(css(".totals dd")) == totals
  tab.click("Play")
  wait(500ms)
  expect tab.texts(css(".totals dd")) != totals
}

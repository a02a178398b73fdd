// A relay's note is whole and clear of the bars, wherever its relay is.
import shading { Vec2, vec2 }
import test_tabs { css, wait }
import ./looking { Visit, desktop }

with test_tabs

// Points at a relay, and checks its note. Returns how many lines that has.
fn expect_clear_note(visit: Visit, on_screen: Vec2) -> ignorable Int {
  visit.point_at(visit.lens.to_world(on_screen))
  wait(34ms)
  (note, window) = (visit.tab.bounding_box(css(".memo")), visit.lens.window)
  expect note.x >= 0 and note.x + note.width <= F64(window.x)
  expect note.y >= 0 and note.y + note.height <= F64(window.y)
  expect not note.overlaps(visit.tab.bounding_box(css(".totals")))
  lines = visit.tab.bounding_boxes(css(".memo p"))
  expect lines.all(line => line.height < 25) and not visit.tab.overflows_horizontally(css(".memo"))
  lines.size
}

test "near the top and the right edge, a note is clear of the totals, and isn't squeezed" {
  set_time_limit(15m)
  var visit = Visit.opening(size: desktop)
  visit.tab.press("d")
  visit.drag(:line, visit.lens.to_world(vec2(1314, 331)), visit.lens.to_world(vec2(1345, 135)))
  visit.tab.press("e")
  wait(2500ms)
  visit.tab.press("p")
  expect expect_clear_note(visit, each(vec2(1040, 106), vec2(1345, 135))) >= 2
}

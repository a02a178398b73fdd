// A relay's note says who it remembers, and is whole and clear of the bars, wherever its relay is.
import shading { Vec2, vec2 }
import test_tabs { BoundingBox, css, wait }
import ../world/trials { desktop, phone }
import ./looking { Visit }

with test_tabs

test "pointing at a relay shows who it remembers" {
  set_time_limit(15m)
  var visit = Visit()
  visit.tab.press("3")
  visit.tab.press("e")
  visit.twin.call_everyone(:fish)
  visit.wait_for(150)
  network = copy visit.twin.network
  junction = network.relays.by_number.keys()
      .first_where(at => network.relays.askers(at, :fish).count(asker => asker is :relay(_)) == 2)
    else panic("no junction")
  visit.point_at(network.chart.relays[junction])
  visit.wait_for(2)
  homed = network.chart.ranches.count(ranch => ranch.home == junction)
  expect visit.tab.texts(css(".note p"))
    == ["This relay awaits", "Fish, for {homed} ranches and 2 lines"]

  visit.point_at(visit.twin.country.frontier)
  visit.wait_for(2)
  expect visit.tab.count(css(".note")) == 0
}

// Points at a relay, and checks its note. Returns how many lines that has.
fn expect_clear_note(visit: Visit, on_screen: Vec2) -> ignorable Int {
  visit.point_at(visit.lens.to_world(on_screen))
  wait(34ms)
  (note, window) = (visit.tab.bounding_box(css(".note")), visit.lens.window)
  expect note.x >= 0 and note.x + note.width <= F64(window.x)
  expect note.y >= 0 and note.y + note.height <= F64(window.y)
  expect not visit.tab.bounding_boxes(css("hgroup, .totals, .hint, .tools"))
    .any(z => note.overlaps(z))
  lines = visit.tab.bounding_boxes(css(".note p"))
  expect lines.all(line => line.height < 25) and not visit.tab.overflows_horizontally(css(".note"))
  lines.size
}

test "near the top and the right edge, a note is clear of the totals, and isn't squeezed" {
  set_time_limit(15m)
  var visit = Visit.opening(size: desktop)
  visit.tab.press("d")
  visit.drag(:line, visit.lens.to_world(vec2(1314, 331)), visit.lens.to_world(vec2(1345, 135)))
  visit.tab.press("e")
  wait(2500ms)
  visit.tab.press("p")
  expect expect_clear_note(visit, each(vec2(1040, 106), vec2(1345, 135))) >= 2
}

fn dot_at(at: Vec2) -> BoundingBox {
  BoundingBox { x: F64(at.x) - 1.0, y: F64(at.y) - 1.0, width: 2.0, height: 2.0 }
}

test "in any window, every relay's note is whole and clear of the bars, however long it is" {
  set_time_limit(15m)
  window = each(desktop, phone, vec2(320, 568), vec2(667, 375))
  var visit = Visit.opening(size: window)
  tools = visit.tab.bounding_boxes(css(".tools > div"))

  // Relays go up in the window's corners, and crazes give the others all five pictures to await.
  visit.tab.press("d")
  for corner in [vec2(0, 0), vec2(1, 0), vec2(0, 1), vec2(1, 1)] {
    at = visit.lens.to_world(corner * (window - 4) + 2)
    visit.drag(:line, at, at + vec2(0, 60 - corner.y * 120))
  }

  wait(4s)
  for picture in 1..=5 {
    for key in ["{picture}", "e"] { visit.tab.press(key) }
    wait(84ms)
  }

  wait(1500ms)
  visit.tab.press("p")
  var longest = 0
  for at in visit.twin.network.chart.relays.map(relay => visit.lens.to_screen(relay)) {
    if tools.any(group => group.overlaps(dot_at(at))) { continue }
    longest = max(longest, expect_clear_note(visit, at))

    // Only in a very low window is there no room either above the relay or below it.
    expect window.y < 400 or not visit.tab.bounding_box(css(".note")).overlaps(dot_at(at))
  }

  expect longest == 6
}

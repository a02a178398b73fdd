// The help, and how the words and the buttons fit in each window.
import shading { vec2 }
import test_tabs { css, open_tab, wait }
import ../page/lens { room_in }
import ../world/trials { small_phone }
import ./looking { open_page }

with test_tabs

test "help explains the picture, and lists the keys" {
  tab = open_tab("/")
  tab.press("?")
  expect tab.has_text(css("dialog"), "Echoes are broad.")
    and tab.has_text(css("dialog"), "Cut lines")
  expect tab.has_text(css("dialog"), "three times, and more while its relay knows of a way")
  expect tab.has_text(css("dialog"), "Storehouses keep what passes.")
  expect tab.has_text(css("dialog"), "Reset totals to measure a change.")
  tab.resize(1440, 860)
  keys = tab.texts(css("dialog dt, dialog dd"))
  expect keys[(keys.find("Reset totals") else panic("not listed")) + 1] == "R"
  tab.click("Close")
  expect tab.count(css("dialog")) == 0
}

test "in the help, nothing runs off the side, and Close stands clear of the words" {
  set_time_limit(15m)
  tab = open_tab("/")
  for size in [(320, 568), (360, 640), (390, 780), (600, 800), (667, 375), (1440, 860)] {
    tab.resize(size.0, size.1)
    tab.press("?")
    for scroll in [0.0, 150.0, 5000.0] {
      tab.scroll_by(css(".words"), 0.0, scroll)
      expect not tab.overflows_horizontally(css("dialog, .words, .words dl, .words dl > *"))
      (words, close) = (tab.bounding_box(css(".words")), tab.bounding_box("Close"))
      expect words.x >= 0 and words.x + words.width <= F64(size.0) and words.y >= 0
      expect words.y + words.height < close.y and close.y + close.height <= F64(size.1)
    }

    // The last of the keys can be scrolled to, and none spills out toward Close.
    (words, keys) = (tab.bounding_box(css(".words")), tab.bounding_box(css(".words dl")))
    expect keys.y + keys.height <= words.y + words.height
    tab.click("Close")
  }
}

test "on a phone, the frontier's caption is clear of the hint" {
  set_time_limit(15m)
  tab = open_page(size: small_phone)
  tab.set_gpu_drawing(false)
  wait(50ms)
  caption = tab.bounding_box(css(".caption", text: "No line reaches here"))
  expect not caption.overlaps(tab.bounding_box(css(".hint")))
}

test "in any window, the figures and the tools fit, and leave the country clear" {
  set_time_limit(15m)
  tab = open_page()
  tab.set_gpu_drawing(false)
  tab.press("h")
  wait(3s)
  for window in [
    vec2(320, 568),
    small_phone,
    vec2(545, 800),
    vec2(600, 800),
    vec2(667, 375),
    vec2(821, 700),
    vec2(1101, 700),
  ] {
    tab.resize(window.x.to_int_clamped(), window.y.to_int_clamped())
    bar = F64(window.y - room_in(window).y) / 2
    for group in [css(".requests"), css(".savings")] {
      box = tab.bounding_box(group)
      expect box.x >= 0 and box.x + box.width <= F64(window.x) and box.y + box.height <= bar
    }

    expect tab.bounding_box(css(".tools")).y >= F64(window.y) - bar
  }
}

test "every button is wholly in view, in two rows on a phone and in one elsewhere" {
  set_time_limit(15m)
  tab = open_tab("/")
  for size in [
    (320, 568), (360, 640), (390, 780), (599, 800), (600, 800), (820, 700), (821, 700), (1101, 700),
    (1440, 860),
  ] {
    (width, height) = size
    tab.resize(width, height)
    boxes = tab.bounding_boxes(css(".tools button"))
    expect boxes.size == 14
    for box in boxes {
      expect box.x >= 0 and box.x + box.width <= F64(width) and box.width >= 32
      expect box.y >= 0 and box.y + box.height <= F64(height)
    }

    rows = Set.of(boxes.map(box => box.y.round().to_int_clamped()))
    expect rows.size == if width < 600 { 2 } else { 1 }
    (pause, reset) = (tab.bounding_box("Pause"), tab.bounding_box("Reset totals"))
    expect reset.y == pause.y and (reset.x - pause.x - pause.width).abs() < 4
  }
}

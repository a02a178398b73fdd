// Follows the example in README.md, key for key. If one of them changes, change the other.
import test_tabs { css, wait }
import ../world/trials { desktop, laptop }
import ./looking { Figures, Visit }

with test_tabs

fn has_caption(visit: Visit, text: Str) -> Bool { visit.tab.texts(css(".caption")).has(text) }

test "README.md's example runs as shown, whether its keys are pressed quickly or slowly" {
  set_time_limit(15m)
  (window, gap) = each((desktop, 17ms), (laptop, 1s))
  visit = Visit.opening(size: window)
  for key in ["p", "n", "4", "e"] {
    visit.tab.press(key)
    wait(gap)
  }

  expect visit.totals() == Figures {}

  visit.tab.press("p")
  wait(3s)
  expect has_caption(visit, "1 call for 970 ranches")
  wait(2s)
  expect has_caption(visit, "1 answer for 970 ranches")

  wait(4s)
  totals = visit.totals()
  expect totals.answered > 800 and totals.heard == 1
  expect totals.expired >= 30 and has_caption(visit, "No line reaches here")

  // The Moon accounts for 970 requests, and for three from each of the frontier's 30 ranches.
  expect totals.asked <= 1060
  wait(3s)
  expect visit.totals().asked > 1060
}

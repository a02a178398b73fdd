// Every expiry can be seen.
import shading { Vec2, vec2 }
import test_tabs { css }
import ../paint/ranches
import ../paint/sky { Sky }
import ../world/trials { desktop }
import ../world/world { World }
import ./looking { Figures, Visit, brightness, ended, is_ashen }

with test_tabs

test "a gray cross rises from a ranch whose request has expired, and the totals count it" {
  set_time_limit(15m)
  var visit = Visit()
  visit.wait_until(world => ended(world, :expired, 52) is not none)
  ranch = visit.twin.network.chart.ranches[ended(visit.twin, :expired, 52) else panic("none")]
  expect visit.colors_near(ranch.at - vec2(0, 8)).any(is_ashen)

  (shown, ledger) = (visit.totals(), visit.twin.network.ledger)
  expect shown == Figures {
    asked: ledger.asked,
    answered: ledger.answered,
    expired: ledger.expired,
    waiting: ledger.open.size,
    heard: visit.twin.network.relays.heard,
    from_copies: 0,
    mean_wait: shown.mean_wait,
  }

  expect visit.tab.texts(css(".totals dt"))
    == ["asked", "answered", "expired", "waiting", "heard at sources", "from copies", "mean wait"]
  expect visit.tab.is_visible("No line reaches here")
}

// The middle of each cross that has hardly begun to fade.
fn crosses(world: World) -> List<Vec2> {
  ranches.houses(world)
    .filter(house => house.grief > 0.38)
    .map(house => house.at - vec2(0, 14 - house.grief * 10))
}

// It's pale gray, and has something dark just above or below it.
fn stands_out(visit: Visit, cross: Vec2) -> Bool {
  visit.colors_near(cross).any(color => is_ashen(color) and brightness(color) > 200)
    and [-2, 2, -3, 3].any(down => brightness(visit.color_at(cross + vec2(0, F32(down)))) < 130)
}

test "the frontier's crosses stand out from a storm that's raised over them, or from four" {
  set_time_limit(15m)
  var visit = Visit.opening(size: desktop)
  visit.tab.click("Storm")
  at = visit.lens.to_world(vec2(1385, 200))
  for _ in 0..each(1, 4) { visit.drag(:storm, at, at) }
  visit.wait_for(120)
  expect visit.totals().expired == visit.twin.network.ledger.expired == 60
  expect crosses(visit.twin).count(cross => stands_out(visit, cross)) == 30
}

test "by day and by night, every cross stands out, whatever else is going on where it is" {
  set_time_limit(15m)
  var visit = Visit(is_drawn: false)
  is_night = each(false, true)

  // A wait of 12 ticks more than a multiple of 15 ends on a frame, so the twin keeps in step.
  if is_night { visit.wait_for(3012) }
  visit.tab.set_gpu_drawing(false)

  // Nearly every request for the Moon will expire, among storehouses, clouds and ash.
  chart = copy visit.twin.network.chart
  visit.tab.press("c")
  visit.cut_off(:moon)
  visit.tab.press("h")
  for at in chart.relays[5..10] { visit.drag(:storehouse, at, at) }
  visit.tab.press("s")
  for at in chart.relays[8..12] { visit.drag(:storm, at, at) }
  for key in ["4", "e"] { visit.tab.press(key) }
  visit.twin.call_everyone(:moon)

  // The first look is as the lightning flashes.
  for ticks in [492, 102] {
    visit.wait_for(ticks)
    expect visit.totals().expired == visit.twin.network.ledger.expired
    expect (Sky.at(visit.twin.seconds()).night > 0.9) == is_night and crosses(visit.twin).size > 50
    expect crosses(visit.twin).count(cross => not stands_out(visit, cross)) == 0
  }
}

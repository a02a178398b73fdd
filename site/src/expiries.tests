// Every expiry can be seen.
import shading { Vec2, vec2 }
import test_tabs
import ./looking { Visit, brightness, desktop, is_ashen }
import ./paint/ranches
import ./world/world { World }

with test_tabs

// The middle of each cross that hasn't begun to fade.
fn crosses(world: World) -> List<Vec2> {
  ranches.houses(world)
    .filter(house => house.grief > 0.45)
    .map(house => house.at - vec2(0, 14 - house.grief * 10))
}

// It's pale gray, and has something dark just above or below it.
fn stands_out(visit: Visit, cross: Vec2) -> Bool {
  visit.colors_near(cross).any(color => is_ashen(color) and brightness(color) > 200)
    and [-2, 2, -3, 3].any(down => brightness(visit.color_at(cross + vec2(0, F32(down)))) < 130)
}

test "the frontier's crosses stand out from a storm that's raised over them, or from four" {
  set_time_limit(15m)
  var visit = Visit.opening(size: desktop)
  visit.tab.click("Storm")
  at = visit.lens.to_world(vec2(1385, 200))
  for _ in 0..each(1, 4) { visit.drag(:storm, at, at) }
  visit.wait_for(120)
  expect visit.totals()[2] == visit.twin.network.ledger.expired == 60
  expect crosses(visit.twin).count(cross => stands_out(visit, cross)) == 30
}

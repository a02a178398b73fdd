// How calls, echoes and regrets are drawn, and those who are waiting for them.
import shading { Vec2, direction, vec2 }
import test_tabs
import ../paint/streaks { Streak }
import ../rules/traffic { Kind }
import ../world/flights { Flight }
import ../world/span { Span }
import ../world/world { World }
import ./looking { Visit, brightness, ended, has_hue, is_ashen }

with test_tabs

// A signal of this kind that's about two thirds of the way along a line.
fn midway(world: World, is_kind: fn(Kind) -> Bool, least_crowd: Int = 0) -> Flight? {
  world.flights.first_where(flight => {
    (signal, message) = (flight.signal, flight.signal.message)
    is_kind(message.kind)
      and message.from is :relay(_)
      and message.to is :relay(_)
      and flight.crowd >= least_crowd
      and not flight.is_lost
      and signal.ticks > 32
      and world.now() == signal.sent + signal.ticks * 2 / 3
  })
}

// A place that a broad streak covers, and a thin one doesn't.
fn beside(span: Span, along: F32) -> Vec2 {
  span.point(along) + (span.to - span.from).normalize_or_zero().perpendicular() * 4.5
}

test "a call leaves a thin trail, and an echo comes back broad, each in its picture's color" {
  set_time_limit(15m)
  var visit = Visit()
  visit.wait_until(world => midway(world, kind => kind == :call) is not none)
  call = midway(visit.twin, kind => kind == :call) else panic("no call")
  dart = Streak.of(call, visit.twin.network)
  expect visit.colors_near(dart.head()).any(color => brightness(color) > 190)
  trail = dart.span.point(0.25)
  expect visit.colors_near(trail).any(color => has_hue(color, call.signal.message.picture))
  expect not has_hue(visit.color_at(beside(dart.span, 0.25)), call.signal.message.picture)

  visit.wait_until(world => midway(world, kind => kind is :echo(_), least_crowd: 60) is not none)
  echo = midway(visit.twin, kind => kind is :echo(_), least_crowd: 60) else panic("no echo")
  ribbon = Streak.of(echo, visit.twin.network)
  expect has_hue(visit.color_at(beside(ribbon.span, 0.35)), echo.signal.message.picture)
  expect not has_hue(visit.color_at(beside(ribbon.span, 0.92)), echo.signal.message.picture)
  expect visit.colors_near(ribbon.head() + vec2(0, ribbon.half_width * 0.4))
    .any(color => brightness(color) > 215)
}

test "a relay and a ranch show what they await, and the ranch then shows what it got" {
  set_time_limit(15m)
  var visit = Visit()
  visit.wait_until(world => world.network.relays.by_number.any((at, relay) => {
    at >= 5 and relay.waits.get(:fish)?.errand.since == world.now() - 60
  }))

  network = copy visit.twin.network
  tower = network.relays.by_number.keys()
    .first_where(at => at >= 5 and network.relays.errand(at, :fish) is not none)
  arc = network.chart.relays[tower else panic("no tower")] + direction(0.94) * 9
  expect has_hue(visit.color_at(arc), :fish)
  waiting = network.ledger.open.keys()[0]
  around = visit.colors_near(network.chart.ranches[waiting].at + vec2(0, 6.2))
  expect around.any(color => color.b > color.r + 20)

  visit.wait_until(world => ended(world, :answered, 120) is not none)
  ranch = ended(visit.twin, :answered, 120) else panic("no answer")
  picture = visit.twin.households[ranch].memory?.picture else panic("no memory")
  at = network.chart.ranches[ranch].at
  expect has_hue(visit.color_at(at + vec2(-5.5, -1.5)), picture)

  visit.wait_for(120)
  expect visit.colors_near(at + vec2(0, -1.5)).any(color => has_hue(color, picture))
}

test "a cut line smolders, a call bursts at the break, and ash runs back down its trail" {
  set_time_limit(15m)
  var visit = Visit()
  chart = copy visit.twin.network.chart
  visit.tab.click("Cut lines")
  visit.cut_off(:fish)
  visit.wait_until(world => not world.network.traffic.lost.is_empty())
  lost = visit.twin.network.traffic.lost[0].message
  visit.wait_for(8)
  span = Span(chart.place(lost.from), chart.place(lost.to))
  expect visit.colors_near(span.point(0.61)).any(color => color.r > 220 and color.b < 120)
  expect List
    .filled_by(8, k => k)
    .any(k => brightness(visit.color_at(span.point(0.5) + direction(F32(k)) * 7)) > 170)

  visit.wait_until(world => midway(world, kind => kind == :regret) is not none)
  regret = Streak.of(
    midway(visit.twin, kind => kind == :regret) else panic("no regret"),
    visit.twin.network,
  )
  expect visit.colors_near(regret.span.point(0.45)).any(is_ashen)
}

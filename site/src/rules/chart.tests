import shading { vec2 }
import ./samples { diamond }

test "a route avoids a broken line once it's known, and returns when it's mended" {
  var chart = diamond()
  chart.damage(1, 0, :struck)
  expect not chart.carries(:relay(0), :relay(1))
  expect chart.route(3, :moon)?.next == 1

  chart.inspect(1, 0)
  for _ in 1..fault_ticks { chart.tick() }
  expect chart.route(3, :moon)?.next == 2

  chart.tick()
  expect chart.carries(:relay(0), :relay(1))
  expect chart.route(3, :moon)?.next == 1
}

test "inspecting a sound line changes no route" {
  var chart = diamond()
  chart.inspect(1, 0)
  expect chart.route(3, :moon)?.next == 1
}

test "a cut line is cleared away, even if lightning strikes it before or after" {
  var chart = diamond()
  expect chart.damage(3, 4, :struck)
  expect chart.damage(3, 4, :cut)
  expect not chart.damage(3, 4, :struck)
  for _ in 0..fault_ticks { chart.tick() }
  expect chart.lines.size == 4
  expect not chart.carries(:relay(3), :relay(4))
  expect chart.route(4, :moon) is none
}

test "joining two relays again mends their line, and doesn't add another" {
  var chart = diamond()
  chart.damage(3, 4, :cut)
  chart.inspect(3, 4)
  chart.join(4, 3)
  expect chart.lines.size == 5
  expect chart.route(4, :moon)?.next == 3
}

test "a ranch out of reach is wired up when a line comes near" {
  var chart = diamond()
  chart.add_ranch(vec2(700, 0))
  expect chart.ranches[0].home is none
  chart.join(4, chart.add_relay(vec2(650, 0)))
  expect chart.ranches[0].home == 5
}

test "a line that leads nowhere doesn't take ranches from one that works" {
  var chart = diamond()
  chart.add_ranch(vec2(560, 0))
  chart.join(chart.add_relay(vec2(570, 0)), chart.add_relay(vec2(700, 0)))
  expect chart.ranches[0].home == 4
  chart.join(4, 5)
  expect chart.ranches[0].home == 5
}

test "a ranch goes back to its old relay when the line that took it is found to be cut" {
  var chart = diamond()
  chart.add_ranch(vec2(560, 0))
  chart.join(4, chart.add_relay(vec2(570, 0)))
  chart.damage(4, 5, :cut)
  expect chart.ranches[0].home == 5
  chart.inspect(5, 4)
  expect chart.ranches[0].home == 4
}

test "a line that leads nowhere doesn't keep the ranches that it took during a storm" {
  var chart = diamond()
  chart.add_ranch(vec2(560, 0))
  chart.damage(3, 4, :struck)
  chart.inspect(4, 3)
  chart.join(chart.add_relay(vec2(570, 0)), chart.add_relay(vec2(700, 0)))
  for _ in 0..fault_ticks { chart.tick() }
  expect chart.ranches[0].home == 4
}

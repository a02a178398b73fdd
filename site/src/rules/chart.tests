import shading { vec2 }
import ./samples { diamond }

test "a route avoids a broken line once it's known, and returns when it's mended" {
  var chart = diamond()
  chart.damage(1, 0, :struck)
  expect not chart.carries(:relay(0), :relay(1))
  expect chart.route(3, :moon)?.next == 1

  chart.inspect(1, 0)
  for _ in 1..fault_ticks { chart.tick() }
  expect chart.route(3, :moon)?.next == 2

  chart.tick()
  expect chart.carries(:relay(0), :relay(1))
  expect chart.route(3, :moon)?.next == 1
}

test "inspecting a sound line changes no route" {
  var chart = diamond()
  chart.inspect(1, 0)
  expect chart.route(3, :moon)?.next == 1
}

test "a cut line is cleared away, even if lightning strikes it before or after" {
  var chart = diamond()
  expect chart.damage(3, 4, :struck)
  expect chart.damage(3, 4, :cut)
  expect not chart.damage(3, 4, :struck)
  for _ in 0..fault_ticks { chart.tick() }
  expect chart.lines.size == 4
  expect not chart.carries(:relay(3), :relay(4))
  expect chart.route(4, :moon) is none
}

test "joining two relays again mends their line, and doesn't add another" {
  var chart = diamond()
  chart.damage(3, 4, :cut)
  chart.inspect(3, 4)
  chart.join(4, 3)
  expect chart.lines.size == 5
  expect chart.route(4, :moon)?.next == 3
}

test "a ranch out of reach is wired up when a line comes near" {
  var chart = diamond()
  chart.add_ranch(vec2(700, 0))
  expect chart.ranches[0].home is none
  chart.join(4, chart.add_relay(vec2(650, 0)))
  expect chart.ranches[0].home == 5
}

test "a line that leads nowhere doesn't take ranches from one that works" {
  var chart = diamond()
  chart.add_ranch(vec2(560, 0))
  chart.join(chart.add_relay(vec2(570, 0)), chart.add_relay(vec2(700, 0)))
  expect chart.ranches[0].home == 4
  chart.join(4, 5)
  expect chart.ranches[0].home == 5
}

test "a ranch goes back to its old relay when the line that took it is found to be cut" {
  var chart = diamond()
  chart.add_ranch(vec2(560, 0))
  chart.join(4, chart.add_relay(vec2(570, 0)))
  chart.damage(4, 5, :cut)
  expect chart.ranches[0].home == 5
  chart.inspect(5, 4)
  expect chart.ranches[0].home == 4
}

test "a line that leads nowhere doesn't keep the ranches that it took during a storm" {
  var chart = diamond()
  chart.add_ranch(vec2(560, 0))
  chart.damage(3, 4, :struck)
  chart.inspect(4, 3)
  chart.join(chart.add_relay(vec2(570, 0)), chart.add_relay(vec2(700, 0)))
  for _ in 0..fault_ticks { chart.tick() }
  expect chart.ranches[0].home == 4
}

type Deed = build(x: u8, y: u8) | join(u8, u8) | damage(u8, Damage, is_found: Bool) | wait

fn perform(edit chart: Chart, deed: Deed) {
  match deed {
    :build(x, y) => chart.add_relay(vec2(F32(x) * 2, F32(y) - 90))
    :join(a, b) => {
      (from, to) = (Int(a) % chart.relays.size, Int(b) % chart.relays.size)
      if from != to { chart.join(from, to) }
    }
    :damage(k, damage, is_found) => {
      if chart.lines.is_empty() { return }
      line = copy chart.lines[Int(k) % chart.lines.size]
      chart.damage(line.a, line.b, damage)
      if is_found { chart.inspect(line.a, line.b) }
    }
    :wait => for _ in 0..fault_ticks / 2 { chart.tick() }
  }
}

test "whatever is built, broken or mended, a ranch's relay is the nearest in reach that works" (
  deeds: [Deed; 12],
) {
  var chart = diamond()
  for k in 0..16 { chart.add_ranch(vec2(F32(k) * 37, 41)) }
  for deed in deeds {
    perform(edit chart, deed)
    working =
      List.filled_by(chart.relays.size, k => k).filter(k => chart.route(k, :moon) is not none)
    for ranch in chart.ranches {
      nearest =
        working.map(k => (chart.relays[k] - ranch.at).length()).min() else panic("no source")
      if nearest > reach { continue }
      home = ranch.home else panic("a relay is in reach")
      expect working.has(home) and (chart.relays[home] - ranch.at).length() == nearest
    }
  }
}

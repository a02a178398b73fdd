import random
import shading { vec2 }
import ../rules/traffic { Signal }
import ../world/hand { Hand }
import ../world/linework
import ../world/trials { any_place, css_pixel, quiet_world, run_for }

fn trail_from(world: World, sender: Stop) -> Trail? {
  trails(world).first_where(trail => trail.span.from == world.network.chart.place(sender))
}

test "a ranch's trail stays with its call when a nearer relay goes up" {
  var world = quiet_world()
  chart = copy world.network.chart
  homes = chart.ranches.filter_map(ranch => chart.relays[try ranch.home])
  ranch = chart.ranches.find_where(it => chart.relays.all(at => (at - it.at).length() > 60))
    else panic("no outlier")
  world.dab(chart.ranches[ranch].at, 1, :moon)
  run_for(edit world, 1)
  linework.string(edit world.network.chart, homes[ranch], chart.ranches[ranch].at + vec2(5, 0))
  expect world.network.chart.ranches[ranch].home != chart.ranches[ranch].home
  expect trail_from(world, :ranch(ranch))?.span.to == homes[ranch]
}

test "a ranch that had no spur to call on leaves no trail when it gets one" {
  var world = quiet_world()
  frontier = world.country.frontier
  world.dab(frontier, 70, :moon)
  run_for(edit world, 1)
  linework.string(edit world.network.chart, frontier, frontier + vec2(50, 0))
  expect world.network.ledger.open.has(999) and world.network.chart.ranches[999].home is not none
  expect trail_from(world, :ranch(999)) is none
}

test "a lost call's trail ends at the break, even once the line is redrawn" {
  var world = quiet_world()
  source = world.network.chart.sources[:moon]
  lines = world.network.chart.lines.filter(line => line.a == source or line.b == source)
  for line in lines { world.network.chart.damage(line.a, line.b, :cut) }
  world.call_everyone(:moon)
  while world.network.traffic.lost.is_empty() { world.tick() }
  sender = world.network.traffic.lost[0].message.from
  for line in lines { world.network.chart.join(line.a, line.b) }
  run_for(edit world, 1)
  expect trail_from(world, sender)?.extent == 0.5
}

// Keeps each stop's latest call, and how far along its line that was last seen.
fn watch_calls(edit seen: Map<Stop, (Signal, F32)>, network: Network) {
  traffic = network.traffic
  for signal in traffic.arrived + traffic.lost + traffic.signals {
    if signal.message.kind != :call { continue }
    seen[signal.message.from] = (signal, F32(network.now() - signal.sent) / F32(signal.ticks))
  }
}

fn waiting_since(network: Network, stop: Stop) -> Int? {
  match stop {
    :ranch(ranch) => network.ledger.open.get(ranch)?.since
    :relay(relay) => network.relays.errand(relay, :moon)?.since
  }
}

test "whatever is drawn or cut, each waiting call has one trail, which goes as far as it did" (
  seed: u16,
) {
  set_time_limit(3m)
  var world = quiet_world(), rng = random.new(seed), seen = Map<Stop, (Signal, F32)>()
  world.call_everyone(:moon)
  for _ in 0..12 {
    for _ in 0..rng.below(80) {
      world.tick()
      watch_calls(edit seen, world.network)
    }

    var hand = Hand(if rng.chance(0.5) { :line } else { :shears })
    hand.press(edit world, any_place(edit rng, world.country.size), css_pixel)
    hand.move(edit world, any_place(edit rng, world.country.size))

    (network, chart) = (world.network, world.network.chart)
    drawn = trails(world)
    calls =
      seen.values().filter(((call, _)) => waiting_since(network, call.message.from) == call.sent)
    expect drawn.size == calls.size
    for entry in calls {
      (call, reached) = entry
      (from, to) = (chart.place(call.message.from), chart.place(call.message.to))
      trail = drawn.first_where(it => it.span.from == from) else panic("a call has no trail")

      // A call is lost at the last whole tick before the middle of its line.
      expect trail.span.to == to and (trail.extent - reached).abs() < 1 / F32(call.ticks)
    }
  }
}

import shading { vec2 }
import ../world/linework
import ../world/trials { quiet_world, run_for }
import ../world/world { World }

fn trail_from(world: World, sender: Stop) -> Trail? {
  trails(world.network).first_where(trail => trail.span.from == world.network.chart.place(sender))
}

test "a ranch's trail stays with its call when a nearer relay goes up" {
  var world = quiet_world()
  chart = copy world.network.chart
  homes = chart.ranches.filter_map(ranch => chart.relays[try ranch.home])
  ranch = chart.ranches.find_where(it => chart.relays.all(at => (at - it.at).length() > 60))
    else panic("no outlier")
  world.dab(chart.ranches[ranch].at, 1, :moon)
  run_for(edit world, 1)
  linework.string(edit world.network.chart, homes[ranch], chart.ranches[ranch].at + vec2(5, 0))
  expect world.network.chart.ranches[ranch].home != chart.ranches[ranch].home
  expect trail_from(world, :ranch(ranch))?.span.to == homes[ranch]
}

test "a ranch that had no spur to call on leaves no trail when it gets one" {
  var world = quiet_world()
  frontier = world.country.frontier
  world.dab(frontier, 70, :moon)
  run_for(edit world, 1)
  linework.string(edit world.network.chart, frontier, frontier + vec2(50, 0))
  expect world.network.ledger.open.has(999) and world.network.chart.ranches[999].home is not none
  expect trail_from(world, :ranch(999)) is none
}

test "a lost call's trail ends at the break, even once the line is redrawn" {
  var world = quiet_world()
  source = world.network.chart.sources[:moon]
  lines = world.network.chart.lines.filter(line => line.a == source or line.b == source)
  for line in lines { world.network.chart.damage(line.a, line.b, :cut) }
  world.call_everyone(:moon)
  while world.network.traffic.lost.is_empty() { world.tick() }
  sender = world.network.traffic.lost[0].message.from
  for line in lines { world.network.chart.join(line.a, line.b) }
  run_for(edit world, 1)
  expect trail_from(world, sender)?.extent == 0.5
}

import ../rules/audit { Auditor }
import ./trials { quiet_world, room, run_for }

test "a craze catches the ranches inside it, and no others" {
  var world = quiet_world()
  at = world.network.chart.ranches[0].at
  world.crazes.push(Craze { picture: :pine, at, radius: 200, spreading_ticks: 90 })
  run_for(edit world, 2)
  for k, ranch in world.network.chart.ranches {
    expect (world.households[k].wish?.picture == :pine) == ((ranch.at - at).length() < 200)
  }
}

test "left alone, the world keeps busy and keeps its rules" {
  set_time_limit(3m)
  var world = World(2, room), auditor = Auditor()
  for _ in 0..120 * ticks_per_second {
    world.tick()
    auditor.watch(world.network)
  }

  ledger = world.network.ledger
  expect ledger.answered > 2000 and ledger.answered > 10 * world.network.relays.heard
  expect ledger.expired < ledger.answered / 3
}

test "when everyone asks, the source hears once, and only the frontier goes without" {
  var world = quiet_world()
  world.call_everyone(each(Picture.sun, Picture.pine, Picture.moon))
  run_for(edit world, 20)
  ledger = world.network.ledger
  expect (world.network.relays.heard, ledger.answered, ledger.expired) == (1, 970, 30 * 3)
}

test "no craze starts by itself just after the viewer has brushed" {
  var world = World(1, room)
  world.dab(Vec2.zero(), 50, :sun)
  run_for(edit world, 11)
  expect world.crazes.is_empty()
  run_for(edit world, 2)
  expect world.crazes.size == 1
}

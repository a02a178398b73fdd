import ../rules/audit { Auditor }

const room = vec2(1400, 700)

fn run_for(edit world: World, seconds: Int) {
  for _ in 0..seconds * ticks_per_second { world.tick() }
}

// A world in which no craze starts by itself.
fn quiet_world() -> World { World { ..World(1, room), next_fashion: Int.max_value() } }

test "a craze catches the ranches inside it, and no others" {
  var world = quiet_world()
  at = world.network.chart.ranches[0].at
  world.crazes.push(Craze { picture: :pine, at, radius: 200, spreading_ticks: 90 })
  run_for(edit world, 2)
  for k, ranch in world.network.chart.ranches {
    expect (world.households[k].wish?.picture == :pine) == ((ranch.at - at).length() < 200)
  }
}

test "left alone, the world keeps busy and keeps its rules" {
  set_time_limit(3m)
  var world = World(2, room), auditor = Auditor()
  for _ in 0..120 * ticks_per_second {
    world.tick()
    auditor.watch(world.network)
  }

  ledger = world.network.ledger
  expect ledger.answered > 2000 and ledger.answered > 10 * world.network.heard
  expect ledger.expired < ledger.answered / 3
}

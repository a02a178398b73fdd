// The auditor watches the real world while a viewer does all that they can to it.
import random
import shading { Vec2, vec2 }
import ../rules/audit { Auditor }
import ../rules/pictures { Picture }
import ./country { frontier_ranch_count, ranch_count }
import ./hand { Hand, Tool }
import ./trials { any_place, css_pixel, quiet_world, room }
import ./world { World, ticks_per_second }

type Inspection { world: World, auditor: Auditor = Auditor(), expired_ranches: List<Size> = [] }

// Each ending also has to reach its household, whose memory is what the painter draws.
fn Inspection.tick(edit self) {
  @world.tick()
  @auditor.watch(@world.network)
  for ending in @world.network.ledger.news {
    memory = @world.households[ending.ranch].memory else panic("it ended unseen")
    expect (memory.picture, memory.outcome, memory.at)
      == (ending.picture, ending.outcome, @world.now())
    if ending.outcome == :expired { @expired_ranches.push(ending.ranch) }
  }
}

// The world goes on while the hand moves.
fn Inspection.stroke(edit self, tool: Tool, from: Vec2, to: Vec2) {
  var hand = Hand(tool)
  hand.press(edit @world, from, css_pixel)
  for step in 1..=20 {
    @tick()
    hand.move(edit @world, from.mix(to, F32(step) / 20))
  }

  hand.lift(edit @world)
}

// Leaves the world alone until every call and request is over.
fn Inspection.finish(edit self) {
  @world.hold_back(1_000_000)
  last_tick = @world.now() + 180 * ticks_per_second
  while not (@auditor.is_content() and @world.households.all(it => it.wish is none)) {
    expect @world.now() < last_tick
    @tick()
  }
}

// The viewer can reach all of the country, and a little outside it.
fn Inspection.bounds(self) -> Vec2 { @world.country.size * 1.1 }

test "whatever the viewer brushes, draws, cuts or storms, the rules hold and everything ends" (
  seed: u16,
) {
  set_time_limit(3m)
  var rng = random.new(seed), inspection = Inspection { world: World(seed, room) }
  for _ in 0..4 {
    picture = Picture.all[rng.below(Picture.all.size)]
    if rng.chance(0.5) { inspection.world.call_everyone(picture) }
    var tools: List<Tool> = [:brush(picture), :line, :line, :shears, :storm]
    rng.shuffle(edit tools)
    for tool in tools {
      from = any_place(edit rng, inspection.bounds())
      inspection.stroke(tool, from, from.mix(any_place(edit rng, inspection.bounds()), 0.6))
      for _ in 0..rng.below(60) { inspection.tick() }
    }
  }

  inspection.finish()
  ledger = inspection.world.network.ledger
  expect ledger.answered > 0 and ledger.asked == ledger.answered + ledger.expired
}

test "while the viewer only brushes and draws, no ranch that had a line goes without" (seed: u16) {
  set_time_limit(3m)
  var rng = random.new(seed), inspection = Inspection { world: quiet_world() }
  picture = Picture.all[rng.below(Picture.all.size)]
  for round in 0..12 {
    tool = if round % 2 == 0 { Tool.brush(picture) } else { :line }
    inspection.stroke(
      tool,
      any_place(edit rng, inspection.bounds()),
      any_place(edit rng, inspection.bounds()),
    )
    for _ in 0..rng.below(40) { inspection.tick() }
  }

  inspection.finish()
  wired = inspection.world.households[..ranch_count - frontier_ranch_count]
  expect wired.any(household => household.memory is not none)
  expect inspection.expired_ranches.all(ranch => ranch >= wired.size)
}

test "in a country that's slashed in two, the rules hold as storehouses come and go" (seed: u8) {
  set_time_limit(3m)
  var rng = random.new(seed), inspection = Inspection { world: World(seed, room) }
  for round in 0..12 {
    at = inspection.world.network.chart.relays[rng.below(20)]
    inspection.stroke(:storehouse, at, at)
    if round % 3 == 0 { inspection.world.call_everyone(Picture.all[rng.below(2)]) }
    if round == 6 {
      inspection.stroke(:shears, vec2(at.x + 50, -600), vec2(at.x + 50, 600))
    }

    for _ in 0..rng.below(300) { inspection.tick() }
  }

  inspection.finish()
  ledger = inspection.world.network.ledger
  expect ledger.answered > 0 and ledger.asked == ledger.answered + ledger.expired
}

// Whether all but the figures is the same in two worlds.
fn go_alike(one: World, other: World) -> Bool {
  (left, right) = (one.network, other.network)
  left.traffic.signals == right.traffic.signals
    and left.chart == right.chart
    and left.relays.by_number == right.relays.by_number
    and left.relays.storehouses == right.relays.storehouses
    and left.ledger.open == right.ledger.open
    and left.ledger.news == right.ledger.news
    and one.households == other.households
    and one.crazes == other.crazes
    and one.storms == other.storms
}

test "a busy world whose totals are reset goes just as its twin does, and counts afresh" {
  set_time_limit(3m)
  seed = each(1..=40)
  var rng = random.new(seed), inspection = Inspection { world: World(seed, room) }
  for at in copy inspection.world.network.chart.relays[5..10] {
    inspection.stroke(:storehouse, at, at)
  }

  inspection.stroke(:shears, vec2(0, -600), vec2(0, 600))
  inspection.world.call_everyone(:moon)
  inspection.world.summon_storm(any_place(edit rng, inspection.bounds()))
  var twin = copy inspection.world
  for _ in 0..30 * ticks_per_second {
    if rng.chance(0.005) {
      inspection.world.network.reset_totals()
      inspection.auditor.reset_totals()
    }

    inspection.tick()
    twin.tick()
    expect go_alike(inspection.world, twin)
  }
}

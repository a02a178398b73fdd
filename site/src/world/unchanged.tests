// In a country with no storehouse, all goes as it did before there were any. The figures here were
// recorded from that program.
import random
import shading { Vec2, vec2 }
import ../rules/relay { Stop }
import ./hand { Tool }
import ./trials { room, steps_between, string_plainly, stroke, totals }
import ./world { World }

fn stir(edit digest: Int, numbers: [Int]) {
  for number in numbers { digest = (digest * 1_000_003 + number) % 2_147_483_647 }
}

fn number_of(stop: Stop) -> Int {
  match stop {
    :ranch(ranch) => 2 * ranch
    :relay(relay) => 2 * relay + 1
  }
}

// Takes in each signal that has just set out, and each request that has just ended.
fn stir_tick(edit digest: Int, world: World) {
  for signal in world.network.traffic.signals.filter(it => it.sent == world.now()) {
    message = signal.message
    kind = match message.kind {
      :call => 0
      :regret => 1
      else => 2
    }

    stir(edit digest, [signal.sent, signal.ticks, kind, Int(message.picture)])
    stir(edit digest, [number_of(message.from), number_of(message.to)])
  }

  for ending in world.network.ledger.news {
    stir(edit digest, [world.now(), ending.ranch, Int(ending.picture), Int(ending.outcome)])
  }
}

// The recording drew its places in just this way, so any_place would make other strokes.
fn recorded_place(edit rng: random.Rng) -> Vec2 {
  vec2(F32(rng.between(-800, 800)), F32(rng.between(-400, 400)))
}

// A minute in which the viewer makes a stroke every two seconds. Returns the totals, and a digest
// of all that happened.
fn busy_minute(seed: Int) -> ((Int, Int, Int), Int) {
  var world = World(seed, room), rng = random.new(seed), digest = 0
  tools: List<Tool> = [:brush(:moon), :shears, :line, :brush(:sun), :shears, :storm]
  for round in 0..30 {
    (tool, from, to) =
      (tools[round % tools.size], recorded_place(edit rng), recorded_place(edit rng))

    // That program's drags traced no line, even if they ran along one, so a model strings these.
    if tool == :line {
      string_plainly(edit world.network.chart, steps_between(from, to))
    } else {
      stroke(edit world, tool, from, to)
    }

    if round % 5 == 0 { world.call_everyone(:fish) }
    for _ in 0..120 {
      world.tick()
      stir_tick(edit digest, world)
    }
  }

  (totals(world.network), digest)
}

test "with no storehouse, every call, echo and expiry happens just as it used to" {
  set_time_limit(3m)
  expect busy_minute(1) == ((7140, 4153, 2811), 300404764)
  expect busy_minute(2) == ((6658, 4177, 2120), 303637857)
  expect busy_minute(3) == ((6039, 3146, 2430), 80781869)
}

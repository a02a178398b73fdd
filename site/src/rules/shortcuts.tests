// Lines that are drawn while calls are out. With none broken, nobody who has a way goes without.
import shading { Vec2, direction, vec2 }
import ./audit { Auditor }
import ./chart { Chart }
import ./network { Network }

const relay_count = 10

// The relays stand in a ring, each with the ranch of the same number beside it. The Moon's source
// is relay 0, and a chain of lines runs from there around to the relay `last_joined`.
fn horseshoe(last_joined: Size) -> Network {
  var chart = Chart()
  chart.add_source(on_ring(0, 400), :moon)
  for relay in 1..relay_count { chart.add_relay(on_ring(relay, 400)) }
  for relay in 0..last_joined { chart.join(relay, relay + 1) }
  for ranch in 0..relay_count { chart.add_ranch(on_ring(ranch, 420)) }
  Network(chart)
}

fn on_ring(place: Size, radius: F32) -> Vec2 { direction(F32(place) * 0.63) * radius }

type Place = Int where 0 <= it < relay_count
type Pause = Int where 1 <= it <= 250
type Deed = ask(Place) | join(Place, Place)

// Does each deed and pauses, and then waits for everything to end. Returns how many requests were
// answered, and how many expired.
fn play(last_joined: Place, deeds: [(Deed, Pause)]) -> (Int, Int) {
  var network = horseshoe(last_joined), auditor = Auditor()
  for step in deeds {
    for tick in 0..step.1 {
      network.tick()
      if tick == 0 { perform(edit network, step.0) }
      auditor.watch(network)
    }
  }

  while not auditor.is_content() {
    network.tick()
    auditor.watch(network)
  }

  (network.ledger.answered, network.ledger.expired)
}

fn perform(edit network: Network, deed: Deed) {
  match deed {
    :ask(ranch) => network.ask(ranch, :moon)
    :join(a, b) => if a != b { network.chart.join(a, b) }
  }
}

test "a relay that has just been connected doesn't refuse a new call for an earlier one's sake" {
  expect play(7, [(:ask(9), 20), (:join(9, 0), 1), (:join(8, 9), 1), (:ask(8), 1)]) == (1, 1)
}

test "a shortcut that's drawn behind a call doesn't turn it back" {
  expect play(9, [(:ask(9), 30), (:join(9, 0), 1)]) == (1, 0)
}

test "a call that joins a wait on the long way round isn't given up on too soon" {
  expect play(9, [(:ask(8), 250), (:join(8, 0), 1), (:ask(9), 1)]) == (2, 0)
}

test "every ranch is answered, whatever shortcuts are drawn" (deeds: [(Deed, Pause); 16]) {
  expect play(9, deeds).1 == 0
}

test "a ranch that has a way is answered, while others are still being connected" (
  last_joined: Place,
  deeds: [(Deed, Pause); 16],
) {
  _ = play(last_joined, deeds)
}

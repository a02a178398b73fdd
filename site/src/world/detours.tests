// One line breaks in a ring of relays, so every ranch still has a way to the source.
import math { tau }
import random { Rng }
import shading { direction }
import ../rules/audit { Auditor }
import ../rules/chart { Chart }
import ../rules/network { Network }
import ./households { Household }

// `failures` has how many times in a row each ranch's request has expired.
type Ring {
  network: Network,
  households: List<Household>,
  failures: List<Int>,
  auditor: Auditor = Auditor(),
  rng: Rng = random.new(1),
}

// The Moon's source is relay 0, and each relay has the ranch of the same number beside it.
fn Ring.new(size: Size) -> Ring {
  radius = F32(size) * 26.7
  headings = List.filled_by(size, k => direction(F32(k) / F32(size) * tau))
  var chart = Chart()
  chart.add_source(headings[0] * radius, :moon)
  for heading in headings[1..] { chart.add_relay(heading * radius) }
  for relay in 0..size { chart.join(relay, (relay + 1) % size) }
  for heading in headings { chart.add_ranch(heading * (radius + 20)) }
  Ring {
    network: Network(chart),
    households: List.filled(size, Household {}),
    failures: List.filled(size, 0),
  }
}

fn Ring.tick(edit self) {
  @network.tick()
  households.tick(edit @households, edit @network, edit @rng)
  @auditor.watch(@network)
  for ending in @network.ledger.news {
    @failures[ending.ranch] = if ending.outcome == :expired {
      @failures[ending.ranch] + 1
    } else {
      0
    }

    expect @failures[ending.ranch] < 3
  }
}

fn Ring.finish(edit self) {
  while not (@auditor.is_content() and @households.all(it => it.wish is none)) { @tick() }
}

test "calls that are heading for a break as it's found don't hold up those that go around" {
  var ring = Ring(12)
  ring.network.chart.damage(0, 1, :cut)

  // Relay 1 finds the break at tick 389, while the calls of relays 2 and 5 are on their lines.
  ring.households[1].fancy(:moon, 1)
  for ranch in [2, 5] { ring.households[ranch].fancy(:moon, 370) }
  ring.finish()
  expect (ring.network.ledger.answered, ring.network.ledger.expired) == (3, 3)
}

test "a relay doesn't refuse a call for the sake of one that it has already sent its regret to" {
  var ring = Ring(12)
  ring.network.chart.damage(0, 1, :cut)

  // The second call reaches relay 1 while its regret is on the way to relay 2.
  ring.households[2].fancy(:moon, 1)
  ring.households[1].fancy(:moon, 430)
  while ring.households[1].memory is none { ring.tick() }
  expect ring.households[1].memory?.outcome == :answered
  ring.finish()
  expect (ring.network.ledger.answered, ring.network.ledger.expired) == (2, 1)
}

test "one break never costs a ranch three tries, wherever and whenever it comes" (seed: u16) {
  var rng = random.new(seed)
  for _ in 0..20 { break_one_line(edit rng) }
}

fn break_one_line(edit rng: Rng) {
  size = rng.between(4, 16)
  var ring = Ring(size)
  for _ in 0..rng.below(3) {
    from = rng.below(size)
    ring.network.chart.join(from, (from + rng.between(1, size - 1)) % size)
  }

  // A relay that's already waiting sends nothing, so few ranches make for the most calls.
  for ranch in 0..size {
    if rng.chance(0.6) { ring.households[ranch].fancy(:moon, rng.between(1, 700)) }
  }

  for _ in 0..rng.below(200) { ring.tick() }
  line = copy ring.network.chart.lines[rng.below(size / 2)]
  ring.network.chart.damage(line.a, line.b, if rng.chance(0.5) { :cut } else { :struck })
  ring.finish()
}

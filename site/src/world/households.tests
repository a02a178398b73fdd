import shading { vec2 }
import ../rules/chart { Chart }
import ../rules/row { a, b, c, ranch_at, row_chart }
import ../rules/samples { diamond }
import ./trials { totals }

// One ranch, beside the relay that's farthest from the source.
fn lone_ranch() -> Network {
  var chart = diamond()
  chart.add_ranch(vec2(520, 20))
  Network(chart)
}

fn live_for(ticks: Int, edit households: [Household], edit network: Network) {
  var rng = random.new(1)
  for _ in 0..ticks {
    network.tick()
    tick(edit households, edit network, edit rng)
  }
}

test "a ranch whose request expires tries again, and stops when it's answered" {
  var network = lone_ranch(), households = [Household {}]
  network.chart.damage(1, 3, :cut)
  households[0].fancy(:moon, 1)
  live_for(3000, edit households, edit network)
  expect (network.ledger.asked, network.ledger.expired, network.ledger.answered) == (2, 1, 1)
  expect households[0].wish is none and households[0].memory?.outcome == :answered
}

test "a ranch gives up after three tries" {
  var network = lone_ranch(), households = [Household {}]
  households[0].fancy(:fish, 1)
  live_for(3000, edit households, edit network)
  expect (network.ledger.asked, network.ledger.expired) == (3, 3)
  expect households[0].wish is none
}

test "a ranch that has four ways, of which three are cut, tries all four" {
  var chart = Chart()
  source = chart.add_source(vec2(0, 0), :moon)
  home = chart.add_relay(vec2(300, 0))
  chart.add_ranch(vec2(320, 0))
  for k in 0..4 {
    between = chart.add_relay(vec2(150, F32(k) * 50))
    chart.join(source, between)
    chart.join(home, between)
    if k < 3 { chart.damage(home, between, :cut) }
  }

  var network = Network(chart), households = [Household {}]
  households[0].fancy(:moon, 1)
  live_for(6000, edit households, edit network)
  expect totals(network) == (4, 3, 1) and network.relays.heard == 1
}

test "a ranch whose only line is cut stops after three tries" {
  var network = lone_ranch(), households = [Household {}]
  network.chart.damage(3, 4, :cut)
  households[0].fancy(:moon, 1)
  live_for(6000, edit households, edit network)
  expect totals(network) == (3, 3, 0) and households[0].wish is none
}

test "a craze that comes during a ranch's third try gives it three more" {
  var chart = diamond()
  chart.add_source(vec2(0, 200), :fish)
  chart.add_ranch(vec2(900, 0))
  var network = Network(chart), households = [Household {}]
  households[0].fancy(:fish, 1)
  while network.ledger.asked < 3 { live_for(1, edit households, edit network) }
  households[0].fancy(:fish, network.now() + 1)
  for _ in 0..3000 {
    live_for(1, edit households, edit network)
    expect network.ledger.asked <= network.ledger.expired + 1
  }

  expect totals(network) == (6, 6, 0)
}

test "a craze that comes during a try that's answered is satisfied by that answer" {
  var chart = diamond()
  chart.join(4, chart.add_source(vec2(480, 150), :fish))
  chart.add_ranch(vec2(520, 20))
  var network = Network(chart), households = [Household {}]
  households[0].fancy(:fish, 1)
  live_for(10, edit households, edit network)
  households[0].fancy(:fish, 11)
  live_for(3000, edit households, edit network)
  expect totals(network) == (1, 0, 1) and households[0].wish is none
}

test "a wish that comes while a ranch is waiting is asked for afterward" {
  var network = lone_ranch(), households = [Household {}]
  households[0].fancy(:moon, 1)
  live_for(10, edit households, edit network)
  households[0].fancy(:fish, 11)
  live_for(3000, edit households, edit network)
  expect (network.ledger.answered, network.ledger.expired) == (1, 3)
}

test "a ranch doesn't ask for the picture that it's admiring" {
  var household = Household { memory: Memory { picture: :moon, outcome: :answered, at: 0 } }
  household.fancy(:moon, admiring_ticks - 1)
  expect household.wish is none
  household.fancy(:moon, admiring_ticks)
  expect household.wish?.picture == :moon
}

// Returns the tick of the next ending, and what it was.
fn live_to_ending(edit households: [Household], edit network: Network) -> (Int, Outcome) {
  live_for(1, edit households, edit network)
  while network.ledger.news.is_empty() { live_for(1, edit households, edit network) }
  (network.now(), network.ledger.news[0].outcome)
}

test "a district that's cut off lives on its storehouse until the copy fades" {
  var network = Network(row_chart()), households = List.filled(3, Household {})
  network.toggle_storehouse(c)
  households[ranch_at(c)].fancy(:moon, 1)
  live_for(600, edit households, edit network)
  network.chart.damage(0, a, :cut)
  households[ranch_at(a)].fancy(:moon, 601)
  expect live_to_ending(edit households, edit network) == (1043, :expired)
  second_try = households[ranch_at(a)].wish?.ask_at else panic("it gave up")
  expect live_to_ending(edit households, edit network) == (second_try + 240, :answered)
  expect totals(network) == (3, 1, 2) and network.relays.heard == 1
  expect network.ledger.from_copies == 1 and network.ledger.waits == [510, 240]

  households[ranch_at(b)].fancy(:moon, 4101)
  live_for(6000, edit households, edit network)
  expect totals(network) == (6, 4, 2) and households.all(household => household.wish is none)
}

test "a ranch that has four ways to a copy, of which three are cut, tries all four" {
  var chart = Chart()
  source = chart.add_source(vec2(-200, 0), :moon)
  (storehouse, home) = (chart.add_relay(vec2(0, 0)), chart.add_relay(vec2(300, 0)))
  chart.join(source, storehouse)
  for at in [vec2(0, 20), vec2(320, 0)] { chart.add_ranch(at) }
  between = List.filled_by(4, k => chart.add_relay(vec2(150, F32(k) * 50)))
  for relay in between {
    chart.join(storehouse, relay)
    chart.join(home, relay)
  }

  var network = Network(chart), households = List.filled(2, Household {})
  network.toggle_storehouse(storehouse)
  households[0].fancy(:moon, 1)
  live_for(400, edit households, edit network)
  network.chart.damage(source, storehouse, :cut)
  network.chart.inspect(source, storehouse)
  for relay in between[..3] { network.chart.damage(home, relay, :cut) }
  households[1].fancy(:moon, 401)
  live_for(6000, edit households, edit network)
  expect totals(network) == (5, 3, 2) and network.relays.heard == 1
}

test "a break that was known before the totals were reset is still known" {
  var network = Network(row_chart()), households = List.filled(3, Household {})
  network.chart.damage(0, a, :cut)
  households[ranch_at(a)].fancy(:moon, 1)
  live_for(1200, edit households, edit network)
  expect totals(network) == (3, 3, 0) and households[ranch_at(a)].wish is none

  network.reset_totals()
  expect totals(network) == (0, 0, 0)
  households[ranch_at(a)].fancy(:moon, 1201)
  expect live_to_ending(edit households, edit network) == (1241, :expired)
  live_for(3000, edit households, edit network)
  expect totals(network) == (3, 3, 0) and network.ledger.mean_wait() is none
}

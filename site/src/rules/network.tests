import shading { direction, vec2 }
import ./audit { Auditor }
import ./chart { Damage }
import ./relay { Errand }
import ./samples { diamond }
import ./traffic { Kind, Origin }

// Ranch 0 is beside relay 4, ranch 1 is beside relay 3, and ranch 2 is out of reach.
fn three_ranches() -> Network {
  var chart = diamond()
  for at in [vec2(520, 20), vec2(320, 30), vec2(900, 0)] { chart.add_ranch(at) }
  Network(chart)
}

// Runs until no request is open, and returns what was sent meanwhile.
fn settle(edit network: Network) -> List<Message> {
  var sent = List<Message>()
  while not network.ledger.open.is_empty() {
    network.tick()
    sent.append(
      network.traffic.signals.filter(it => it.sent == network.now()).map(it => it.message)
    )
  }

  sent
}

fn ways(messages: [Message], kind: Kind) -> List<(Stop, Stop)> {
  messages.filter(message => message.kind == kind).map(message => (message.from, message.to))
}

test "two calls merge, and one answer divides where they joined" {
  var network = three_ranches()
  network.ask(0, :moon)
  network.ask(1, :moon)
  sent = settle(edit network)
  expect ways(sent, :call)
    == [(:relay(3), :relay(1)), (:relay(4), :relay(3)), (:relay(1), :relay(0))]

  // The call takes 17 ticks on the spur and 39 on each line, and the picture takes 170 to make.
  expect ways(sent, :echo(Origin { made: 17 + 78 + 170 })) == [
    (:relay(0), :relay(1)),
    (:relay(1), :relay(3)),
    (:relay(3), :ranch(1)),
    (:relay(3), :relay(4)),
    (:relay(4), :ranch(0)),
  ]
  expect (network.relays.heard, network.ledger.answered, network.ledger.expired) == (1, 2, 0)
}

test "when a thousand ranches ask, the source hears once" {
  var chart = diamond()
  for k in 0..1000 {
    chart.add_ranch(chart.relays[k % 5] + direction(F32(k)) * F32(k / 10))
  }

  var network = Network(chart)
  for ranch in 0..1000 { network.ask(ranch, :moon) }
  _ = settle(edit network)
  expect (network.relays.heard, network.ledger.answered) == (1, 1000)
}

test "a call that's lost expires, and the next one goes along another line" {
  var network = three_ranches()
  network.chart.damage(0, 1, :cut)
  network.ask(0, :moon)
  first_try = settle(edit network)
  expect ways(first_try, :regret)
    == [(:relay(1), :relay(3)), (:relay(3), :relay(4)), (:relay(4), :ranch(0))]
  expect (network.relays.heard, network.ledger.answered, network.ledger.expired) == (0, 0, 1)

  network.ask(0, :moon)
  second_try = settle(edit network)
  expect ways(second_try, :call)
    == [(:relay(4), :relay(3)), (:relay(3), :relay(2)), (:relay(2), :relay(0))]
  expect (network.relays.heard, network.ledger.answered, network.ledger.expired) == (1, 1, 1)
}

test "an echo that's lost leaves the ranches beyond the break to expire" {
  var network = three_ranches()
  network.ask(0, :moon)
  network.ask(1, :moon)
  while network.relays.heard == 0 { network.tick() }
  network.chart.damage(3, 4, :struck)
  _ = settle(edit network)
  expect (network.ledger.answered, network.ledger.expired) == (1, 1)
}

test "a request expires if its ranch has no relay, or its picture has no source" {
  var network = three_ranches()
  network.ask(2, :moon)
  network.ask(0, :fish)
  expect ways(settle(edit network), :call).is_empty()
  expect network.ledger.expired == 2
}

test "a relay gives up at its deadline, and its ranch when the regret reaches it" {
  var network = three_ranches()
  network.chart.damage(1, 3, :cut)
  network.ask(1, :moon)
  while network.relays.errand(3, :moon) is none { network.tick() }

  // The spur takes 17 ticks, and the two lines to the source take 39 each.
  deadline = 17 + 78 * 9 / 4 + 170 + 120
  expect network.relays.errand(3, :moon) == Errand { onward: :line(1), since: 17, deadline }
  while network.relays.errand(3, :moon) is not none { network.tick() }
  expect network.now() == deadline
  _ = settle(edit network)
  expect (network.now(), network.ledger.expired) == (deadline + 17, 1)
}

// Relays 2 and 3 reach the source by way of relay 1, and each has a long way of its own. Ranches 0,
// 1 and 2 are beside relays 1, 2 and 3.
//
//        4
//             2
//     0  1
//             3
//        5
fn two_detours() -> Network {
  var chart = Chart()
  chart.add_source(vec2(0, 0), :moon)
  for at in [vec2(160, 0), vec2(300, -80), vec2(300, 90), vec2(150, -260), vec2(150, 300)] {
    chart.add_relay(at)
  }

  for pair in [(0, 1), (1, 2), (1, 3), (2, 4), (4, 0), (3, 5), (5, 0)] {
    chart.join(pair.0, pair.1)
  }

  for relay in 1..=3 { chart.add_ranch(chart.relays[relay] + vec2(20, 0)) }
  Network(chart)
}

test "a relay whose quickest way is waiting on it calls one that it has sent its regret to" {
  var network = two_detours()
  network.chart.damage(0, 1, :cut)
  network.ask(2, :moon)
  while network.relays.errand(1, :moon)?.deadline != network.now() + 15 { network.tick() }

  // Relay 2's call sets out just before relay 1 finds the break, and sends its regret to relay 3.
  network.ask(1, :moon)
  while network.relays.errand(1, :moon) is not none { network.tick() }
  network.ask(0, :moon)
  while network.ledger.open.has(0) { network.tick() }
  expect network.ledger.news.has(Ending { ranch: 0, picture: :moon, outcome: :answered })
}

test "a ranch that's waiting sends no second call" {
  var network = three_ranches()
  expect network.ask(0, :moon)
  expect not network.ask(0, :moon)
  expect network.traffic.signals.size == 1
}

type AnyRelay = Int where 0 <= it < 5
type AnyRanch = Int where 0 <= it < 11
type Pause = Int where 1 <= it <= 120

type Deed =
  | ask(AnyRanch, is_for_moon: Bool)
  | ask_all(is_for_moon: Bool)
  | damage(AnyRelay, AnyRelay, Damage)
  | join(AnyRelay, AnyRelay)

fn perform(edit network: Network, deed: Deed) {
  match deed {
    :ask(ranch, is_for_moon) => network.ask(ranch, if is_for_moon { :moon } else { :fish })
    :ask_all(is_for_moon) => for ranch in 0..11 { perform(edit network, :ask(ranch, is_for_moon)) }
    :damage(a, b, damage) => network.chart.damage(a, b, damage)
    :join(a, b) => if a != b { network.chart.join(a, b) }
  }
}

test "whatever is asked, broken or built, the rules hold and everything ends" (
  deeds: [(Deed, Pause); 14],
) {
  var chart = diamond(), auditor = Auditor()
  chart.join(4, chart.add_source(vec2(480, 150), :fish))
  for k in 0..11 { chart.add_ranch(vec2(F32(k) * 65, 30)) }
  var network = Network(chart)
  for step in deeds {
    for tick in 0..step.1 {
      network.tick()
      if tick == 0 { perform(edit network, step.0) }
      auditor.watch(network)
    }
  }

  last_tick = network.now() + 60 * 60
  while not is_quiet(network) {
    expect network.now() < last_tick
    network.tick()
    auditor.watch(network)
  }

  expect auditor.is_content()
  expect network.ledger.asked == network.ledger.answered + network.ledger.expired
}

fn is_quiet(network: Network) -> Bool {
  network.traffic.signals.is_empty()
    and network.ledger.open.is_empty()
    and network.relays.by_number.all((_, relay) => relay.waits.is_empty())
}

// Districts that are cut off from a source, and call on their storehouses.
import random { Rng }
import shading { vec2 }
import ./chart { Chart }
import ./pictures { Picture }
import ./row { Row, a, b, c, ranch_at, row_chart }

// This relay is 300 ticks beyond the row's last.
const far = 4

// Each of the storehouses has the Moon, and at the tick 2000 the source is known to be cut off.
fn district(storehouses: [Size]) -> Row {
  var chart = row_chart()
  chart.join(c, chart.add_relay(vec2(636 + 1260, 0)))
  chart.add_ranch(vec2(636 + 1260, 35))
  var row = Row(storehouses, chart: chart)
  row.ask(far, 1)
  row.run_to(2000)
  row.network.chart.damage(0, a, :cut)
  row.network.chart.inspect(0, a)
  row.endings.clear()
  row
}

// The copies that a district starts with fade at this tick.
const fading = 641 + 3600

test "a relay with no way to the source calls toward the quickest storehouse that has a copy" {
  var row = district([a, far])
  row.toggle(b, 2000)
  row.ask(c, 2100)
  expect row.answers() == [2340] and row.calls(c, far).is_empty()
}

test "a copy counts as a way, for its own storehouse too, until it fades" {
  network = district([c]).network
  for relay in [a, c] {
    expect network.relays.has_way(relay, :moon, network.chart, fading - 1)
    expect not network.relays.has_way(relay, :moon, network.chart, fading)
  }
}

test "a ranch waits long enough for a far storehouse, if its own is taken down as it calls" {
  var row = district([c, far])
  row.ask(c, 2100)
  row.toggle(c, 2110)
  expect row.answers() == [2100 + 2 * (20 + 300)]
}

test "a call that finds its copy faded isn't turned back, and its ranch is told at once" {
  var row = district([c])
  row.ask(a, fading - 120)
  row.run_to(fading + 200)
  expect row.endings == [(fading + 120, :expired)] and row.auditor.is_content()
}

test "a relay whose only copy lies back through its caller refuses, and the next try gets it" {
  var row = district([a, far])
  row.ask(c, 2100)
  row.toggle(a, 2130)
  row.ask(c, 2300)
  row.run_to(3000)
  expect row.endings == [(2240, :expired), (2940, :answered)] and row.calls(b, c).is_empty()
}

test "a line to the source that's drawn behind a call leaves no relays waiting on each other" {
  var row = district([c])
  row.ask(a, 2100)
  row.run_to(2130)
  row.network.chart.join(0, a)
  row.ask(a, 2300)
  row.run_to(2700)
  expect row.endings == [(2240, :expired), (2610, :answered)] and row.calls(b, a) == [371]
}

// ## At random

const relay_count = 15

// The first five relays are the sources, and each is joined to one of the rest. Those are joined
// in a tree, with a few lines to spare. Each has the ranch beside it that a Row expects.
fn any_chart(edit rng: Rng) -> Chart {
  places = List.filled_by(relay_count, k => vec2(F32(k % 5), F32(k / 5)) * 130)
  var chart = Chart()
  for picture in Picture.all { chart.add_source(places[Int(picture)], picture) }
  for place in places[5..] { chart.add_relay(place) }
  for source in 0..5 { chart.join(source, rng.between(5, relay_count - 1)) }
  for relay in 6..relay_count {
    for _ in 0..rng.between(1, 2) { chart.join(relay, rng.between(5, relay - 1)) }
  }

  for place in places[1..] { chart.add_ranch(place + vec2(0, 10)) }
  chart
}

fn meddle(edit row: Row, edit rng: Rng, breaks: F64) {
  edit network = row.network
  (first, second) = (rng.below(relay_count), rng.between(5, relay_count - 1))
  if rng.chance(0.3) { network.toggle_storehouse(second) }
  if first != second and rng.chance(0.05) { network.chart.join(first, second) }
  if rng.chance(breaks) and rng.choice(copy network.chart.lines) is some(line) {
    network.chart.damage(line.a, line.b, if rng.chance(0.5) { :cut } else { :struck })
    if rng.chance(0.5) { network.chart.inspect(line.a, line.b) }
  }
}

test "whatever is built, taken down, broken or asked, the rules hold and everything ends" (
  seed: u16,
) {
  set_time_limit(3m)
  var rng = random.new(seed)
  var row = Row([5, 8, 11, 14], chart: any_chart(edit rng))

  // With one picture, calls cross most often. With five, the storehouses run out of room.
  pictures = Picture.all[..if seed % 2 == 0 { 1 } else { 5 }]
  for round in 0..120 {
    meddle(edit row, edit rng, if seed % 3 == 0 { 0.2 } else { 0.03 })
    if round % 30 == 15 {
      source = rng.below(pictures.size)
      for relay in 5..relay_count { row.network.chart.damage(source, relay, :cut) }
    }

    row.run_to(row.network.now() + if rng.chance(0.05) { 900 } else { rng.between(1, 60) })
    relay = rng.between(5, relay_count - 1)
    if not row.network.ledger.open.has(ranch_at(relay)) {
      row.ask(relay, row.network.now() + 1, picture: pictures[rng.below(pictures.size)])
    }
  }

  row.run_to(row.network.now() + 60 * 60)
  ledger = row.network.ledger
  expect row.auditor.is_content() and ledger.asked == ledger.answered + ledger.expired
}

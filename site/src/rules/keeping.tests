// Storehouses at work in a row of relays.
import shading { vec2 }
import ./pictures { Picture }
import ./row { Row, a, b, c, row_chart }
import ./storehouse { Storehouse }

// Heard at sources, from copies, and the mean wait in ticks.
fn Row.figures(self) -> (Int, Int, F64?) {
  (@network.relays.heard, @network.ledger.from_copies, @network.ledger.mean_wait())
}

test "a storehouse answers the second call, whether it was built before the first or during it" {
  var row = Row([])
  is_built_late = each(false, true)
  if not is_built_late { row.toggle(b, 0) }
  row.ask(c, 1)
  if is_built_late { row.toggle(b, 200) }
  row.ask(c, 800)
  expect row.answers() == [511, 940]
  expect row.network.relays.copy_at(b, :moon, 940) == 341
  expect row.calls(b, a) == [71]
  expect row.network.ledger.asked == 2 and row.figures() == (1, 1, 325.0)
}

test "with no storehouse, or one that's taken down before the call comes, the source hears again" {
  has_one = each(false, true)
  var row = Row(if has_one { [b] } else { [] })
  row.ask(c, 1)
  row.ask(c, 800)
  if has_one { row.toggle(b, 850) }
  expect row.answers() == [511, 1310] and row.figures() == (2, 0, 510.0)
}

test "a storehouse that's taken down and built again is empty" {
  var row = Row([b])
  row.ask(c, 1)
  row.toggle(b, 600)
  row.toggle(b, 601)
  row.ask(c, 800)
  expect row.answers() == [511, 1310]
}

test "a call that has a way to the source doesn't turn aside for a storehouse" {
  var row = Row([b])
  row.ask(c, 1)
  row.ask(a, 800)
  expect row.answers() == [511, 1110] and row.calls(a, b).is_empty()
}

test "a copy answers a call that comes just before it fades, and not one that comes as it does" {
  (asked, answered, heard) = each((3920, 3960, 1), (3921, 4331, 2))
  var row = Row([b])
  row.ask(c, 1)
  row.ask(b, asked)
  expect row.answers() == [511, answered] and row.network.relays.heard == heard
}

test "a copy of a copy fades when the first does" {
  var row = Row([a])
  row.ask(a, 1)
  row.toggle(c, 1000)
  row.ask(c, 1800)
  row.run_to(3820)
  expect [a, c].map(at => row.network.relays.copy_at(at, :moon, 3840)) == [241, 241]
  row.ask(c, 3821)
  expect row.answers() == [311, 2040, 4331] and row.figures() == (2, 1, 1060.0 / 3.0)
}

test "an echo that fades on its way is passed on, and isn't kept" {
  var row = Row([a, c])
  row.ask(a, 1)
  row.ask(c, 3700)
  expect row.answers() == [311, 3940]
  expect row.network.relays.storehouses[c] == Storehouse()
}

test "a storehouse's echo divides like any other" {
  var row = Row([a])
  row.ask(a, 1)
  row.ask(c, 800)
  row.ask(b, 860)
  expect row.answers() == [311, 990, 1040] and row.calls(b, a) == [870]
  expect row.network.ledger.from_copies == 2
}

test "answering from a copy doesn't save it from being the first to go" {
  var chart = row_chart()
  chart.join(a, chart.add_source(vec2(212, -212), :sun))
  chart.join(a, chart.add_source(vec2(62, -150), :pine))
  chart.join(a, chart.add_source(vec2(362, -150), :fish))
  var row = Row([a], chart: chart)
  row.ask(a, 1, picture: :sun)
  row.ask(b, 251, picture: :pine)
  row.ask(a, 601, picture: :fish)
  row.ask(a, 1000, picture: :sun)
  row.ask(a, 1100)
  row.run_to(1500)
  expect Picture.all.map(it => row.network.relays.copy_at(a, it, 1500))
    == [none, 541, 841, 1340, none]
  row.ask(a, 1501, picture: :sun)
  expect row.answers() == [311, 661, 911, 1040, 1410, 1811]
  expect row.calls(a, chart.sources[:sun]) == [21, 1521]
}

test "a country may have five storehouses, and none at a source" {
  var chart = row_chart()
  for k in 0..3 { chart.add_relay(vec2(F32(k) * 212, 400)) }
  var row = Row([1, 2, 3, 4], chart: chart)
  expect row.network.toggle_storehouse(0) == :at_source
  expect row.network.toggle_storehouse(5) is none
  expect row.network.toggle_storehouse(6) == :none_left
  for relay in [2, 6] { expect row.network.toggle_storehouse(relay) is none }
  expect row.network.relays.storehouses.keys().sorted() == [1, 3, 4, 5, 6]
}

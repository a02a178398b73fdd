// A row of relays for the tests to share. It runs tick by tick, and an auditor watches all of it.
import shading { vec2 }
import ./audit { Auditor }
import ./chart { Chart }
import ./ledger { Outcome }
import ./network { Network }
import ./pictures { Picture }
import ./traffic { Signal }

// The Moon's source is relay 0, and these follow it. A line takes 50 ticks, and a spur 20.
pub const a = 1
pub const b = 2
pub const c = 3

// `endings` has the tick and the outcome of each request, and `sent` has every signal.
pub data Row {
  network: Network,
  auditor: Auditor = Auditor(),
  endings: List<(Int, Outcome)> = [],
  sent: List<Signal> = [],
}

pub fn row_chart() -> Chart {
  var chart = Chart()
  chart.add_source(vec2(0, 0), :moon)
  for relay in [a, b, c] {
    chart.join(relay - 1, chart.add_relay(vec2(F32(relay) * 212, 0)))
    chart.add_ranch(vec2(F32(relay) * 212, 35))
  }

  chart
}

pub fn ranch_at(relay: Size) -> Size { relay - 1 }

pub fn Row.new(storehouses: [Size], take chart: Chart = row_chart()) -> Row {
  var network = Network(chart)
  for relay in storehouses { expect network.toggle_storehouse(relay) is none }
  Row { network }
}

fn Row.watch(edit self) {
  @auditor.watch(@network)
  @endings.append(@network.ledger.news.map(ending => (@network.now(), ending.outcome)))
  @sent.append(@network.traffic.signals.filter(signal => signal.sent == @network.now()))
}

pub fn Row.run_to(edit self, tick: Int) {
  while @network.now() < tick {
    @network.tick()
    @watch()
  }
}

// Has a relay's ranch ask at this tick.
pub fn Row.ask(edit self, relay: Size, tick: Int, picture: Picture = :moon) {
  @run_to(tick - 1)
  @network.tick()
  expect @network.ask(ranch_at(relay), picture)
  @watch()
}

pub fn Row.toggle(edit self, relay: Size, tick: Int) {
  @run_to(tick)
  expect @network.toggle_storehouse(relay) is none
}

pub fn Row.reset_totals(edit self, tick: Int) {
  @run_to(tick)
  @network.reset_totals()
  @auditor.reset_totals()
}

// Runs until all is over, and returns the ticks when the ranches were answered. None may expire.
pub fn Row.answers(edit self) -> List<Int> {
  while not @auditor.is_content() { @run_to(@network.now() + 1) }
  expect @network.ledger.expired == 0
  @endings.map(ending => ending.0)
}

// The ticks when one relay called another.
pub fn Row.calls(self, from: Size, to: Size) -> List<Int> {
  @sent
    .filter(
      it => (it.message.kind, it.message.from, it.message.to) == (:call, :relay(from), :relay(to))
    )
    .map(it => it.sent)
}

// An auditor who holds a network to the three rules. It never looks inside a relay, and knows only
// what it sees on the lines and in the news.
import ./ledger { Outcome }
import ./network { Message, Network, Signal }
import ./pictures { Picture }
import ./relay { Stop }

// A call that has arrived: who asked, whom, and for what.
type Debt = (Stop, Stop, Picture)

pub type Auditor {
  in_flight: List<Signal> = [],
  debts: Set<Debt> = Set(),
  awaiting: Set<(Stop, Picture)> = Set(),
  open: Map<Size, Picture> = Map(),
  endings: Map<Outcome, Int> = Map(),
}

pub fn Auditor.new() -> Auditor { Auditor {} }

// Call this once for each tick, after any ranches have asked.
pub fn Auditor.watch(edit self, network: Network) {
  arrived = @in_flight
    .filter(signal => signal.sent + signal.ticks == network.now())
    .map(signal => signal.message)
  @watch_lines(arrived, network.signals.filter(signal => signal.sent == network.now()))
  @watch_ranches(arrived, network)
  @in_flight = network.signals
}

fn Auditor.watch_lines(edit self, arrived: [Message], sent: [Signal]) {
  var new_debts = arrived.filter(it => it.kind == :call).map(it => (it.from, it.to, it.picture))
  for signal in sent {
    Message { kind, picture, from, to } = signal.message
    if kind == :call {
      // No relay forwards a second request before it has replied to the first.
      expect from is :ranch(_) or not @awaiting.has((from, picture))
      @awaiting.add((from, picture))
      continue
    }

    // Each reply pays off a call that came up the same line.
    _ = @awaiting.swap_remove((from, picture))
    if @debts.has((to, from, picture)) {
      _ = @debts.swap_remove((to, from, picture))
    } else {
      _ = new_debts.remove(new_debts.find((to, from, picture)) else panic("nobody asked"))
    }
  }

  for debt in new_debts { @debts.add(debt) }
}

fn Auditor.watch_ranches(edit self, arrived: [Message], network: Network) {
  ledger = network.ledger
  for ending in ledger.news {
    expect @open.swap_remove(ending.ranch) == ending.picture
    expect ending.outcome == :expired
      or arrived.any(
        it => (it.kind, it.picture, it.to) == (:echo, ending.picture, :ranch(ending.ranch))
      )
    @endings.get_or_insert(ending.outcome, 0) += 1
  }

  for ranch, request in ledger.open {
    if request.since == ledger.now {
      expect not @open.has(ranch)
      @open[ranch] = request.picture
    }
  }

  expect (ledger.answered, ledger.expired)
    == (@endings.get(:answered) else 0, @endings.get(:expired) else 0)
  expect ledger.asked == ledger.answered + ledger.expired + @open.size
}

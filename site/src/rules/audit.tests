// An auditor who holds a network to its rules. It never looks inside a relay or a storehouse, and
// knows only where they stand, and what it sees on the chart, on the lines and in the news.
import ./chart { Chart }
import ./ledger { Outcome }
import ./network { Network }
import ./pictures { Picture }
import ./relay { Stop }
import ./traffic { Kind, Message, Origin, Signal }

// The auditor has its own figures, so that a slip in the network's doesn't pass.
const developing_ticks = 170
const grace_ticks = 120
const longest_wait = 60 * 60
const keeping_ticks = 60 * 60

// The calls for one picture that have reached a relay, and have had no reply. `forwarded` is the
// call that the relay sent on hearing the first of them.
type Debt { askers: Set<Stop> = Set(), since: Int, forwarded: Signal? }

// `had_way` is whether sound lines led from the ranch to the source when it asked, and `had_copy`
// is whether they led to a copy, with no way to the source known.
type Asking { picture: Picture, since: Int, had_way: Bool, had_copy: Bool }

// `troubled` has the pictures whose requests a break may have upset, and `trusted_lines` has the
// lines that aren't known to be broken. Of those, `steady_lines` has the ones that aren't new.
// `shelves` has the copies that each storehouse should have, with the ticks when they will fade.
// Since each picture was last quiet, `diverted` has those for which a call has set out toward a
// storehouse, and `shifted` has those that have lost a copy or gained a line.
pub type Auditor {
  now: Int = 0,
  in_flight: List<Signal> = [],
  unexplained: List<Signal> = [],
  debts: Map<(Stop, Picture), Debt> = Map(),
  open: Map<Size, Asking> = Map(),
  endings: Map<Outcome, Int> = Map(),
  heard: Int = 0,
  from_copies: Int = 0,
  waits: List<Int> = [],
  troubled: Set<Picture> = Set(),
  trusted_lines: List<(Size, Size)> = [],
  steady_lines: List<(Size, Size)> = [],
  are_lines_same: Bool = false,
  shelves: Map<Size, List<(Int, Picture)>> = Map(),
  diverted: Set<Picture> = Set(),
  shifted: Set<Picture> = Set(),
}

pub fn Auditor.new() -> Auditor { Auditor {} }

// Whether every call and every request that it has seen is over.
pub fn Auditor.is_content(self) -> Bool {
  @in_flight.is_empty() and @debts.is_empty() and @open.is_empty()
}

// Call this when the network's totals are reset, which has to be after that tick has been watched.
pub fn Auditor.reset_totals(edit self) {
  (@endings, @heard, @from_copies, @waits) = (Map(), 0, 0, [])
}

// Call this once for each tick, after any ranches have asked and before any storehouse is built or
// taken down.
pub fn Auditor.watch(edit self, network: Network) {
  @now += 1
  expect network.now() == @now
  arrived = @in_flight.filter(it => it.sent + it.ticks == @now).map(it => it.message)
  expect network.traffic.signals.filter(it => it.sent < @now)
    == @in_flight.filter(it => it.sent + it.ticks > @now and not network.traffic.lost.has(it))
  @watch_breaks(network)
  @watch_storehouses(network)

  // Each signal that has just been sent has to be explained by something.
  @unexplained = network.traffic.signals.filter(it => it.sent == @now)
  for message in arrived.filter(it => it.to is :relay(_)) { @watch_arrival(message, network.chart) }
  @watch_endings(arrived, network)
  @watch_requests(network)
  while @unexplained.first() is some(signal) { @watch_deadline(signal.message, network.chart) }

  expect network.relays.heard == @heard
  expect @debts.all((_, debt) => @now < debt.since + longest_wait)
  expect not @debts.any((key, debt) => debt.since == @now and @is_deadlocked(key.0, key.1))
  @in_flight = network.traffic.signals
  for picture in Picture.all {
    // A call to a storehouse can't be taken back, and may stand in the way of a new line's route.
    if @steady_lines.size < @trusted_lines.size {
      @shifted.add(picture)
      if @diverted.has(picture) { @troubled.add(picture) }
    }

    if @is_idle(picture) {
      _ = @troubled.swap_remove(picture)
      _ = @diverted.swap_remove(picture)
      _ = @shifted.swap_remove(picture)
    }
  }
}

// Takes the first signal that fits off the list of those to be explained.
fn Auditor.explain(edit self, fits: fn(Message) -> Bool) -> Signal? {
  @unexplained.remove(try @unexplained.find_where(signal => fits(signal.message)))
}

// ## The lines

// A lost signal upsets its own picture, and a line that's given up on can lengthen any route.
fn Auditor.watch_breaks(edit self, network: Network) {
  for signal in network.traffic.lost { @troubled.add(signal.message.picture) }

  trusted = network.chart.lines.filter(it => it.fault?.is_known != true).map(it => (it.a, it.b))
  @are_lines_same = trusted == @trusted_lines
  @steady_lines = if @are_lines_same {
    trusted
  } else {
    trusted.filter(line => @trusted_lines.has(line))
  }

  if @steady_lines.size < @trusted_lines.size { @troubled = Set.of(Picture.all) }
  @trusted_lines = trusted
}

fn Auditor.is_idle(self, picture: Picture) -> Bool {
  @open.all((_, asking) => asking.picture != picture)
    and @debts.all((key, _) => key.1 != picture)
    and @in_flight.all(signal => signal.message.picture != picture)
}

fn source_of(chart: Chart, picture: Picture) -> List<Size> {
  [chart.sources.get(picture) else return []]
}

// How many ticks it takes to the nearest goal, from each relay that steady lines join to one.
fn Auditor.distances(self, goals: [Size], chart: Chart) -> Map<Stop, Int> {
  var found = Map<Stop, Int>(), fringe = goals.map(goal => (0, goal))
  while fringe.min() is some((ticks, at)) {
    found[:relay(at)] = ticks
    for line in @steady_lines.filter(it => it.0 == at or it.1 == at) {
      fringe.push(
        (ticks + chart.travel_ticks(:relay(line.0), :relay(line.1)), line.0 + line.1 - at)
      )
    }

    fringe.retain(((_, other)) => not found.has(:relay(other)))
  }

  found
}

fn has_way(chart: Chart, ranch: Size, goals: [Size]) -> Bool {
  home = chart.ranches[ranch].home else return false
  var reached: List<Size> = goals, done = 0
  while done < reached.size and not reached.has(home) {
    for line in chart.lines {
      if line.fault is none and (line.a == reached[done] or line.b == reached[done]) {
        other = line.a + line.b - reached[done]
        if not reached.has(other) { reached.push(other) }
      }
    }

    done += 1
  }

  reached.has(home)
}

// ## The storehouses

fn Auditor.watch_storehouses(edit self, network: Network) {
  sites = network.relays.storehouses.keys()
  expect sites.size <= 5 and not network.chart.sources.any((_, source) => sites.has(source))
  before = Picture.all.map(picture => @keepers(picture))
  @shelves = Map.of(sites, site => {
    shelf = @shelves.get(site) else []
    (site, shelf.filter(((fades, _)) => fades > @now))
  })

  for picture in Picture.all {
    if @keepers(picture).size < before[Int(picture)].size { @shifted.add(picture) }
  }
}

// The storehouses that should have a copy.
pub fn Auditor.keepers(self, picture: Picture) -> List<Size> {
  @shelves.keys().filter(at => @copy_at(:relay(at), picture) is not none)
}

// The tick when the copy that a relay should have will fade.
fn Auditor.copy_at(self, relay: Stop, picture: Picture) -> Int? {
  :relay(at) = relay else return none
  (try @shelves.get(at)).first_where(((_, held)) => held == picture)?.0
}

fn Auditor.shelve(edit self, relay: Stop, picture: Picture, fades: Int) {
  :relay(at) = relay else return
  edit shelf = @shelves.get(at) else return
  if fades > @now { shelf.push((fades, picture)) }
  shelf.sort_by(((when, held)) => (when, Int(held)))
  if shelf.size == 4 { @shifted.add(shelf.remove(0).1) }
}

// ## The relays

// Only a first call explains a forwarded one, so a relay that forwards a second is caught.
fn Auditor.watch_arrival(edit self, message: Message, chart: Chart) {
  Message { kind, picture, from, to } = message
  match kind {
    :call if @copy_at(to, picture) is some(fades) and to is :relay(storehouse) => {
      echo = Kind.echo(Origin { made: fades - keeping_ticks, storehouse })
      reply = @explain(it => it == Message { kind: echo, picture, from: to, to: from })
      expect reply is not none
    }
    :call => {
      if not @debts.has((to, picture)) {
        forwarded = @explain(it => (it.kind, it.picture, it.from) == (:call, picture, to))
        expect forwarded is not none or not @has_free_way(to, picture, source_of(chart, picture))
        @watch_route(to, picture, forwarded, chart)
        @debts[(to, picture)] = Debt { since: @now, forwarded }
        if to is :relay(at) and chart.sources.get(picture) == at { @heard += 1 }
      }

      @debts[(to, picture)].askers.add(from)
    }
    :echo(origin) => {
      if @debts.has((to, picture)) { @shelve(to, picture, origin.made + keeping_ticks) }
      @collect(to, picture, kind)
    }
    :regret => if @debts.get((to, picture))?.forwarded?.message.to == from {
      @collect(to, picture, :regret)
    }
  }
}

// A first call heads for the source if a way there is known, and otherwise for a copy. With no
// other calls out to follow, it takes the quickest way.
fn Auditor.watch_route(edit self, relay: Stop, picture: Picture, forwarded: Signal?, chart: Chart) {
  is_cut_off = not @distances(source_of(chart, picture), chart).has(relay)
  goals = if is_cut_off { @keepers(picture) } else { source_of(chart, picture) }
  if is_cut_off and forwarded is not none and not goals.is_empty() { @diverted.add(picture) }

  // There's no telling whether the lines changed before the call came, or after.
  if not @are_lines_same { return }
  call = forwarded else {
    expect not @has_free_way(relay, picture, goals)
    return
  }

  distances = @distances(goals, chart)
  expect distances.has(relay)
  if @debts.all((key, _) => key.1 != picture) {
    expect distances[relay] == call.ticks + distances[call.message.to]
  }
}

// Whether a relay knows of a way to a goal that avoids all who are waiting on it. If so, it has no
// cause to refuse a call.
fn Auditor.has_free_way(self, relay: Stop, picture: Picture, goals: [Size]) -> Bool {
  var reached = goals.map(goal => Stop.relay(goal)), done = 0
  if reached.has(relay) { return false }
  while done < reached.size {
    for line in @steady_lines {
      if reached[done] is :relay(at) and (line.0 == at or line.1 == at) {
        other = Stop.relay(line.0 + line.1 - at)
        if other == relay { return true }
        if not reached.has(other) and not @waits_on(other, relay, picture) { reached.push(other) }
      }
    }

    done += 1
  }

  false
}

// A call counts through the tick when it's due, and after that only until it has been replied to.
fn Auditor.waits_on(self, waiter: Stop, relay: Stop, picture: Picture) -> Bool {
  call = @debts.get((waiter, picture))?.forwarded else return false
  called = call.message.to
  (call.sent + call.ticks >= @now or @debts.get((called, picture))?.askers.has(waiter) == true)
    and (called == relay or @waits_on(called, relay, picture))
}

// Everyone who asked gets a reply in this tick. A second, or one to anyone else, stays unexplained.
fn Auditor.collect(edit self, relay: Stop, picture: Picture, kind: Kind) {
  debt = @debts.swap_remove((relay, picture)) else return
  for asker in debt.askers {
    reply = @explain(it => it == Message { kind, picture, from: relay, to: asker })
    expect reply is not none
  }
}

// Whether a relay's call leads to relays that are waiting on each other. No break excuses that.
fn Auditor.is_deadlocked(self, relay: Stop, picture: Picture) -> Bool {
  var at = relay, passed = Set<Stop>()
  while not passed.has(at) {
    passed.add(at)
    call = @debts.get((at, picture))?.forwarded else return false
    is_remembered = @debts.get((call.message.to, picture))?.askers.has(at) == true
    if call.sent + call.ticks <= @now and not is_remembered { return false }
    at = call.message.to
  }

  true
}

// A signal that nothing has prompted is a source's answer, or else a relay giving up. None gives up
// on its call before even the next relay could have answered, with time to spare.
fn Auditor.watch_deadline(edit self, message: Message, chart: Chart) {
  Message { kind, picture, from, .. } = message
  debt = @debts.get((from, picture)) else panic("nobody asked")
  if chart.sources.get(picture) is some(source) and from == :relay(source) {
    expect (kind, @now) == (:echo(Origin { made: @now }), debt.since + developing_ticks)
  } else {
    expect kind == :regret
    if debt.forwarded is some(call) {
      expect @now >= debt.since + 2 * call.ticks + developing_ticks + grace_ticks
    }
  }

  @collect(from, picture, kind)
}

// ## The ranches

// An answer needs an echo, and an expiry needs a cause.
fn Auditor.watch_endings(edit self, arrived: [Message], network: Network) {
  ledger = network.ledger
  for ending in ledger.news {
    asking = @open.swap_remove(ending.ranch) else panic("nobody asked")
    expect asking.picture == ending.picture
    match ending.outcome {
      :answered => {
        reply = arrived.first_where(
          it => it.kind is :echo(_)
            and (it.picture, it.to) == (ending.picture, :ranch(ending.ranch))
        )
        some(:echo(origin)) = reply?.kind else panic("no echo came")
        if origin.storehouse is not none { @from_copies += 1 }
        @waits.push(@now - asking.since)
      }
      :expired => if not @troubled.has(ending.picture) {
        expect not asking.had_way and (not asking.had_copy or @shifted.has(ending.picture))
      }
    }

    @endings.get_or_insert(ending.outcome, 0) += 1
  }

  // No ranch goes on waiting once it has had its reply.
  for message in arrived {
    if message.to is :ranch(ranch) { expect @open.get(ranch)?.picture != message.picture }
  }

  expect (ledger.answered, ledger.expired)
    == (@endings.get(:answered) else 0, @endings.get(:expired) else 0)
  expect ledger.from_copies == @from_copies and ledger.waits == @waits[max(@waits.size - 1000, 0)..]
}

fn Auditor.asking(self, ranch: Size, picture: Picture, chart: Chart) -> Asking {
  source = source_of(chart, picture)
  had_way = has_way(chart, ranch, source)
  had_copy = not had_way
    and has_way(chart, ranch, @keepers(picture))
    and chart.ranches[ranch].home is some(home)
    and not @distances(source, chart).has(:relay(home))
  Asking { picture, since: @now, had_way, had_copy }
}

fn Auditor.watch_requests(edit self, network: Network) {
  ledger = network.ledger
  for ranch, request in ledger.open {
    if request.since != @now { continue }
    expect not @open.has(ranch)
    @open[ranch] = @asking(ranch, request.picture, network.chart)

    home = network.chart.ranches[ranch].home else continue
    call = Message { kind: :call, picture: request.picture, from: :ranch(ranch), to: :relay(home) }
    sent = @explain(it => it == call)
    expect sent is not none
  }

  expect ledger.asked == ledger.answered + ledger.expired + @open.size
}

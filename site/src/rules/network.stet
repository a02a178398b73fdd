// The ranches, the relays and the traffic between them, a tick at a time.
import ./chart { Chart }
import ./ledger { Ending, Ledger, Outcome, Request, has_same_requests }
import ./pictures { Picture }
import ./relay { Stop }
import ./relays { Relays, copies, ends_wait, grace_ticks, leaves_other_storehouses, leaves_others }
import ./storehouse { Refusal }
import ./traffic { Kind, Message, Origin, Signal, Traffic, adds_only }

// The rules don't depend on the chart, so other modules may redraw it as they like.
pub type Network {
  pub chart: Chart,
  pub readonly ledger: Ledger = Ledger(),
  pub readonly relays: Relays = Relays(),
  pub readonly traffic: Traffic = Traffic(),
}
  // The relays remember exactly those whose calls have arrived, and have had no reply.
  claim every at: Size, picture: Picture, asker: Stop {
    @relays.askers(at, picture).has(asker)
      == @traffic.unanswered.has(Message { kind: :call, picture, from: asker, to: :relay(at) })
  }
  // A relay is waiting on a line exactly when it has a call out.
  claim every stop: Stop, picture: Picture {
    @traffic.awaiting.has((stop, picture))
      == (stop is :relay(at) and @relays.errand(at, picture)?.onward is some(:line(_)))
  }
  // A storehouse never waits for a picture that it has.
  claim every at: Size, picture: Picture {
    @relays.copy_at(at, picture, @ledger.now) is none or @relays.errand(at, picture) is none
  }
  // Only a tick changes what they remember, so building and taking down disturb no wait.
  claim every method except [tick, deliver_next, meet_deadlines, meet_deadline] {
    identical(@relays.by_number, old @relays.by_number)
  }
  // Only a tick or a reset changes how many calls the sources have heard.
  claim every method except [tick, deliver_next, meet_deadlines, meet_deadline, reset_totals] {
    @relays.heard == old @relays.heard
  }
  // Only the viewer and the messages that arrive change what's kept.
  claim every method except [toggle_storehouse, tick, deliver_next] {
    identical(@relays.storehouses, old @relays.storehouses)
  }

pub fn Network.new(take chart: Chart) -> Network { Network { chart } }

pub fn Network.now(self) -> Int { @ledger.now }

// Has a ranch call for a picture. Returns false if it's still waiting for one.
pub fn Network.ask(edit self, ranch: Size, picture: Picture) -> ignorable Bool {
  claim result == not old @ledger.open.has(ranch)
  claim if result {
    @ledger.asked == old @ledger.asked + 1 and @ledger.open.get(ranch)?.picture == picture
  } else {
    identical(self, old self)
  }

  // A ranch that has a spur sends one call along it, and nothing else happens.
  claim @traffic.messages()
    == old @traffic.messages() + match @chart.ranches[ranch].home {
      some(home) if result => [
        Message { kind: :call, picture, from: :ranch(ranch), to: :relay(home) },
      ]
      else => []
    }

  claim every other, request in old @ledger.open { @ledger.open.get(other) == request }
  claim identical(@relays, old @relays)
    and @ledger.news == old @ledger.news
    and @now() == old @now()

  home = @chart.ranches[ranch].home else return @ledger.ask(ranch, picture, grace_ticks)
  spur_ticks = @chart.travel_ticks(:ranch(ranch), :relay(home))
  (_, relay_ticks) = @relays.plan(home, picture, @chart, @now())
  if not @ledger.ask(ranch, picture, 2 * spur_ticks + relay_ticks + grace_ticks) { return false }
  call = Message { kind: :call, picture, from: :ranch(ranch), to: :relay(home) }
  @traffic.send([call], @chart, @now())
  true
}

// Takes down the storehouse at a relay, or else builds one there or says why it can't.
pub fn Network.toggle_storehouse(edit self, at: Size) -> ignorable Refusal? {
  claim @relays.storehouses.has(at) == (result is none and not old @relays.storehouses.has(at))
  claim every picture: Picture { @relays.copy_at(at, picture, @now()) is none }
  claim leaves_other_storehouses(old @relays, @relays, at)
  claim identical(@ledger, old @ledger) and identical(@traffic, old @traffic)

  if not @relays.storehouses.has(at) { return @relays.build(at, @chart) }
  @relays.take_down(at)
  none
}

pub fn Network.reset_totals(edit self) {
  claim is_reset(old self, self)

  @ledger.reset_totals()
  @relays.reset_heard()
}

pub fn Network.tick(edit self) {
  // Nothing goes on a line but what a relay has just decided to send.
  claim never uses Traffic.send except [Network.deliver_next, Network.meet_deadline]

  claim @now() == old @now() + 1

  // Each signal that was on its way is still on it, once, or has been lost or delivered.
  claim every signal: Signal {
    signal.sent == @now()
      or @traffic.signals.count_of(signal)
          + @traffic.lost.count_of(signal)
          + @traffic.arrived.count_of(signal)
        == old @traffic.signals.count_of(signal)
  }

  claim @traffic.is_all_received() and not @traffic.signals.any(signal => signal.is_due(@now()))

  // A relay goes on waiting until its deadline, unless a message arrives that ends the wait.
  claim every at: Size, picture: Picture {
    (old @relays).is_due(at, picture, @now())
      or keeps_waiting(at, picture, old @relays, @traffic.arrived, @relays)
  }

  // None is still waiting at its deadline.
  claim every at: Size, picture: Picture { not @relays.is_due(at, picture, @now()) }

  claim every ranch, request in old @ledger.open {
    is_accounted_for(ranch, request, @traffic.arrived, @ledger)
  }

  // No ranch is said to be answered unless its picture has reached it.
  claim every ending in @ledger.news {
    if ending.outcome == :answered { has_echo(@traffic.arrived, ending.ranch, ending.picture) }
  }

  @ledger.tick()

  // Time brings no copy back.
  prove every at: Size, picture: Picture {
    @relays.copy_at(at, picture, @now()) is none
      or @relays.copy_at(at, picture, old @now()) is not none
  }

  @chart.tick()
  @traffic.carry(@chart, @now())
  spec carried = @traffic
  while not @traffic.is_all_received() {
    spec received = @traffic.arrived[..@traffic.received]

    invariant adds_only(carried, @traffic, @now())
    invariant every ranch, request in old @ledger.open {
      is_accounted_for(ranch, request, received, @ledger)
    }

    invariant every at: Size, picture: Picture {
      keeps_waiting(at, picture, old @relays, received, @relays)
    }

    @deliver_next()
  }

  @meet_deadlines()
}

// Hands the next message that has arrived to whoever it's for, and sends their replies.
fn Network.deliver_next(edit self) {
  spec message = (old @traffic.arrived)[old @traffic.received].message

  proved require not @traffic.is_all_received()
  claim before Traffic.send(_, messages, _, _) {
    last Relays.deliver returned replies and replies == messages
  }

  // No request is answered but by its echo.
  claim @ledger.answered == old @ledger.answered
    or (message.kind is :echo(_) and message.to is :ranch(_))

  // It counts as from a copy just if a storehouse started that echo.
  claim @ledger.from_copies - old @ledger.from_copies
    == if message.kind is :echo(Origin { storehouse: some(_), .. }) {
      @ledger.answered - old @ledger.answered
    } else {
      0
    }

  // An echo answers a ranch's request for its picture, and a regret makes it expire. Any other
  // message leaves the ledger alone.
  claim if message.kind != :call
      and message.to is :ranch(ranch)
      and old @ledger.open.get(ranch)?.picture == message.picture {
    outcome = if message.kind is :echo(_) { Outcome.answered } else { :expired }
    not @ledger.open.has(ranch)
      and @ledger.news == old @ledger.news + [Ending { ranch, picture: message.picture, outcome }]
  } else {
    identical(@ledger, old @ledger)
  }

  claim every ranch, request in old @ledger.open {
    message.to == :ranch(ranch) or @ledger.open.get(ranch) == request
  }

  claim every ranch, _ in @ledger.open { old @ledger.open.has(ranch) }

  // A message that ends a relay's wait goes on to all who asked. Any other leaves the wait alone.
  claim every at: Size, picture: Picture {
    if old @relays.errand(at, picture) is some(errand) {
      if ends_wait(message, at, picture, errand) {
        @traffic.messages()
          == old @traffic.messages()
            + copies(message.kind, picture, at, old @relays.askers(at, picture))
      } else {
        @relays.errand(at, picture) == errand
      }
    }
  }

  // A call is answered at once just if it finds a copy, which its source sent in the last minute.
  // That's `keeping_ticks`, spelled out so that a slip there fails the proof.
  claim if message.kind == :call and message.to is :relay(at) {
    if old @relays.copy_at(at, message.picture, @now()) is some(made) {
      echo = Kind.echo(Origin { made, storehouse: at })
      @now() < made + 3600
        and @traffic.messages()
          == old @traffic.messages() + copies(echo, message.picture, at, [message.from])
    } else {
      @traffic.messages()[old @traffic.signals.size..].all(sent => sent.kind == :call)
    }
  }

  claim @now() == old @now()
  claim adds_only(old @traffic, @traffic, @now()) and @traffic.received == old @traffic.received + 1

  now = @now()
  arrival = @traffic.receive()
  match (arrival.kind, arrival.to) {
    (_, :relay(at)) => @traffic.send(@relays.deliver(at, arrival, @chart, now), @chart, now)
    (:echo(origin), :ranch(ranch)) =>
      @ledger.close(ranch, arrival.picture, :answered, is_copy: origin.storehouse is not none)
    (:regret, :ranch(ranch)) => @ledger.close(ranch, arrival.picture, :expired)
    (:call, :ranch(_)) => {}
  }
}

// Ends the waits that have reached their deadlines, and no others.
fn Network.meet_deadlines(edit self) {
  claim every at: Size, picture: Picture {
    @relays.errand(at, picture)
      == if old @relays.is_due(at, picture, @now()) {
        none
      } else {
        old @relays.errand(at, picture)
      }
  }

  claim identical(@ledger, old @ledger)
  claim adds_only(old @traffic, @traffic, @now()) and @traffic.received == old @traffic.received

  due = @relays.due_waits(@now())
  for k, wait in due {
    invariant adds_only(old @traffic, @traffic, @now())
    invariant every at: Size, picture: Picture {
      @relays.errand(at, picture)
        == if due[..k].has((at, picture)) { none } else { old @relays.errand(at, picture) }
    }

    @meet_deadline(wait.0, wait.1)
  }
}

fn Network.meet_deadline(edit self, at: Size, picture: Picture) {
  claim before Traffic.send(_, messages, _, _) {
    last Relays.meet_deadline returned notices and notices == messages
  }

  // A source's echo bears the tick when it was really sent.
  claim every sent in @traffic.messages()[old @traffic.signals.size..] {
    if sent.kind is :echo(origin) { origin == Origin { made: @now() } }
  }

  claim @relays.errand(at, picture) is none and leaves_others(old @relays, @relays, at, picture)
  claim identical(@ledger, old @ledger) and adds_only(old @traffic, @traffic, @now())

  now = @now()
  notices = @relays.meet_deadline(at, picture, edit @chart, now)
  @traffic.send(notices, @chart, now)
}

// ## The claims' terms

// Nothing that was over counts in any figure, and all but the figures is as it was.
pub spec fn is_reset(before: Network, after: Network) -> Bool {
  after.ledger.is_fresh()
    and after.relays.heard == 0
    and has_same_requests(before.ledger, after.ledger)
    and identical(after.relays.by_number, before.relays.by_number)
    and identical(after.relays.storehouses, before.relays.storehouses)
    and identical(after.chart, before.chart)
    and identical(after.traffic, before.traffic)
}

// A wait is as it was, unless one of the signals that have arrived since then ends it.
spec fn keeps_waiting(
  at: Size,
  picture: Picture,
  before: Relays,
  arrived: [Signal],
  after: Relays,
) -> Bool {
  errand = before.errand(at, picture) else return true
  after.errand(at, picture) == errand
    or arrived.any(signal => ends_wait(signal.message, at, picture, errand))
}

spec fn is_reply(message: Message, ranch: Size, picture: Picture) -> Bool {
  message.kind != :call and message.to == :ranch(ranch) and message.picture == picture
}

spec fn has_reply(signals: [Signal], ranch: Size, picture: Picture) -> Bool {
  signals.any(signal => is_reply(signal.message, ranch, picture))
}

spec fn has_echo(signals: [Signal], ranch: Size, picture: Picture) -> Bool {
  signals.any(
    signal => is_reply(signal.message, ranch, picture) and signal.message.kind is :echo(_)
  )
}

// A request stays open until its deadline comes or a reply arrives, and then it's in the news.
spec fn is_accounted_for(ranch: Size, request: Request, arrived: [Signal], ledger: Ledger) -> Bool {
  picture = request.picture
  if ledger.now < request.deadline and not has_reply(arrived, ranch, picture) {
    ledger.open.get(ranch) == request
  } else {
    not ledger.open.has(ranch)
      and (ledger.news.has(Ending { ranch, picture, outcome: :answered })
        or ledger.news.has(Ending { ranch, picture, outcome: :expired }))
  }
}

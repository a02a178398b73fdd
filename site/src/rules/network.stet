// The ranches, the relays and the traffic between them, a tick at a time.
import ./chart { Chart }
import ./ledger { Ledger }
import ./pictures { Picture }
import ./relay { Errand, Onward, Relay, Stop, are_distinct }
import ./routes { Route }
import ./traffic { Kind, Message, Traffic }

// How long a source takes to make its picture. It's longer than a call takes to cross a spur and
// one line, so when all the ranches ask at once, the source hears once.
pub const developing_ticks = 170

// How long past the time that an answer is due anyone goes on waiting.
const grace_ticks = 120

// The rules don't depend on the chart, so other modules may redraw it as they like. `heard` counts
// the calls that the sources have heard.
pub type Network {
  pub chart: Chart,
  pub readonly ledger: Ledger = Ledger(),
  pub readonly relays: Map<Size, Relay> = Map(),
  pub readonly traffic: Traffic = Traffic(),
  pub readonly heard: Int = 0,
}

pub fn Network.new(take chart: Chart) -> Network { Network { chart } }

pub fn Network.now(self) -> Int { @ledger.now }

pub fn Network.errand(self, relay: Size, picture: Picture) -> Errand? {
  (try @relays.get(relay)).waits.get(picture)?.errand
}

pub fn Network.askers(self, relay: Size, picture: Picture) -> List<Stop> {
  (@relays.get(relay) else return []).askers(picture)
}

// Has a ranch call for a picture. Returns false if it's still waiting for one.
pub fn Network.ask(edit self, ranch: Size, picture: Picture) -> ignorable Bool {
  home = @chart.ranches[ranch].home else return @ledger.ask(ranch, picture, grace_ticks)
  spur_ticks = @chart.travel_ticks(:ranch(ranch), :relay(home))
  (_, relay_ticks) = @plan(home, picture)
  if not @ledger.ask(ranch, picture, 2 * spur_ticks + relay_ticks + grace_ticks) { return false }
  call = Message { kind: :call, picture, from: :ranch(ranch), to: :relay(home) }
  @traffic.send([call], @chart, @now())
  true
}

// Where a relay would send a request, and for how many ticks it would then wait. Patience grows
// faster than the round trip does, so the relay nearest to a break is the first to give up. One
// that knows of no way gives up at once, or it would go on refusing calls after a line reached it.
fn Network.plan(self, relay: Size, picture: Picture) -> (Onward, Int) {
  route = @route(relay, picture) else return (:nowhere, 0)
  if route.next == relay { return (:source, developing_ticks) }
  (:line(route.next), route.ticks * 9 / 4 + developing_ticks + grace_ticks)
}

// A relay can't take back a call that it has sent, so a route has to follow the calls that are
// already out. Otherwise a new shortcut could turn a call back to the relay that's waiting on it,
// or lead one into a wait that's longer than its sender has allowed for. If a break has left no
// such route, the call joins those that are held up, and its next try goes around.
fn Network.route(self, relay: Size, picture: Picture) -> Route? {
  quickest = try @chart.route(relay, picture)
  if @follows_calls(relay, picture) { return quickest }

  var called = Map<Size, Size>()
  for at, _ in @relays {
    if @errand(at, picture)?.onward is some(:line(next)) { called[at] = next }
  }

  @chart.bound_route(relay, picture, called) else quickest
}

// Whether the chart's own route already does, as it will unless the lines have just changed.
fn Network.follows_calls(self, relay: Size, picture: Picture) -> Bool {
  var at = relay
  while @chart.route(at, picture) is some(route) and route.next != at {
    if @errand(at, picture)?.onward is some(:line(next)) and next != route.next { return false }
    at = route.next
  }

  true
}

pub fn Network.tick(edit self) {
  // Nothing goes on a line but what a relay has just decided to send.
  claim before Traffic.send(_, messages, _, _) {
    (last Network.deliver returned replies and replies == messages)
      or (last Network.meet_deadline returned notices and notices == messages)
  }

  @ledger.tick()
  @chart.tick()
  now = @now()
  @traffic.carry(@chart, now)
  while not @traffic.is_all_received() {
    replies = @deliver(@traffic.receive())
    @traffic.send(replies, @chart, now)
  }

  for due in @due_waits() {
    notices = @meet_deadline(due.0, due.1)
    @traffic.send(notices, @chart, now)
  }
}

// Hands a message to whoever it's for, and returns all that they send because of it.
fn Network.deliver(edit self, message: Message) -> List<Message> {
  // A call is passed on only by a relay that wasn't awaiting the picture, and is from then on.
  claim every reply in result {
    if reply.kind == :call {
      message.to is :relay(at)
        and result.size == 1
        and reply.from == message.to
        and old @errand(at, reply.picture) is none
        and @errand(at, reply.picture) is not none
    }
  }

  // Every caller is remembered, and a first call that has a line to take is always passed on.
  claim if message.kind == :call and message.to is :relay(at) {
    @askers(at, message.picture).has(message.from)
      and if old @errand(at, message.picture) is none
          and @errand(at, message.picture)?.onward is some(:line(next)) {
            result == [Message { ..message, from: :relay(at), to: :relay(next) }]
          }
  }

  // An echo is copied to exactly those who asked, and then they're forgotten.
  claim if message.kind == :echo and message.to is :relay(at) {
    result == copies(:echo, message.picture, at, old @askers(at, message.picture))
      and @errand(at, message.picture) is none
  }

  claim message.kind == :echo or result.all(reply => reply.kind != :echo)

  // Nobody is remembered who didn't ask, and no request is answered but by its echo.
  claim every at: Size, wanted: Picture {
    every asker in @askers(at, wanted) {
      old @askers(at, wanted).has(asker)
        or message == Message { kind: :call, picture: wanted, from: asker, to: :relay(at) }
    }
  }

  claim @ledger.answered == old @ledger.answered
    or (message.kind == :echo and message.to is :ranch(_))

  Message { kind, picture, from, to } = message
  match (kind, to) {
    (:call, :relay(at)) => return @hear(at, picture, from)
    (:echo, :relay(at)) => return @release(at, picture, :echo)
    (:regret, :relay(at)) if @is_waiting_on(at, picture, from) =>
      return @release(at, picture, :regret)
    (:echo, :ranch(ranch)) => @ledger.close(ranch, picture, :answered)
    (:regret, :ranch(ranch)) => @ledger.close(ranch, picture, :expired)
    else => {}
  }

  []
}

fn Network.is_waiting_on(self, at: Size, picture: Picture, other: Stop) -> Bool {
  other is :relay(next) and @errand(at, picture)?.onward == :line(next)
}

fn Network.hear(edit self, at: Size, picture: Picture, asker: Stop) -> List<Message> {
  (onward, patience) = @plan(at, picture)
  errand = Errand { onward, since: @now(), deadline: @now() + patience }
  if not @relays.get_or_insert(at, Relay()).hear(picture, asker, errand) { return [] }
  if onward == :source { @heard += 1 }
  :line(next) = onward else return []
  [Message { kind: :call, picture, from: :relay(at), to: :relay(next) }]
}

// Ends a relay's wait, and returns an echo or a regret for each of its askers.
fn Network.release(edit self, at: Size, picture: Picture, kind: Kind) -> List<Message> {
  claim result == copies(kind, picture, at, old @askers(at, picture))
  claim every later in 0..result.size {
    every earlier in 0..later { result[earlier].to != result[later].to }
  }

  claim @errand(at, picture) is none

  askers = @relays.get_or_insert(at, Relay()).release(picture)
  askers.map(to => Message { kind, picture, from: :relay(at), to })
}

spec fn copies(kind: Kind, picture: Picture, at: Size, askers: [Stop]) -> [Message] {
  askers.map(to => Message { kind, picture, from: :relay(at), to })
}

fn Network.due_waits(self) -> List<(Size, Picture)> {
  var due = List<(Size, Picture)>()
  for at, relay in @relays {
    for picture, wait in relay.waits {
      if wait.errand.deadline <= @now() { due.push((at, picture)) }
    }
  }

  due
}

// At a source, the deadline is when the picture is ready. Anywhere else, the relay gives up, and
// tests the line that let it down, so that the next try can go another way.
fn Network.meet_deadline(edit self, at: Size, picture: Picture) -> List<Message> {
  spec is_source = old @errand(at, picture)?.onward == :source

  claim result
    == copies(if is_source { :echo } else { :regret }, picture, at, old @askers(at, picture))

  onward = @errand(at, picture)?.onward
  if onward is some(:line(next)) { @chart.inspect(at, next) }
  @release(at, picture, if onward == :source { :echo } else { :regret })
}

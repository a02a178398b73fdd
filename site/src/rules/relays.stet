// All the relays, and what each one sends when a message reaches it or its time is up.
import ./chart { Chart }
import ./pictures { Picture }
import ./relay { Errand, Onward, Relay, Stop, Wait, are_distinct }
import ./routes { Route }
import ./storehouse { Refusal, Storehouse, is_offered, most_storehouses }
import ./traffic { Kind, Message, Origin }

// How long a source takes to make its picture. It's longer than a call takes to cross a spur and
// one line, so when all the ranches ask at once, the source hears once.
pub const developing_ticks = 170

// How long past the time that an answer is due anyone goes on waiting.
pub const grace_ticks = 120

// `storehouses` goes by the relays' numbers too. `heard` counts the calls that the sources have
// heard since the totals were reset.
pub type Relays {
  pub readonly by_number: Map<Size, Relay> = Map(),
  pub readonly storehouses: Map<Size, Storehouse> = Map(),
  pub readonly heard: Int = 0,
}
  claim @storehouses.size <= 5
  // Only the viewer and the messages that arrive change what's kept.
  claim every method except [build, take_down, deliver] {
    identical(@storehouses, old @storehouses)
  }

pub fn Relays.new() -> Relays { Relays {} }

pub fn Relays.reset_heard(edit self) { @heard = 0 }

pub fn Relays.errand(self, at: Size, picture: Picture) -> Errand? {
  (try @by_number.get(at)).waits.get(picture)?.errand
}

pub fn Relays.askers(self, at: Size, picture: Picture) -> List<Stop> {
  (@by_number.get(at) else return []).askers(picture)
}

pub spec fn Relays.wait(self, at: Size, picture: Picture) -> Wait? {
  (try @by_number.get(at)).waits.get(picture)
}

// Whether all but one of the waits are as they were.
pub spec fn leaves_others(before: Relays, after: Relays, at: Size, picture: Picture) -> Bool {
  every relay: Size, wanted: Picture {
    (relay, wanted) == (at, picture) or after.wait(relay, wanted) == before.wait(relay, wanted)
  }
}

// The relay that's found by following so many of the calls that are out. A call that's past due
// counts only while its sender is remembered, and so not once a reply has been sent.
spec fn Relays.reached(
  self,
  start: Size,
  picture: Picture,
  calls: Int,
  chart: Chart,
  now: Int,
) -> Size? {
  if calls <= 0 { return start }
  caller = try @reached(start, picture, calls - 1, chart, now)
  some(Errand { onward: :line(next), since, .. }) = @errand(caller, picture) else return none
  is_on_line = if chart.travel_ticks(:relay(caller), :relay(next)) returns ticks {
    now <= since + ticks
  }

  if is_on_line or @askers(next, picture).has(:relay(caller)) { next } else { none }
}

// ## Storehouses

// The tick when the source sent the copy that a relay has, if it's a storehouse and has one.
pub fn Relays.copy_at(self, at: Size, picture: Picture, now: Int) -> Int? {
  claim if result is some(made) { now < made + 3600 }

  (try @storehouses.get(at)).copy_of(picture, now)
}

// Builds an empty storehouse at a relay that has none, or says why it can't.
pub fn Relays.build(edit self, at: Size, chart: Chart) -> Refusal? {
  spec is_source = any _, source in chart.sources { source == at }

  require not @storehouses.has(at)
  claim (result is none) == (not is_source and old @storehouses.size < 5)
  claim @storehouses.has(at) == (result is none)
  claim every picture: Picture, now: Int { @copy_at(at, picture, now) is none }
  claim leaves_other_storehouses(old self, self, at)

  if chart.sources.any((_, source) => source == at) { return :at_source }
  if @storehouses.size == most_storehouses { return :none_left }
  @storehouses[at] = Storehouse()
  none
}

pub fn Relays.take_down(edit self, at: Size) {
  claim not @storehouses.has(at) and leaves_other_storehouses(old self, self, at)

  @storehouses.swap_remove(at)
}

pub spec fn leaves_other_storehouses(before: Relays, after: Relays, at: Size) -> Bool {
  every relay: Size {
    relay == at or after.storehouses.get(relay) == before.storehouses.get(relay)
  }
}

// ## Messages

// The only messages that end a wait are its picture's echo, and a regret from the relay that was
// called.
pub spec fn ends_wait(message: Message, at: Size, picture: Picture, errand: Errand) -> Bool {
  message.to == :relay(at) and message.picture == picture and match message.kind {
    :call => false
    :echo(_) => true
    :regret => errand.onward is :line(next) and message.from == :relay(next)
  }
}

// Hands a message to the relay that it's for, and returns all that the relay sends because of it.
pub fn Relays.deliver(
  edit self,
  at: Size,
  message: Message,
  chart: Chart,
  now: Int,
) -> List<Message> {
  spec kept = old @copy_at(at, message.picture, now)
  spec is_awaited = old @errand(at, message.picture) is not none
  spec is_first = message.kind == :call and not is_awaited and kept is none
  spec is_source = chart.sources.get(message.picture) == at

  proved require message.to == :relay(at)
  proved require @copy_at(at, message.picture, now) is none or @errand(at, message.picture) is none

  // A storehouse that has a copy answers the caller alone, and begins no wait. No other relay
  // starts an echo.
  claim if message.kind == :call and kept is some(made) {
    result == copies(:echo(Origin { made, storehouse: at }), message.picture, at, [message.from])
      and identical(self, old self)
  } else {
    message.kind is :echo(_) or result.all(reply => reply.kind is not :echo(_))
  }

  // A storehouse is offered each echo that it was awaiting, and nothing else changes what's kept.
  claim leaves_other_storehouses(old self, self, at)
  claim if is_awaited
      and message.kind is :echo(origin)
      and old @storehouses.get(at) is some(before) {
    @storehouses.get(at) is some(after)
      and is_offered(message.picture, origin.made, now, before, after)
  } else {
    @storehouses.get(at) == old @storehouses.get(at)
  }

  // A call is passed on only by a relay that wasn't awaiting the picture, and is from then on.
  claim every reply in result {
    if reply.kind == :call {
      result.size == 1
        and reply.from == message.to
        and old @errand(at, reply.picture) is none
        and @errand(at, reply.picture) is not none
    }
  }

  // Any other caller is remembered, and a first call that has a line to take is always passed on.
  claim if message.kind == :call and kept is none {
    @askers(at, message.picture).has(message.from)
      and if old @errand(at, message.picture) is none
          and @errand(at, message.picture)?.onward is some(:line(next)) {
            result == [Message { ..message, from: :relay(at), to: :relay(next) }]
          }
  }

  // A first call begins a wait. Only the picture's source then makes the picture. Any other relay
  // calls on, unless it has no route, or its route goes to one that's waiting on this one.
  claim if is_first {
    @errand(at, message.picture) is some(errand)
      and errand.since == now
      and (errand.onward is :line(_) or result.is_empty())
      and (errand.onward == :source) == is_source
      and if not is_source and (old self).quickest(at, message.picture, chart, now) returns route {
        if route is some(way) {
          errand.onward is :line(_) or any calls: Size {
            old @reached(way.next, message.picture, calls, chart, now) == at
          }
        } else {
          errand.onward == :nowhere
        }
      }
  }

  // A source hears one call for each picture that it makes.
  claim @heard == old @heard + (if is_first and is_source { 1 } else { 0 })

  // A wait lasts until a message ends it, and then all who asked are told. Till then the relay
  // sends nothing, forgets nobody, and doesn't move its deadline.
  claim if old @errand(at, message.picture) is some(errand) {
    if ends_wait(message, at, message.picture, errand) {
      result == copies(message.kind, message.picture, at, old @askers(at, message.picture))
        and @errand(at, message.picture) is none
    } else {
      result.is_empty()
        and @errand(at, message.picture) == errand
        and (old @askers(at, message.picture)).is_prefix_of(@askers(at, message.picture))
    }
  }

  // A reply that wasn't awaited does nothing.
  claim if message.kind != :call and old @errand(at, message.picture) is none {
    result.is_empty() and @errand(at, message.picture) is none
  }

  claim leaves_others(old self, self, at, message.picture)

  // An echo is copied as it is to exactly those who asked, and then they're forgotten.
  claim if message.kind is :echo(_) {
    result == copies(message.kind, message.picture, at, old @askers(at, message.picture))
      and @errand(at, message.picture) is none
  }

  // Nobody gets a reply who didn't ask.
  claim every reply in result {
    reply.from == message.to
      and reply.picture == message.picture
      and (reply.kind == :call
        or (message.kind != :call and old @askers(at, reply.picture).has(reply.to))
        or (kept is not none and reply.call() == message))
  }

  // Nobody is forgotten without being told.
  claim every asker in old @askers(at, message.picture) {
    @askers(at, message.picture).has(asker)
      or result.any(
        reply => reply.kind != :call
          and reply.call() == Message { ..message, kind: :call, from: asker }
      )
  }

  // Nobody is remembered who didn't ask.
  claim every relay: Size, wanted: Picture {
    every asker in @askers(relay, wanted) {
      old @askers(relay, wanted).has(asker)
        or message == Message { kind: :call, picture: wanted, from: asker, to: :relay(relay) }
    }
  }

  Message { kind, picture, from, .. } = message
  match kind {
    :call if @copy_at(at, picture, now) is some(made) => [
      Message { kind: :echo(Origin { made, storehouse: at }), picture, from: :relay(at), to: from },
    ]
    :call => @hear(at, picture, from, chart, now)
    :echo(origin) => {
      if @errand(at, picture) is not none and edit @storehouses.get(at) is some(storehouse) {
        storehouse.keep(picture, origin.made, now)
      }

      @release(at, picture, kind)
    }
    :regret if @is_waiting_on(at, picture, from) => @release(at, picture, :regret)
    :regret => []
  }
}

fn Relays.is_waiting_on(self, at: Size, picture: Picture, other: Stop) -> Bool {
  other is :relay(next) and @errand(at, picture)?.onward == :line(next)
}

fn Relays.hear(
  edit self,
  at: Size,
  picture: Picture,
  asker: Stop,
  chart: Chart,
  now: Int,
) -> List<Message> {
  // A route to a storehouse has to be searched for, so only a first call is given a plan.
  errand = @errand(at, picture) else @new_errand(at, picture, chart, now)
  if not @by_number.get_or_insert(at, Relay()).hear(picture, asker, errand) { return [] }
  if errand.onward == :source { @heard += 1 }
  :line(next) = errand.onward else return []
  [Message { kind: :call, picture, from: :relay(at), to: :relay(next) }]
}

fn Relays.new_errand(self, at: Size, picture: Picture, chart: Chart, now: Int) -> Errand {
  (onward, patience) = if @would_deadlock(at, picture, chart, now) {
    (Onward.nowhere, 0)
  } else {
    @plan(at, picture, chart, now)
  }

  Errand { onward, since: now, deadline: now + patience }
}

// Ends a relay's wait, and returns an echo or a regret for each of its askers.
fn Relays.release(edit self, at: Size, picture: Picture, kind: Kind) -> List<Message> {
  claim result == copies(kind, picture, at, old @askers(at, picture))
  claim every later in 0..result.size {
    every earlier in 0..later { result[earlier].to != result[later].to }
  }

  claim @errand(at, picture) is none

  askers = @by_number.get_or_insert(at, Relay()).release(picture)
  askers.map(to => Message { kind, picture, from: :relay(at), to })
}

pub spec fn copies(kind: Kind, picture: Picture, at: Size, askers: [Stop]) -> [Message] {
  askers.map(to => Message { kind, picture, from: :relay(at), to })
}

// ## Deadlines

pub spec fn Relays.is_due(self, at: Size, picture: Picture, now: Int) -> Bool {
  @errand(at, picture) is some(errand) and errand.deadline <= now
}

pub fn Relays.due_waits(self, now: Int) -> List<(Size, Picture)> {
  // It finds every wait that has reached its deadline, and no other.
  claim every at: Size, picture: Picture { result.has((at, picture)) == @is_due(at, picture, now) }

  var due = List<(Size, Picture)>()
  for at, relay in @by_number {
    invariant every seen: Size, wanted: Picture {
      due.has((seen, wanted)) == (not _rest.has(seen) and @is_due(seen, wanted, now))
    }

    spec earlier = due
    for picture, wait in relay.waits {
      invariant every seen: Size, wanted: Picture {
        due.has((seen, wanted))
          == (earlier.has((seen, wanted))
            or (seen == at and not _rest.has(wanted) and @is_due(at, wanted, now)))
      }

      if wait.errand.deadline <= now { due.push((at, picture)) }
    }
  }

  due
}

// At a source, the deadline is when the picture is ready. Anywhere else, the relay gives up, and
// tests the line that let it down, so that the next try can go another way.
pub fn Relays.meet_deadline(
  edit self,
  at: Size,
  picture: Picture,
  edit chart: Chart,
  now: Int,
) -> List<Message> {
  spec is_source = old @errand(at, picture)?.onward == :source
  spec kind = if is_source { Kind.echo(Origin { made: now }) } else { :regret }

  claim result == copies(kind, picture, at, old @askers(at, picture))
  claim @errand(at, picture) is none and leaves_others(old self, self, at, picture)
  claim @heard == old @heard

  onward = @errand(at, picture)?.onward
  if onward is some(:line(next)) { chart.inspect(at, next) }
  @release(at, picture, if onward == :source { :echo(Origin { made: now }) } else { :regret })
}

// ## Plans

// Where a relay would send a request, and for how many ticks it would then wait. Patience grows
// faster than the round trip does, so the relay nearest to a break is the first to give up. One
// that knows of no way gives up at once, or it would go on refusing calls after a line reached it.
pub fn Relays.plan(self, relay: Size, picture: Picture, chart: Chart, now: Int) -> (Onward, Int) {
  if chart.sources.get(picture) == relay { return (:source, developing_ticks) }
  route = @route(relay, picture, chart, now) else return (:nowhere, 0)
  (:line(route.next), route.ticks * 9 / 4 + developing_ticks + grace_ticks)
}

// Whether a relay has a copy, or knows of a way to the source or to one.
pub fn Relays.has_way(self, relay: Size, picture: Picture, chart: Chart, now: Int) -> Bool {
  @copy_at(relay, picture, now) is not none or @quickest(relay, picture, chart, now) is not none
}

// A relay's quickest route, whatever calls are out.
pub fn Relays.quickest(self, relay: Size, picture: Picture, chart: Chart, now: Int) -> Route? {
  // No storehouse draws a call away from the source, and an empty one draws none at all.
  claim if chart.route(relay, picture) returns route {
    result == route or (route is none and any at: Size { @copy_at(at, picture, now) is not none })
  }

  chart.route(relay, picture) else chart.route_to(relay, @goals(relay, picture, chart, now))
}

// The source, if the relay knows of a way there, or else the storehouses that have a copy. Its own
// copy is left out, since that may fade while a ranch's call is on the way.
fn Relays.goals(self, relay: Size, picture: Picture, chart: Chart, now: Int) -> List<Size> {
  claim if chart.route(relay, picture) returns none {
    every at: Size {
      result.has(at) == (at != relay and @copy_at(at, picture, now) is not none)
    }
  }

  if chart.route(relay, picture) is not none { return [chart.sources[picture]] }
  @storehouses.keys().filter(at => at != relay and @copy_at(at, picture, now) is not none)
}

// A relay can't take back a call that it has sent, so a route has to follow the calls that are
// already out. Otherwise a new shortcut could turn a call back to the relay that's waiting on it,
// or lead one into a wait that's longer than its sender has allowed for. If a break has left no
// such route, the call takes a free one or else the quickest, where regrets may have cleared the
// way by then.
fn Relays.route(self, relay: Size, picture: Picture, chart: Chart, now: Int) -> Route? {
  quickest = try @quickest(relay, picture, chart, now)
  if @follows_calls(relay, picture, chart) { return quickest }
  chart.route_to(relay, @goals(relay, picture, chart, now), bound: @calls_out(picture))
    else @free_route(relay, picture, chart, now)
    else quickest
}

// The quickest route that avoids all who are waiting on the relay.
fn Relays.free_route(self, relay: Size, picture: Picture, chart: Chart, now: Int) -> Route? {
  var called = @calls_out(picture)
  called.retain((at, _) => @leads_back(at, relay, picture, chart, now))
  chart.route_to(relay, @goals(relay, picture, chart, now), bound: called)
}

// Each relay that has a call out, and the one that it called.
fn Relays.calls_out(self, picture: Picture) -> Map<Size, Size> {
  var called = Map<Size, Size>()
  for at, _ in @by_number {
    if @errand(at, picture)?.onward is some(:line(next)) { called[at] = next }
  }

  called
}

// Whether the chart has a route to the source that already does, as it will unless the lines have
// just changed.
fn Relays.follows_calls(self, relay: Size, picture: Picture, chart: Chart) -> Bool {
  var at = relay
  while chart.route(at, picture) is some(route) and route.next != at {
    if @errand(at, picture)?.onward is some(:line(next)) and next != route.next { return false }
    at = route.next
  }

  chart.sources.get(picture) == at
}

// A break can leave a relay no way but back through those who are waiting on it. If it called them,
// they'd all wait until their deadlines, so it gives up at once and their next try goes around.
fn Relays.would_deadlock(self, relay: Size, picture: Picture, chart: Chart, now: Int) -> Bool {
  if chart.sources.get(picture) == relay { return false }
  quickest = @quickest(relay, picture, chart, now) else return false
  @leads_back(quickest.next, relay, picture, chart, now)
    and @free_route(relay, picture, chart, now) is none
}

// Whether one relay is waiting on another, directly or by way of others.
fn Relays.leads_back(
  self,
  start: Size,
  relay: Size,
  picture: Picture,
  chart: Chart,
  now: Int,
) -> Bool {
  claim if result {
    any calls: Size { @reached(start, picture, calls, chart, now) == relay }
  }

  var at = start
  for calls in 0..=@by_number.size {
    invariant @reached(start, picture, calls, chart, now) == at

    if at == relay { return true }
    at = @counting_on(at, picture, chart, now) else return false
  }

  panic("some relays are already waiting on each other")
}

// The relay that this one has called, unless a reply is already on its way or the call was lost.
fn Relays.counting_on(self, at: Size, picture: Picture, chart: Chart, now: Int) -> Size? {
  errand = try @errand(at, picture)
  :line(next) = errand.onward else return none
  is_in_flight = now <= errand.since + chart.travel_ticks(:relay(at), :relay(next))
  if is_in_flight or @askers(next, picture).has(:relay(at)) { next } else { none }
}

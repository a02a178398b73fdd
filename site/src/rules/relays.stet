// All the relays, and what each one sends when a message reaches it or its time is up.
import ./chart { Chart }
import ./pictures { Picture }
import ./relay { Errand, Onward, Relay, Stop, Wait, are_distinct }
import ./routes { Route }
import ./storehouse { Refusal, Storehouse, is_offered, most_storehouses }
import ./traffic { Kind, Message, Origin }

part relays/routing

// How long a source takes to make its picture. It's longer than a call takes to cross a spur and
// one line, so when all the ranches ask at once, the source hears once.
pub const developing_ticks = 170

// How long past the time that an answer is due anyone goes on waiting.
pub const grace_ticks = 120

// `storehouses` goes by the relays' numbers too. `heard` counts the calls that the sources have
// heard since the totals were reset.
pub type Relays {
  pub readonly by_number: Map<Size, Relay> = Map(),
  pub readonly storehouses: Map<Size, Storehouse> = Map(),
  pub readonly heard: Int = 0,
}
  claim @storehouses.size <= 5
  // Only the viewer and the messages that arrive change what's kept.
  claim every method except [build, take_down, deliver] {
    identical(@storehouses, old @storehouses)
  }

pub fn Relays.new() -> Relays { Relays {} }

pub fn Relays.reset_heard(edit self) { @heard = 0 }

pub fn Relays.errand(self, at: Size, picture: Picture) -> Errand? {
  (try @by_number.get(at)).waits.get(picture)?.errand
}

pub fn Relays.askers(self, at: Size, picture: Picture) -> List<Stop> {
  (@by_number.get(at) else return []).askers(picture)
}

pub spec fn Relays.wait(self, at: Size, picture: Picture) -> Wait? {
  (try @by_number.get(at)).waits.get(picture)
}

// Whether all but one of the waits are as they were.
pub spec fn leaves_others(before: Relays, after: Relays, at: Size, picture: Picture) -> Bool {
  every relay: Size, wanted: Picture {
    (relay, wanted) == (at, picture) or after.wait(relay, wanted) == before.wait(relay, wanted)
  }
}

// ## Storehouses

// The tick when the source sent the copy that a relay has, if it's a storehouse and has one.
pub fn Relays.copy_at(self, at: Size, picture: Picture, now: Int) -> Int? {
  claim if result is some(made) { now < made + 3600 }

  (try @storehouses.get(at)).copy_of(picture, now)
}

// Builds an empty storehouse at a relay that has none, or says why it can't.
pub fn Relays.build(edit self, at: Size, chart: Chart) -> Refusal? {
  spec is_source = any _, source in chart.sources { source == at }

  require not @storehouses.has(at)
  claim (result is none) == (not is_source and old @storehouses.size < 5)
  claim @storehouses.has(at) == (result is none)
  claim every picture: Picture, now: Int { @copy_at(at, picture, now) is none }
  claim leaves_other_storehouses(old self, self, at)

  if chart.sources.any((_, source) => source == at) { return :at_source }
  if @storehouses.size == most_storehouses { return :none_left }
  @storehouses[at] = Storehouse()
  none
}

pub fn Relays.take_down(edit self, at: Size) {
  claim not @storehouses.has(at) and leaves_other_storehouses(old self, self, at)

  @storehouses.swap_remove(at)
}

pub spec fn leaves_other_storehouses(before: Relays, after: Relays, at: Size) -> Bool {
  every relay: Size {
    relay == at or after.storehouses.get(relay) == before.storehouses.get(relay)
  }
}

// ## Messages

// The only messages that end a wait are its picture's echo, and a regret from the relay that was
// called.
pub spec fn ends_wait(message: Message, at: Size, picture: Picture, errand: Errand) -> Bool {
  message.to == :relay(at) and message.picture == picture and match message.kind {
    :call => false
    :echo(_) => true
    :regret => errand.onward is :line(next) and message.from == :relay(next)
  }
}

// Hands a message to the relay that it's for, and returns all that the relay sends because of it.
pub fn Relays.deliver(
  edit self,
  at: Size,
  message: Message,
  chart: Chart,
  now: Int,
) -> List<Message> {
  spec kept = old @copy_at(at, message.picture, now)
  spec is_awaited = old @errand(at, message.picture) is not none
  spec is_first = message.kind == :call and not is_awaited and kept is none
  spec is_source = chart.sources.get(message.picture) == at

  proved require message.to == :relay(at)
  proved require @copy_at(at, message.picture, now) is none or @errand(at, message.picture) is none

  // A storehouse that has a copy answers the caller alone, and begins no wait. No other relay
  // starts an echo.
  claim if message.kind == :call and kept is some(made) {
    result == copies(:echo(Origin { made, storehouse: at }), message.picture, at, [message.from])
      and identical(self, old self)
  } else {
    message.kind is :echo(_) or result.all(reply => reply.kind is not :echo(_))
  }

  // A storehouse is offered each echo that it was awaiting, and nothing else changes what's kept.
  claim leaves_other_storehouses(old self, self, at)
  claim if is_awaited
      and message.kind is :echo(origin)
      and old @storehouses.get(at) is some(before) {
    @storehouses.get(at) is some(after)
      and is_offered(message.picture, origin.made, now, before, after)
  } else {
    @storehouses.get(at) == old @storehouses.get(at)
  }

  // A call is passed on only by a relay that wasn't awaiting the picture, and is from then on.
  claim every reply in result {
    if reply.kind == :call {
      result.size == 1
        and reply.from == message.to
        and old @errand(at, reply.picture) is none
        and @errand(at, reply.picture) is not none
    }
  }

  // Any other caller is remembered, and a first call that has a line to take is always passed on.
  claim if message.kind == :call and kept is none {
    @askers(at, message.picture).has(message.from)
      and if old @errand(at, message.picture) is none
          and @errand(at, message.picture)?.onward is some(:line(next)) {
            result == [Message { ..message, from: :relay(at), to: :relay(next) }]
          }
  }

  // A first call begins a wait. Only the picture's source then makes the picture. Any other relay
  // calls on, unless it has no route, or its route goes to one that's waiting on this one.
  claim if is_first {
    @errand(at, message.picture) is some(errand)
      and errand.since == now
      and (errand.onward is :line(_) or result.is_empty())
      and (errand.onward == :source) == is_source
      and if not is_source and (old self).quickest(at, message.picture, chart, now) returns route {
        if route is some(way) {
          errand.onward is :line(_) or any calls: Size {
            old @reached(way.next, message.picture, calls, chart, now) == at
          }
        } else {
          errand.onward == :nowhere
        }
      }
  }

  // A source hears one call for each picture that it makes.
  claim @heard == old @heard + (if is_first and is_source { 1 } else { 0 })

  // A wait lasts until a message ends it, and then all who asked are told. Till then the relay
  // sends nothing, forgets nobody, and doesn't move its deadline.
  claim if old @errand(at, message.picture) is some(errand) {
    if ends_wait(message, at, message.picture, errand) {
      result == copies(message.kind, message.picture, at, old @askers(at, message.picture))
        and @errand(at, message.picture) is none
    } else {
      result.is_empty()
        and @errand(at, message.picture) == errand
        and (old @askers(at, message.picture)).is_prefix_of(@askers(at, message.picture))
    }
  }

  // A reply that wasn't awaited does nothing.
  claim if message.kind != :call and old @errand(at, message.picture) is none {
    result.is_empty() and @errand(at, message.picture) is none
  }

  claim leaves_others(old self, self, at, message.picture)

  // An echo is copied as it is to exactly those who asked, and then they're forgotten.
  claim if message.kind is :echo(_) {
    result == copies(message.kind, message.picture, at, old @askers(at, message.picture))
      and @errand(at, message.picture) is none
  }

  // Nobody gets a reply who didn't ask.
  claim every reply in result {
    reply.from == message.to
      and reply.picture == message.picture
      and (reply.kind == :call
        or (message.kind != :call and old @askers(at, reply.picture).has(reply.to))
        or (kept is not none and reply.call() == message))
  }

  // Nobody is forgotten without being told.
  claim every asker in old @askers(at, message.picture) {
    @askers(at, message.picture).has(asker)
      or result.any(
        reply => reply.kind != :call
          and reply.call() == Message { ..message, kind: :call, from: asker }
      )
  }

  // Nobody is remembered who didn't ask.
  claim every relay: Size, wanted: Picture {
    every asker in @askers(relay, wanted) {
      old @askers(relay, wanted).has(asker)
        or message == Message { kind: :call, picture: wanted, from: asker, to: :relay(relay) }
    }
  }

  Message { kind, picture, from, .. } = message
  match kind {
    :call if @copy_at(at, picture, now) is some(made) => [
      Message { kind: :echo(Origin { made, storehouse: at }), picture, from: :relay(at), to: from },
    ]
    :call => @hear(at, picture, from, chart, now)
    :echo(origin) => {
      if @errand(at, picture) is not none and edit @storehouses.get(at) is some(storehouse) {
        storehouse.keep(picture, origin.made, now)
      }

      @release(at, picture, kind)
    }
    :regret if @is_waiting_on(at, picture, from) => @release(at, picture, :regret)
    :regret => []
  }
}

fn Relays.is_waiting_on(self, at: Size, picture: Picture, other: Stop) -> Bool {
  other is :relay(next) and @errand(at, picture)?.onward == :line(next)
}

fn Relays.hear(
  edit self,
  at: Size,
  picture: Picture,
  asker: Stop,
  chart: Chart,
  now: Int,
) -> List<Message> {
  // A route to a storehouse has to be searched for, so only a first call is given a plan.
  errand = @errand(at, picture) else @new_errand(at, picture, chart, now)
  if not @by_number.get_or_insert(at, Relay()).hear(picture, asker, errand) { return [] }
  if errand.onward == :source { @heard += 1 }
  :line(next) = errand.onward else return []
  [Message { kind: :call, picture, from: :relay(at), to: :relay(next) }]
}

// Ends a relay's wait, and returns an echo or a regret for each of its askers.
fn Relays.release(edit self, at: Size, picture: Picture, kind: Kind) -> List<Message> {
  claim result == copies(kind, picture, at, old @askers(at, picture))
  claim every later in 0..result.size {
    every earlier in 0..later { result[earlier].to != result[later].to }
  }

  claim @errand(at, picture) is none

  askers = @by_number.get_or_insert(at, Relay()).release(picture)
  askers.map(to => Message { kind, picture, from: :relay(at), to })
}

pub spec fn copies(kind: Kind, picture: Picture, at: Size, askers: [Stop]) -> [Message] {
  askers.map(to => Message { kind, picture, from: :relay(at), to })
}

// ## Deadlines

pub spec fn Relays.is_due(self, at: Size, picture: Picture, now: Int) -> Bool {
  @errand(at, picture) is some(errand) and errand.deadline <= now
}

pub fn Relays.due_waits(self, now: Int) -> List<(Size, Picture)> {
  // It finds every wait that has reached its deadline, and no other.
  claim every at: Size, picture: Picture { result.has((at, picture)) == @is_due(at, picture, now) }

  var due = List<(Size, Picture)>()
  for at, relay in @by_number {
    invariant every seen: Size, wanted: Picture {
      due.has((seen, wanted)) == (not _rest.has(seen) and @is_due(seen, wanted, now))
    }

    spec earlier = due
    for picture, wait in relay.waits {
      invariant every seen: Size, wanted: Picture {
        due.has((seen, wanted))
          == (earlier.has((seen, wanted))
            or (seen == at and not _rest.has(wanted) and @is_due(at, wanted, now)))
      }

      if wait.errand.deadline <= now { due.push((at, picture)) }
    }
  }

  due
}

// At a source, the deadline is when the picture is ready. Anywhere else, the relay gives up, and
// tests the line that let it down, so that the next try can go another way.
pub fn Relays.meet_deadline(
  edit self,
  at: Size,
  picture: Picture,
  edit chart: Chart,
  now: Int,
) -> List<Message> {
  spec is_source = old @errand(at, picture)?.onward == :source
  spec kind = if is_source { Kind.echo(Origin { made: now }) } else { :regret }

  claim result == copies(kind, picture, at, old @askers(at, picture))
  claim @errand(at, picture) is none and leaves_others(old self, self, at, picture)
  claim @heard == old @heard

  onward = @errand(at, picture)?.onward
  if onward is some(:line(next)) { chart.inspect(at, next) }
  @release(at, picture, if onward == :source { :echo(Origin { made: now }) } else { :regret })
}

// What a relay does, and sends, when a message reaches it.
part of relays

// The only messages that end a wait are its picture's echo, and a regret from the relay that was
// called.
pub spec fn ends_wait(message: Message, at: Size, picture: Picture, errand: Errand) -> Bool {
  message.to == :relay(at) and message.picture == picture and match message.kind {
    :call => false
    :echo(_) => true
    :regret => errand.onward is :line(next) and message.from == :relay(next)
  }
}

// Hands a message to the relay that it's for, and returns all that the relay sends because of it.
pub fn Relays.deliver(
  edit self,
  at: Size,
  message: Message,
  chart: Chart,
  now: Int,
) -> List<Message> {
  spec kept = old @copy_at(at, message.picture, now)
  spec is_awaited = old @errand(at, message.picture) is not none
  spec is_first = message.kind == :call and not is_awaited and kept is none
  spec is_source = chart.sources.get(message.picture) == at

  proved require message.to == :relay(at)
  proved require @copy_at(at, message.picture, now) is none or @errand(at, message.picture) is none

  // ### What a call does

  // A storehouse that has a copy answers the caller alone, and begins no wait. No other relay
  // starts an echo.
  claim if message.kind == :call and kept is some(made) {
    result == copies(:echo(Origin { made, storehouse: at }), message.picture, at, [message.from])
      and identical(self, old self)
  } else {
    message.kind is :echo(_) or result.all(reply => reply.kind is not :echo(_))
  }

  // Any other caller is remembered, and a first call that has a line to take is always passed on.
  claim if message.kind == :call and kept is none {
    @askers(at, message.picture).has(message.from)
      and if old @errand(at, message.picture) is none
          and @errand(at, message.picture)?.onward is some(:line(next)) {
            result == [Message { ..message, from: :relay(at), to: :relay(next) }]
          }
  }

  // A first call begins a wait. Only the picture's source then makes the picture. Any other relay
  // calls on, unless it has no route, or its route goes to one that's waiting on this one.
  claim if is_first {
    @errand(at, message.picture) is some(errand)
      and errand.since == now
      and (errand.onward is :line(_) or result.is_empty())
      and (errand.onward == :source) == is_source
      and if not is_source and (old self).quickest(at, message.picture, chart, now) returns route {
        if route is some(way) {
          errand.onward is :line(_) or any calls: Size {
            old @reached(way.next, message.picture, calls, chart, now) == at
          }
        } else {
          errand.onward == :nowhere
        }
      }
  }

  // A call is passed on only by a relay that wasn't awaiting the picture, and is from then on.
  claim every reply in result {
    if reply.kind == :call {
      result.size == 1
        and reply.from == message.to
        and old @errand(at, reply.picture) is none
        and @errand(at, reply.picture) is not none
    }
  }

  // A source hears one call for each picture that it makes.
  claim @heard == old @heard + (if is_first and is_source { 1 } else { 0 })

  // ### What ends a wait

  // A wait lasts until a message ends it, and then all who asked are told. Till then the relay
  // sends nothing, forgets nobody, and doesn't move its deadline.
  claim if old @errand(at, message.picture) is some(errand) {
    if ends_wait(message, at, message.picture, errand) {
      result == copies(message.kind, message.picture, at, old @askers(at, message.picture))
        and @errand(at, message.picture) is none
    } else {
      result.is_empty()
        and @errand(at, message.picture) == errand
        and (old @askers(at, message.picture)).is_prefix_of(@askers(at, message.picture))
    }
  }

  // A reply that wasn't awaited does nothing.
  claim if message.kind != :call and old @errand(at, message.picture) is none {
    result.is_empty() and @errand(at, message.picture) is none
  }

  // ### What never happens

  // Nobody gets a reply who didn't ask.
  claim every reply in result {
    reply.from == message.to
      and reply.picture == message.picture
      and (reply.kind == :call
        or (message.kind != :call and old @askers(at, reply.picture).has(reply.to))
        or (kept is not none and reply.call() == message))
  }

  // Nobody is forgotten without being told. It follows from the two claims about what ends a wait,
  // but Network.deliver_next needs it in this form, to show that the relays remember just the calls
  // that have had no reply. Without it, that proof takes minutes and not seconds.
  claim every asker in old @askers(at, message.picture) {
    @askers(at, message.picture).has(asker)
      or result.any(
        reply => reply.kind != :call
          and reply.call() == Message { ..message, kind: :call, from: asker }
      )
  }

  // Nobody is remembered who didn't ask.
  claim every relay: Size, wanted: Picture {
    every asker in @askers(relay, wanted) {
      old @askers(relay, wanted).has(asker)
        or message == Message { kind: :call, picture: wanted, from: asker, to: :relay(relay) }
    }
  }

  // No other wait is disturbed.
  claim leaves_others(old self, self, at, message.picture)

  // ### What's kept

  // A storehouse is offered each echo that it was awaiting, and nothing else changes what's kept.
  claim leaves_other_storehouses(old self, self, at)
  claim if is_awaited
      and message.kind is :echo(origin)
      and old @storehouses.get(at) is some(before) {
    @storehouses.get(at) is some(after)
      and is_offered(message.picture, origin.made, now, before, after)
  } else {
    @storehouses.get(at) == old @storehouses.get(at)
  }

  Message { kind, picture, from, .. } = message
  match kind {
    :call if @copy_at(at, picture, now) is some(made) => [
      Message { kind: :echo(Origin { made, storehouse: at }), picture, from: :relay(at), to: from },
    ]
    :call => @hear(at, picture, from, chart, now)
    :echo(origin) => {
      if @errand(at, picture) is not none and edit @storehouses.get(at) is some(storehouse) {
        storehouse.keep(picture, origin.made, now)
      }

      @release(at, picture, kind)
    }
    :regret if @is_waiting_on(at, picture, from) => @release(at, picture, :regret)
    :regret => []
  }
}

fn Relays.is_waiting_on(self, at: Size, picture: Picture, other: Stop) -> Bool {
  other is :relay(next) and @errand(at, picture)?.onward == :line(next)
}

fn Relays.hear(
  edit self,
  at: Size,
  picture: Picture,
  asker: Stop,
  chart: Chart,
  now: Int,
) -> List<Message> {
  // A route to a storehouse has to be searched for, so only a first call is given a plan.
  errand = @errand(at, picture) else @new_errand(at, picture, chart, now)
  if not @by_number.get_or_insert(at, Relay()).hear(picture, asker, errand) { return [] }
  if errand.onward == :source { @heard += 1 }
  :line(next) = errand.onward else return []
  [Message { kind: :call, picture, from: :relay(at), to: :relay(next) }]
}

// The signals on the lines. Nothing gets onto a line, or off one, but by way of this file.
import ./chart { Chart }
import ./pictures { Picture }
import ./relay { Stop }

// Where an echo comes from. `made` is the tick when the source sent its picture, and `storehouse`
// is the one that started it from a copy, if the source didn't.
pub data Origin { made: Int, storehouse: Size? = none }

// A call asks for a picture, and an echo brings it. A regret says that a relay has given up.
pub type Kind = call | echo(Origin) | regret

pub data Message { kind: Kind, picture: Picture, from: Stop, to: Stop }

// A message on its way. It was `sent` at one tick, and arrives so many `ticks` later.
pub data Signal { message: Message, sent: Int, ticks: Int }

pub spec fn Signal.is_due(self, now: Int) -> Bool { now >= @sent + @ticks }

// `lost` and `arrived` have the signals that this tick took off the lines. Of those that arrived,
// the first `received` have been handed over.
//
// The last two fields are what someone who had watched the lines from the start would know, and are
// only kept for proofs. `unanswered` has the calls that have been received and have had no reply.
// `awaiting` has each relay that has forwarded a call for a picture, and hasn't replied since.
pub type Traffic {
  pub readonly signals: List<Signal> = [],
  pub readonly lost: List<Signal> = [],
  pub readonly arrived: List<Signal> = [],
  pub readonly received: Size = 0,
  pub readonly unanswered: ProofOnly<SpecSet<Message>> = proof_only(SpecSet<Message>()),
  pub readonly awaiting: ProofOnly<SpecSet<(Stop, Picture)>> =
    proof_only(SpecSet<(Stop, Picture)>()),
}
  claim @received <= @arrived.size
  // There's no other way onto a line.
  claim every method except [send, put] {
    every signal in @signals { old @signals.has(signal) }
  }

pub fn Traffic.new() -> Traffic { Traffic {} }

pub spec fn Traffic.messages(self) -> [Message] { @signals.map(signal => signal.message) }

// ## Sending

// The call that an echo or a regret is the reply to.
pub spec fn Message.call(self) -> Message {
  Message { kind: :call, picture: @picture, from: @to, to: @from }
}

// A relay never forwards a second request for something that it's still awaiting. A reply goes only
// down a line that asked, and that hasn't had one since.
pub spec fn Traffic.allows(self, message: Message) -> Bool {
  match message.kind {
    :call => not @awaiting.has((message.from, message.picture))
    :echo(_) | :regret => @unanswered.has(message.call())
  }
}

fn Traffic.put(edit self, message: Message, ticks: Int, now: Int) {
  proved require @allows(message)
  claim @signals == old @signals + [Signal { message, sent: now, ticks }]

  @signals.push(Signal { message, sent: now, ticks })
  spec sender = (message.from, message.picture)
  if message.kind != :call {
    @unanswered = proof_only(@unanswered.without(message.call()))
    @awaiting = proof_only(@awaiting.without(sender))
  } else if message.from is :relay(_) {
    @awaiting = proof_only(@awaiting.with_key(sender))
  }
}

// Sends one call, or replies to different calls.
pub fn Traffic.send(edit self, messages: [Message], chart: Chart, now: Int) {
  proved require messages.all(message => @allows(message))
  proved require every later in 0..messages.size {
    every earlier in 0..later {
      messages[earlier].kind != :call
        and messages[later].kind != :call
        and messages[earlier].call() != messages[later].call()
    }
  }

  claim @messages() == old @messages() + messages
  claim has_seen(old self, self, messages)
  claim adds_only(old self, self, now)

  for k, message in messages {
    invariant has_seen(old self, self, messages[..k])

    @put(message, chart.travel_ticks(message.from, message.to), now)
  }
}

// Whether all that has changed on the lines is that some signals have set out.
pub spec fn adds_only(before: Traffic, after: Traffic, now: Int) -> Bool {
  before.signals.is_prefix_of(after.signals)
    and after.signals[before.signals.size..].all(
      signal => signal.sent == now and not signal.is_due(now)
    )
    and after.arrived == before.arrived
    and after.lost == before.lost
}

// Whether the watcher has seen just these messages sent between one time and another.
pub spec fn has_seen(before: Traffic, after: Traffic, sent: [Message]) -> Bool {
  (every call: Message {
    after.unanswered.has(call)
      == (before.unanswered.has(call)
        and not sent.any(it => it.kind != :call and it.call() == call))
  })
    and every stop: Stop, picture: Picture {
      after.awaiting.has((stop, picture))
        == if sent.any(it => it.from == stop and it.picture == picture) {
          stop is :relay(_) and sent[0].kind == :call
        } else {
          before.awaiting.has((stop, picture))
        }
    }
}

// ## Arriving

// Takes the signals that have arrived off their lines. A line breaks in the middle, so that's where
// a signal is lost.
pub fn Traffic.carry(edit self, chart: Chart, now: Int) {
  // No signal is duplicated, and none vanishes without being reported lost.
  claim is_permutation(@arrived + @lost + @signals, old @signals)
  claim @received == 0

  // A signal arrives as soon as it's due, and is lost just if it's halfway along a broken line.
  claim @arrived.all(signal => signal.is_due(now))
    and not @signals.any(signal => signal.is_due(now))
  claim @lost == old @signals.filter(
    signal => now - signal.sent == signal.ticks / 2
      and not chart.carries(signal.message.from, signal.message.to)
  )

  @lost.clear()
  @arrived.clear()
  @received = 0
  for signal in replace(edit @signals, []) {
    age = now - signal.sent
    if age == signal.ticks / 2 and not chart.carries(signal.message.from, signal.message.to) {
      @lost.push(signal)
    } else if age >= signal.ticks {
      @arrived.push(signal)
    } else {
      @signals.push(signal)
    }
  }
}

pub fn Traffic.is_all_received(self) -> Bool { @received == @arrived.size }

// Hands over the next message that has arrived.
pub fn Traffic.receive(edit self) -> Message {
  require not @is_all_received()

  @received += 1
  message = @arrived[@received - 1].message
  if message.kind == :call { @unanswered = proof_only(@unanswered.with_key(message)) }
  message
}

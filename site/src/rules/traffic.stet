// The signals on the lines. Nothing gets onto a line, or off one, but by way of this file.
import ./chart { Chart }
import ./pictures { Picture }
import ./relay { Stop }

// A call asks for a picture, and an echo brings it. A regret says that a relay has given up.
pub type Kind = call | echo | regret

pub data Message { kind: Kind, picture: Picture, from: Stop, to: Stop }

// A message on its way. It was `sent` at one tick, and arrives so many `ticks` later.
pub data Signal { message: Message, sent: Int, ticks: Int }

// `lost` and `arrived` have the signals that this tick took off the lines. Of those that arrived,
// the first `received` have been handed over.
pub type Traffic {
  pub readonly signals: List<Signal> = [],
  pub readonly lost: List<Signal> = [],
  pub readonly arrived: List<Signal> = [],
  pub readonly received: Size = 0,
}
  claim @received <= @arrived.size

pub fn Traffic.new() -> Traffic { Traffic {} }

pub spec fn Traffic.messages(self) -> [Message] { @signals.map(signal => signal.message) }

pub fn Traffic.send(edit self, messages: [Message], chart: Chart, now: Int) {
  claim @messages() == old @messages() + messages

  for message in messages {
    ticks = chart.travel_ticks(message.from, message.to)
    @signals.push(Signal { message, sent: now, ticks })
  }
}

// Takes the signals that have arrived off their lines. A line breaks in the middle, so that's where
// a signal is lost.
pub fn Traffic.carry(edit self, chart: Chart, now: Int) {
  // No signal is duplicated, and none vanishes without being reported lost.
  claim is_permutation(@arrived + @lost + @signals, old @signals)

  @lost.clear()
  @arrived.clear()
  @received = 0
  for signal in replace(edit @signals, []) {
    age = now - signal.sent
    if age == signal.ticks / 2 and not chart.carries(signal.message.from, signal.message.to) {
      @lost.push(signal)
    } else if age >= signal.ticks {
      @arrived.push(signal)
    } else {
      @signals.push(signal)
    }
  }
}

pub fn Traffic.is_all_received(self) -> Bool { @received == @arrived.size }

// Hands over the next message that has arrived.
pub fn Traffic.receive(edit self) -> Message {
  require not @is_all_received()

  @received += 1
  @arrived[@received - 1].message
}

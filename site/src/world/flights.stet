// The signals as the viewer sees them. A flight outlasts its signal, so that it can fade away.
import ../rules/network { Network }
import ../rules/pictures { Picture }
import ../rules/relay { Stop }
import ../rules/traffic { Signal }

// How long an echo or a regret can be seen at a place that it has passed.
pub const reply_afterglow_ticks = 200
const call_afterglow_ticks = 50

// `crowd` is how many ranches an echo was bound for when it set out.
pub data Flight { signal: Signal, crowd: Int, is_lost: Bool = false }

// How long a flight can be seen after it has arrived.
pub fn Flight.afterglow_ticks(self) -> Int {
  if @signal.message.kind == :call { call_afterglow_ticks } else { reply_afterglow_ticks }
}

// Brings the flights up to date with this tick of the network.
pub fn follow(edit flights: List<Flight>, network: Network) {
  now = network.now()
  flights.retain(
    flight => now < flight.signal.sent + flight.signal.ticks + flight.afterglow_ticks()
  )
  for lost in network.traffic.lost {
    for edit flight in flights { flight.is_lost = flight.is_lost or flight.signal == lost }
  }

  for signal in network.traffic.signals {
    if signal.sent != now { continue }
    message = signal.message
    served = if message.kind is :echo(_) { crowd(network, message.to, message.picture) } else { 0 }
    flights.push(Flight { signal, crowd: served })
  }
}

// How many ranches are waiting for a picture at a stop or beyond it. No relay knows this, since
// each knows only its own askers.
pub fn crowd(network: Network, start: Stop, picture: Picture) -> Int {
  var seen = Set.of([start]), unvisited: List<Stop> = [start], ranches = 0
  while unvisited.pop() is some(stop) {
    :relay(relay) = stop else {
      ranches += 1
      continue
    }

    // One who has stopped waiting and called elsewhere may still be remembered by the first relay
    // too, and mustn't be counted twice.
    for asker in network.relays.askers(relay, picture) {
      if not seen.has(asker) { unvisited.push(asker) }
      seen.add(asker)
    }
  }

  ranches
}

// The calls that have gone out, for as long as their senders are waiting. The chart can change
// under a call, so only this says where it went and how far it got.
import ../rules/network { Network }
import ../rules/pictures { Picture }
import ../rules/relay { Stop }
import ../rules/traffic { Signal }

// `deadline` is its sender's.
pub data Call { signal: Signal, deadline: Int, is_lost: Bool = false }

// Brings each sender's call for each picture up to date with this tick of the network.
pub fn follow(edit calls: Map<(Stop, Picture), Call>, network: Network) {
  calls.retain((_, call) => deadline_of(call.signal, network) is not none)
  for lost in network.traffic.lost {
    edit call = calls.get((lost.message.from, lost.message.picture)) else continue
    if call.signal == lost { call.is_lost = true }
  }

  for signal in network.traffic.signals {
    message = signal.message
    if signal.sent != network.now() or message.kind != :call { continue }

    // A late echo can end a relay's wait in the tick that began it.
    deadline = deadline_of(signal, network) else continue
    calls[(message.from, message.picture)] = Call { signal, deadline }
  }
}

// It's none once the wait that this call began is over.
fn deadline_of(call: Signal, network: Network) -> Int? {
  match call.message.from {
    :ranch(ranch) => {
      request = try network.ledger.open.get(ranch)
      if request.since == call.sent { request.deadline } else { none }
    }
    :relay(at) => {
      errand = try network.relays.errand(at, call.message.picture)
      if errand.since == call.sent { errand.deadline } else { none }
    }
  }
}

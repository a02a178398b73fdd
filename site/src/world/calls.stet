// The calls that have gone out, for as long as their senders are waiting. The chart can change under
// a call, so only this says where it went and how far it got.
import ../rules/network { Network }
import ../rules/traffic { Signal }

// `deadline` is its sender's.
pub data Call { signal: Signal, deadline: Int, is_lost: Bool = false }

// Brings the calls up to date with this tick of the network.
pub fn follow(edit calls: List<Call>, network: Network) {
  calls.retain(call => deadline_of(call.signal, network) is not none)
  for lost in network.traffic.lost {
    for edit call in calls { call.is_lost = call.is_lost or call.signal == lost }
  }

  for signal in network.traffic.signals {
    if signal.sent != network.now() or signal.message.kind != :call { continue }

    // A late echo can end a relay's wait in the tick that began it.
    calls.push(Call { signal, deadline: deadline_of(signal, network) else continue })
  }
}

// It's none once the wait that this call began is over.
fn deadline_of(call: Signal, network: Network) -> Int? {
  (since, deadline) = match call.message.from {
    :ranch(ranch) => try network.ledger.open.get(ranch).map(it => (it.since, it.deadline))
    :relay(at) => try network.relays.errand(at, call.message.picture).map(it => (it.since, it.deadline))
  }

  if since == call.sent { deadline } else { none }
}

// All the relays, and what they're waiting for. A message or a deadline ends a wait, and each of
// those has a part in relays/, as do choosing a route and building storehouses.
import ./chart { Chart }
import ./pictures { Picture }
import ./relay { Errand, Onward, Relay, Stop, Wait, are_distinct }
import ./routes { Route }
import ./storehouse { Refusal, Storehouse, is_offered, most_storehouses }
import ./traffic { Kind, Message, Origin }

part relays/messages, relays/deadlines, relays/routing, relays/storehouses

// How long a source takes to make its picture. It's longer than a call takes to cross a spur and
// one line, so when all the ranches ask at once, the source hears once.
pub const developing_ticks = 170

// How long past the time that an answer is due anyone goes on waiting.
pub const grace_ticks = 120

// `storehouses` goes by the relays' numbers too. `heard` counts the calls that the sources have
// heard since the totals were reset.
pub type Relays {
  pub readonly by_number: Map<Size, Relay> = Map(),
  pub readonly storehouses: Map<Size, Storehouse> = Map(),
  pub readonly heard: Int = 0,
}
  // This is `most_storehouses`, spelled out so that a slip there fails the proof.
  claim @storehouses.size <= 5
  // Only the viewer and the messages that arrive change what's kept.
  claim every method except [build, take_down, deliver] {
    identical(@storehouses, old @storehouses)
  }

pub fn Relays.new() -> Relays { Relays {} }

pub fn Relays.reset_heard(edit self) { @heard = 0 }

pub fn Relays.errand(self, at: Size, picture: Picture) -> Errand? {
  (try @by_number.get(at)).waits.get(picture)?.errand
}

pub fn Relays.askers(self, at: Size, picture: Picture) -> List<Stop> {
  (@by_number.get(at) else return []).askers(picture)
}

// Ends a relay's wait, and returns an echo or a regret for each of its askers.
fn Relays.release(edit self, at: Size, picture: Picture, kind: Kind) -> List<Message> {
  claim result == copies(kind, picture, at, old @askers(at, picture))
  claim every later in 0..result.size {
    every earlier in 0..later { result[earlier].to != result[later].to }
  }

  claim @errand(at, picture) is none

  askers = @by_number.get_or_insert(at, Relay()).release(picture)
  askers.map(to => Message { kind, picture, from: :relay(at), to })
}

// ## The claims' terms

pub spec fn Relays.wait(self, at: Size, picture: Picture) -> Wait? {
  (try @by_number.get(at)).waits.get(picture)
}

// Whether all but one of the waits are as they were.
pub spec fn leaves_others(before: Relays, after: Relays, at: Size, picture: Picture) -> Bool {
  every relay: Size, wanted: Picture {
    (relay, wanted) == (at, picture) or after.wait(relay, wanted) == before.wait(relay, wanted)
  }
}

pub spec fn copies(kind: Kind, picture: Picture, at: Size, askers: [Stop]) -> [Message] {
  askers.map(to => Message { kind, picture, from: :relay(at), to })
}
